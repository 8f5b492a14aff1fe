#!/bin/sh
# Tests the output and exit codes of the built program, $PROGRAM. It runs in an empty folder.
set -eu

# Runs a command, saves what it prints in the files out and err, and checks its exit code.
expect_exit() {
  expected_code=$1
  shift
  code=0
  "$@" > out 2> err || code=$?
  if [ "$code" != "$expected_code" ]; then
    echo "$*: expected exit code $expected_code, but got $code: $(cat err)"
    exit 1
  fi
}

expect_text() {
  grep -qF -- "$2" "$1" || { echo "expected '$2' in $1, but got: $(cat "$1")"; exit 1; }
}

printf 'coin,degrees\nupright,359\nupright,1\nflipped,2\nflipped,179\n' > in
expect_exit 0 "$PROGRAM" in
expect_text out 'upright         2     0.00    2.00  12'
expect_text out 'flipped         2        -  177.00  ambiguous'
expect_text out 'Tie rule: '

expect_exit 0 "$PROGRAM" -t 180 < in
expect_text out 'flipped         2    90.50  177.00  3'

# A report that couldn't be written isn't a success.
expect_exit 3 sh -c '"$PROGRAM" in >&-'
expect_text err 'die-axis: the output is incomplete: '
if [ -c /dev/full ]; then
  expect_exit 3 sh -c '"$PROGRAM" in > /dev/full'
  expect_text err 'the disk is full'
fi

echo 'flipped,north' >> in
expect_exit 1 "$PROGRAM" in
expect_text err 'line 6: '

expect_exit 2 "$PROGRAM" missing
expect_text err 'no such file or folder'

expect_exit 0 "$PROGRAM" --help
expect_text out '--threshold DEGREES'
