#!/bin/sh
# Runs large inputs through the built program, $PROGRAM.
set -eu

# After a million readings that no float holds exactly, a tie is still a tie.
awk 'BEGIN {
  print "coin,degrees"
  for (i = 0; i < 333334; i++) print "a,359.9\na,0.2\na,44.9"
}' > one_coin
"$PROGRAM" one_coin > out
grep -Eq '^a +1000002 +15\.00 +45\.00 +1 \(tie\)$' out

# They don't outvote one upside-down photograph.
echo 'a,195' >> one_coin
"$PROGRAM" one_coin > out
grep -Eq '^a +1000003 +- +195\.10 +ambiguous$' out

awk 'BEGIN {
  print "coin,degrees"
  for (reading = -2; reading <= 2; reading++)
    for (i = 0; i < 200000; i++) print "c" i "," reading
}' > many_coins
"$PROGRAM" many_coins > out
test "$(grep -Ec '^c[0-9]+ +5 +0\.00 +4\.00 +12$' out)" = 200000
awk '/^c[0-9]/ && $1 != "c" listed++ { exit 1 }' out

"$PROGRAM" -t 4.00000000000000000001 many_coins > out
test "$(grep -Ec '^c[0-9]+ +5 +0\.00 +4\.0{20} +12$' out)" = 200000

# The first mistake is named, though the next one is a million lines away.
expect_refusal() {
  code=0
  "$PROGRAM" > out 2> err || code=$?
  test "$code" = 1 && test ! -s out && grep -qF -- "$1" err || { cat err; exit 1; }
}
{ cat many_coins; printf 'N\356mes,5\n'; } | expect_refusal "line 1000002: the input isn't UTF-8"
{ sed '2s/^/"/' many_coins; echo '"a, b",5'; } | expect_refusal "line 2: a quote isn't closed"
{ sed '2s/$/x/' many_coins; printf 'N\356mes,5\n'; } | expect_refusal 'line 2: the reading'

# Numbers of a million digits are listed by their value, and don't slow the sorting of the others.
awk 'BEGIN {
  print "coin,degrees"
  for (zeros = "0"; length(zeros) < 1000000; ) zeros = zeros zeros
  print "1" zeros ",90\n" zeros "200000,60"
  for (i = 199999; i >= 0; i--) print i ",30"
}' > long_numbers
"$PROGRAM" long_numbers > out
test "$(awk '$2 == 1 { print $5 }' out | uniq | tr '\n' ' ')" = '1 2 3 '

# One long name doesn't pad every other row out to its width.
awk 'BEGIN {
  print "coin,degrees"
  for (i = 0; i < 10000; i++) printf "x"
  print ",90"
  for (i = 0; i < 10000; i++) print "c" i ",90"
}' > long_name
"$PROGRAM" long_name > out
test "$(wc -c < out)" -lt 1000000 || { echo "the report has $(wc -c < out) bytes"; exit 1; }
test "$(grep -Ec '^(x+|c[0-9]+) +1 +90\.00 +0\.00 +3$' out)" = 10001

# A million photographs of one coin are judged without comparing every pair. They're all a little
# different, around twelve o'clock, and one is sideways.
awk 'BEGIN {
  print "coin,photo,degrees"
  for (i = 0; i < 1000000; i++) printf "a,p%d,%.5f\n", i, i / 50000 - 10
  print "a,sideways,90"
}' > many_photos
"$PROGRAM" --photos many_photos > out
test "$(grep -Ec '^a +p[0-9]+ +1 +[0-9.]+ +0\.00 +-$' out)" = 1000000
awk '/^a +p[0-9]/ && $2 != "p" listed++ { exit 1 }' out
grep -Eq '^a +sideways +1 +90\.00 +0\.00 +odd$' out

# One photograph shows many coins, and many photographs are named at once.
awk 'BEGIN {
  print "coin,photo,degrees"
  for (i = 0; i < 100000; i++) print "c" i ",tray,270\nc" i ",p" i % 5000 ",0"
}' > trays
"$PROGRAM" --turn tray $(awk 'BEGIN { for (i = 0; i < 5000; i++) print "--set-aside=p" i }') trays > out
test "$(grep -Ec '^c[0-9]+ +1 +90\.00 +0\.00 +3 \(corrected\)$' out)" = 100000
test "$(grep -Ec ' (turned|set aside)$' out)" = 200000
