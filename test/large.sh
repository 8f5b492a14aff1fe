#!/bin/sh
# Runs large inputs through the built program, $PROGRAM.
set -eu

# After a million readings that no float holds exactly, a tie is still a tie.
awk 'BEGIN {
  print "coin,degrees"
  for (i = 0; i < 333334; i++) print "a,359.9\na,0.2\na,44.9"
}' > one_coin
"$PROGRAM" one_coin > out
grep -Eq '^a +1000002 +15\.00 +45\.00 +1 \(tie\)$' out

# They don't outvote one upside-down photograph.
echo 'a,195' >> one_coin
"$PROGRAM" one_coin > out
grep -Eq '^a +1000003 +- +195\.10 +ambiguous$' out

awk 'BEGIN {
  print "coin,degrees"
  for (reading = -2; reading <= 2; reading++)
    for (i = 0; i < 200000; i++) print "c" i "," reading
}' > many_coins
"$PROGRAM" many_coins > out
test "$(grep -Ec '^c[0-9]+ +5 +0\.00 +4\.00 +12$' out)" = 200000
