#!/bin/sh
# Runs the built program, $PROGRAM, on a policy of 1,000 rules, in which one pair is miscompiled.
set -eu

awk 'BEGIN {
  for (n = 0; n < 998; n++) {
    if (n == 700) print "deny path /vault/ hours 5-8\nallow role clerk path /vault/forms/"
    printf "allow role r%d,s%d path /p%d/ hours %d-%d\n", n, n, n, n % 23, n % 23 + 2
  }
}' > policy

code=0
"$PROGRAM" policy > out || code=$?
cat out
[ "$code" = 1 ]
grep -qx 'smallest disagreement: role="clerk" path="/vault/forms/" hour=5' out
grep -qx '  the rules say deny (line 701), but the bytecode says allow' out
grep -q ' 0 crashed, 0 got bad bytecode$' out
tail -n 1 out | grep -qx 'this was a sample of 10,000 out of [0-9,]* combinations; --requests [0-9]* tries them all'
