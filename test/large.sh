#!/bin/sh
# Runs the built program, $PROGRAM, on a policy of 1,000 rules, in which one pair is miscompiled.
set -eu
. "$(dirname "$0")/helpers.sh"

awk 'BEGIN {
  for (n = 0; n < 998; n++) {
    if (n == 700) print "deny path /vault/ hours 5-8\nallow role clerk path /vault/forms/"
    printf "allow role r%d,s%d path /p%d/ hours %d-%d\n", n, n, n, n % 23, n % 23 + 2
  }
}' > policy

run policy
expect_code 1
expect_line 'smallest disagreement: role="clerk" path="/vault/forms/" hour=5'
expect_line '  the rules say deny (line 701), but the bytecode says allow'
expect_line '.* 0 crashed, 0 got bad bytecode'
tail -n 1 out | grep -qx 'this was a sample of 10,000 out of [0-9,]* combinations; --requests [0-9]* tries them all'

# With two more miscompiled pairs, line 1 has hundreds of requests that each shrink to line 3's.
{
  printf 'deny path /p hours 17-23\nallow path /p1 hours 17-23\n'
  printf 'allow path /p hours 14-16\ndeny path /p1 hours 14-16\n'
  cat policy
} > faults

run faults --summary
expect_code 1
expect_entries <<'END'
wrongly allowed (line 1)
  each shrinks to a disagreement in another entry
wrongly allowed (line 705)
  smallest: role="clerk" path="/vault/forms/" hour=5
wrongly denied (line 3)
  smallest: path="/p1" hour=14
END

# The entries add up to the total, and shrinking added less than a tenth to the sample.
counted=$(tr -d , < out | awk '/^wrongly/ { sum += $(NF - 1) } END { print sum }')
tr -d , < out | grep -Eqx "10[0-9]{3} requests: [0-9]+ agreed $counted disagreed 0 crashed 0 got bad bytecode"
