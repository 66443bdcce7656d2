#!/bin/sh
# Runs the built program, $PROGRAM, with --hours, on 1,000 rules that include a night shift.
set -eu
. "$(dirname "$0")/helpers.sh"

# The miscompiled pair names no hours, and a whole day's check would crash at hour 23.
awk 'BEGIN {
  print "allow role nurse hours 22-6"
  for (n = 0; n < 997; n++) {
    if (n == 700) print "deny path /vault/\nallow role clerk path /vault/forms/"
    printf "allow role r%d,s%d path /p%d/ hours %d-%d\n", n, n, n, n % 23, n % 23 + 2
  }
}' > policy

run policy --hours 9-23 --summary
expect_code 1
expect_count 0 IndexError err
expect_entries <<'END'
wrongly allowed (line 702)
  smallest: role="clerk" path="/vault/forms/"
limited to hours 9-23
END
expect_line '.* 0 crashed, 0 got bad bytecode'
tail -n 1 out | grep -q '^this was a sample of 10,000 out of '
