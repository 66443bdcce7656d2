#!/bin/sh
# Runs the built program, $PROGRAM, for a tiny sample of 10,000 rules with no role in common.
set -eu
. "$(dirname "$0")/helpers.sh"

awk 'BEGIN { for (n = 0; n < 10000; n++) { s = ""
  for (k = 0; k < 40; k++) s = s (k ? "," : "") sprintf("user-%06d", n * 40 + k)
  print (n % 2 ? "allow" : "deny"), "role", s, "hours 9-17" } }' > policy

ulimit -t 15  # Seconds of CPU time, which the other scripts can't use up. It takes about 2.
run policy --hours 0-6 -n 4
expect_report 0 <<'END'
limited to hours 0-6
4 requests: 4 agreed, 0 disagreed, 0 crashed, 0 got bad bytecode
this was a sample of 4 out of 19,680,024 combinations; --requests 19680024 tries them all
END
