#!/bin/sh
# Checks 10,000 rules of 40 roles with the shortest time limit. The compiler itself takes half of
# that to load them, so this needs an idle machine.
set -eu
. "$(dirname "$0")/setup.sh"
. "$tests/helpers.sh"

awk 'BEGIN { for (n = 0; n < 10000; n++) { s = ""
  for (k = 0; k < 40; k++) s = s (k ? "," : "") sprintf("team-%03d", (n * 7 + k * 3) % 200)
  print "allow role", s, "path /svc" n "/" } }' > policy

run policy -n 20 --timeout 1
expect_report 0 <<'END'
20 requests: 20 agreed, 0 disagreed, 0 crashed, 0 got bad bytecode
this was a sample of 20 out of 1,027,541,100 combinations; --requests 1027541100 tries them all
END
echo passed
