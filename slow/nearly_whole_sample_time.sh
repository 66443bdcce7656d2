#!/bin/sh
# Times a sample of nearly all the combinations against trying them all, on 1,000 rules of 40 roles.
# It needs an idle machine.
set -eu
. "$(dirname "$0")/setup.sh"
. "$tests/helpers.sh"

awk 'BEGIN { for (n = 0; n < 1000; n++) { s = ""
  for (k = 0; k < 40; k++) s = s (k ? "," : "") sprintf("team-%03d-staff", n % 2 * 100 + (n * 7 + k * 3) % 100)
  print (n % 2 ? "allow" : "deny"), "role", s, "hours", n % 22 "-" n % 22 + 2 } }' > policy

# Sets $seconds to the time that a check takes with these options.
time_check() {
  started=$(date +%s)
  run policy --hours 9-14 "$@"
  seconds=$(($(date +%s) - started))
  expect_code 0
}

time_check --requests 10020; whole=$seconds
time_check;                  sample=$seconds
echo "$sample seconds for the sample, and $whole for them all"
expect_line 'this was a sample of 10,000 out of 10,020 combinations.*'
[ $((2 * sample)) -le $((3 * whole)) ] || fail "the sample took too long"
echo passed
