#!/bin/sh
# Times a sample of nearly all the combinations against trying them all, on 1,000 rules of 40 roles.
# Run it on an idle machine, from the project's top, after `stet build`.
set -eu
PROGRAM=$PWD/tmp/main
scratch=$(mktemp -d)
trap 'rm -rf "$scratch"' EXIT
cd "$scratch"

awk 'BEGIN { for (n = 0; n < 1000; n++) { s = ""
  for (k = 0; k < 40; k++) s = s (k ? "," : "") sprintf("team-%03d-staff", n % 2 * 100 + (n * 7 + k * 3) % 100)
  print (n % 2 ? "allow" : "deny"), "role", s, "hours", n % 22 "-" n % 22 + 2 } }' > policy

seconds_for() {
  started=$(date +%s)
  "$PROGRAM" policy --hours 9-14 "$@" > out || exit
  echo $(($(date +%s) - started))
}

whole=$(seconds_for --requests 10020)
sample=$(seconds_for)
echo "$sample seconds for the sample, and $whole for them all"
grep -q '^this was a sample of 10,000 out of 10,020 combinations' out
[ $((2 * sample)) -le $((3 * whole)) ]
echo passed
