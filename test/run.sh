#!/bin/sh
# Runs the built program, $PROGRAM, against the real compiler. It starts in an empty folder.
set -eu

# Checks a policy, and compares the exit code and the whole report with those that are expected.
# The report that's expected comes on standard input.
expect_report() {
  expected_code=$1
  shift
  cat > expected
  code=0
  "$PROGRAM" "$@" > out 2> err || code=$?
  diff expected out || { tail err; exit 1; }
  [ "$code" = "$expected_code" ] || { echo "$*: exit code $code, not $expected_code"; exit 1; }
}

printf 'allow role auditor path /records/ hours 9-17\ndeny path /records/medical/\n' > records
expect_report 1 records <<'END'
smallest disagreement: role="auditor" path="/records/medical/" hour=9
  the rules say allow (line 1), but the bytecode says deny
2,100 requests: 2,084 agreed, 16 disagreed, 0 crashed, 0 got bad bytecode
END
