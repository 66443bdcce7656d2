#!/bin/sh
# Runs a copy of the built program, $PROGRAM, whose compiler fails as it first loads the policy.
set -eu
tests=$(dirname "$0")
. "$tests/faulty_setup.sh"
shorten_hang_limit

# It's started again, and the check goes on.
check 'segfault()' 'os._exit(9)' None; expect_one_crash 'exited with code 9'

# load_fails FAULT CAUSE MESSAGE
# However the load fails, it gets three tries. After that, there's a message and no report.
load_fails() {
  check 'segfault()' "$1" "$1" None; expect_one_crash "$2"
  check None "$1" "$1" "$1" None;    expect 2 "$2" < /dev/null
  grep -qxF "crosscheck: the compiler can't load this policy: $3" err || fail "it doesn't say: $3"
}

load_fails 'throw()' 'on purpose' 'RuntimeError: on purpose'
load_fails 'segfault()' 'killed by signal 11' 'it crashed'
load_fails 'hang()' 'Timeout (0:00:02)!' 'it crashed'
load_fails 'os._exit(0)' 'exited with code 0' 'it crashed'
load_fails 'sys.exit(1)' 'SystemExit' 'it crashed'

# Nor is there a report if it can't even be imported.
echo 'throw()' > "$compiler/on_import"
check None None; expect 2 'RuntimeError: on purpose' < /dev/null
echo 'hang()' > "$compiler/on_import"
check None None; expect 2 'Timeout (0:00:02)!' < /dev/null
