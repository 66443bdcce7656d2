#!/bin/sh
# Runs a copy of the built program, $PROGRAM, whose compiler fails as it first loads the policy.
set -eu
tests=$(dirname "$0")
. "$tests/faulty_setup.sh"
shorten_hang_limit

# It's started again, and the check goes on.
check 'segfault()' 'os._exit(9)' None; expect_one_crash 'exited with code 9'
