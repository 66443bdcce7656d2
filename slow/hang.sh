#!/bin/sh
# Waits the default 60 seconds for a compiler that hangs, and longer for one that's given longer.
set -eu
. "$(dirname "$0")/setup.sh"
. "$tests/faulty_setup.sh"

started=$(date +%s)
check 'hang(70)' None
expect_one_crash 'Timeout (0:01:00)!'
[ $(($(date +%s) - started)) -ge 60 ] || fail "it was ended early"

options='--timeout 3600'
check 'work(65)' None
expect_no_crash busy
echo passed
