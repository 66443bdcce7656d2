#!/bin/sh
# Waits the full 60 seconds for a compiler that hangs. test/faults.sh skips that wait.
# Run it from the project's top, after `stet build`.
set -eu
tests=$PWD/test
PROGRAM=$PWD/tmp/main
scratch=$(mktemp -d)
trap 'rm -rf "$scratch"' EXIT
cd "$scratch"
. "$tests/faulty_setup.sh"
touch "$compiler/real_time"

started=$(date +%s)
check 'hang()' None
expect_one_crash 'killed by signal 14'
[ $(($(date +%s) - started)) -ge 60 ] || fail "it was ended early"
echo passed
