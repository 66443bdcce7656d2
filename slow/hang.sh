#!/bin/sh
# Waits the full 60 seconds for a compiler that hangs. test/faults.sh shortens that wait.
# Run it from the project's top, after `stet build`.
set -eu
tests=$PWD/test
PROGRAM=$PWD/tmp/main
scratch=$(mktemp -d)
trap 'rm -rf "$scratch"' EXIT
cd "$scratch"
. "$tests/faulty_setup.sh"

started=$(date +%s)
check 'hang(70)' None
expect_one_crash 'Timeout (0:01:00)!'
[ $(($(date +%s) - started)) -ge 60 ] || fail "it was ended early"
echo passed
