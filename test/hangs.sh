#!/bin/sh
# Runs a copy of the built program, $PROGRAM, to see that nothing gets in the way of ending a hang.
set -eu
tests=$(dirname "$0")
. "$tests/faulty_setup.sh"
shorten_hang_limit

# A program inherits the signals that its caller ignores.
(trap '' ALRM; check 'hang()' None; expect_one_crash 'killed by signal 14')
