#!/bin/sh
# Runs a copy of the built program, $PROGRAM, whose compiler dies or hangs on demand.
set -eu
tests=$(dirname "$0")
. "$tests/faulty_setup.sh"
shorten_hang_limit

# However a request ends the compiler, it's one crash.
check 'segfault()' None;  expect_one_crash 'killed by signal 11'
check 'hang()' None;      expect_one_crash 'Timeout (0:00:02)!'
check 'throw()' None;     expect_one_crash "RuntimeError('on purpose')"
check 'sys.exit(0)' None; expect_one_crash 'SystemExit(0)'
check 'os._exit(0)' None; expect_one_crash 'exited with code 0'
check 'throw_unprintable()' None; expect_one_crash 'exited with code 70'

# No time limit is left running between calls, where it would end a healthy compiler.
check 'segfault()' 'atexit.register(linger)'; expect_one_crash 'it ended by itself'
