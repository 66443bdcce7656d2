#!/bin/sh
# Suspends a copy of the built program, $PROGRAM, while its compiler is busy. That isn't a hang.
set -eu
tests=$(dirname "$0")
. "$tests/faulty_setup.sh"
shorten_hang_limit

launch() { python3 "$tests/pause.py" "$stop" "$@"; }

expect_no_crash() {
  expect 0 'it was resumed' <<'END'
100 requests: 100 agreed, 0 disagreed, 0 crashed, 0 got bad bytecode
END
}

stop=SIGTSTP  # Ctrl-Z
check 'work()' None; expect_no_crash
