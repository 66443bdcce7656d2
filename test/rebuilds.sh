#!/bin/sh
# Runs a copy of the built program, $PROGRAM, whose compiler is slow to come back after it has died.
# However it died, and however its rebuilds fail, it gets three tries and no request is blamed.
set -eu
tests=$(dirname "$0")
. "$tests/faulty_setup.sh"
shorten_hang_limit

# The command is suspended while the compiler is busy, so this death comes between two calls.
launch() { python3 "$tests/pause.py" SIGTSTP "$@"; }
die_idle='threading.Timer(1, os._exit, [5]).start() or work()'

# try_rebuilds STEP...
# These steps start the first compiler. After them, two tries fail, and then three do.
try_rebuilds() {
  for fault in 'throw()' 'segfault()'; do
    check 'segfault()' "$@" "$fault" "$fault" None; expect_one_crash 'killed by signal 11'
    check "$die_idle" "$@" "$fault" "$fault" None; expect_no_crash 'exited with code 5'

    check 'segfault()' "$@" "$fault" "$fault" "$fault" None
    expect 1 'killed by signal 11' <<'END'
crash: hour=3
100 requests: 4 agreed, 0 disagreed, 1 crashed, 0 got bad bytecode, 95 unchecked because the compiler couldn't be rebuilt
END

    check "$die_idle" "$@" "$fault" "$fault" "$fault" None
    expect 1 'exited with code 5' <<'END'
100 requests: 5 agreed, 0 disagreed, 0 crashed, 0 got bad bytecode, 95 unchecked because the compiler couldn't be rebuilt
END
  done
}

try_rebuilds None

# A rebuilt compiler may die before its first request, too.
check 'segfault()' None "$die_idle" 'hang()' None; expect_one_crash 'exited with code 5'

# Now each import takes a step as well, so the rebuilds fail before they get to the policy.
echo 'eval(next_load_fault())' > "$compiler/on_import"
try_rebuilds None None
