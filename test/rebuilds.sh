#!/bin/sh
# Runs a copy of the built program, $PROGRAM, whose compiler is slow to come back after it has died.
# However it died, and however its rebuilds fail, it gets three tries and no request is blamed.
set -eu
tests=$(dirname "$0")
. "$tests/faulty_setup.sh"
shorten_hang_limit

# The command is suspended while the compiler is busy, so this death comes between two calls.
launch() { python3 "$tests/pause.py" SIGTSTP "$@"; }
die_idle='threading.Timer(1, os._exit, [5]).start() or work()'

# rebuild_after_crash FAULT STEP...
# The steps start the first compiler. After them, two tries end in this fault, and then three do.
rebuild_after_crash() {
  fault=$1
  shift
  check 'segfault()' "$@" "$fault" "$fault" None; expect_one_crash 'killed by signal 11'
  check 'segfault()' "$@" "$fault" "$fault" "$fault" None
  expect 1 'killed by signal 11' <<'END'
crash: hour=3
100 requests: 4 agreed, 0 disagreed, 1 crashed, 0 got bad bytecode, 95 unchecked because the compiler couldn't be rebuilt
END
}

# The same, for a compiler that dies between two calls.
rebuild_after_idle_death() {
  fault=$1
  shift
  check "$die_idle" "$@" "$fault" "$fault" None; expect_no_crash 'exited with code 5'
  check "$die_idle" "$@" "$fault" "$fault" "$fault" None
  expect 1 'exited with code 5' <<'END'
100 requests: 5 agreed, 0 disagreed, 0 crashed, 0 got bad bytecode, 95 unchecked because the compiler couldn't be rebuilt
END
}

# try_rebuilds STEP...
try_rebuilds() {
  for way in 'throw()' 'segfault()'; do
    rebuild_after_crash "$way" "$@"
    rebuild_after_idle_death "$way" "$@"
  done
}

try_rebuilds None
rebuild_after_crash 'hang()' None

# It may come back at the first try, or the second.
for first_try in None 'throw()'; do
  check "$die_idle" None "$first_try" None; expect_no_crash 'exited with code 5'
  expect_log 'it was resumed'
done

# A rebuilt compiler may die before its first request, too.
check 'segfault()' None "$die_idle" 'hang()' None; expect_one_crash 'exited with code 5'

# Here each import takes a step as well, so the rebuilds fail before they get to the policy.
echo 'eval(next_load_fault())' > "$compiler/on_import"
try_rebuilds None None
echo None > "$compiler/on_import"

# A sample says that it was one even if the compiler was lost. Here the first request crashes it.
options='--requests 99'
check None 'setattr(Compiler, "compile", lambda *_: segfault())' 'throw()'
sed -i 's/^crash: .*/crash/' out
expect 1 'killed by signal 11' <<'END'
crash
99 requests: 0 agreed, 0 disagreed, 1 crashed, 0 got bad bytecode, 98 unchecked because the compiler couldn't be rebuilt
this was a sample of 99 out of 100 combinations; --requests 100 tries them all
END

# A summary leaves the unchecked requests out of its entries.
options='--summary'
check 'segfault()' None 'throw()'
expect 1 'killed by signal 11' <<'END'
crashed: 1 request
  smallest: hour=3
100 requests: 4 agreed, 0 disagreed, 1 crashed, 0 got bad bytecode, 95 unchecked because the compiler couldn't be rebuilt
END

# In a sample, it says that the compiler was lost before the example could be shrunk.
options='--summary --requests 1'
check None 'setattr(Compiler, "compile", lambda *_: segfault())' 'throw()'
expect 1 'killed by signal 11' <<'END'
crashed: 1 request
  smallest: role="" hour=9
  21 of 21 smaller forms went unchecked
22 requests: 0 agreed, 0 disagreed, 1 crashed, 0 got bad bytecode, 21 unchecked because the compiler couldn't be rebuilt
this was a sample of 1 out of 100 combinations; --requests 100 tries them all
END
