#!/bin/sh
# Runs a copy of the built program, $PROGRAM, whose compiler dies or hangs on demand.
set -eu
tests=$(dirname "$0")
. "$tests/faulty_setup.sh"
shorten_hang_limit

# However a request ends the compiler, it's one crash.
check 'segfault()' None;  expect_one_crash 'killed by signal 11'
check 'hang()' None;      expect_one_crash 'Timeout (0:00:02)!'
check 'throw()' None;     expect_one_crash "RuntimeError('on purpose')"
check 'sys.exit(0)' None; expect_one_crash 'SystemExit(0)'
check 'os._exit(0)' None; expect_one_crash 'exited with code 0'
check 'throw_unprintable()' None; expect_one_crash 'exited with code 70'

# No time limit is left running between calls, where it would end a healthy compiler.
check 'segfault()' 'atexit.register(linger)'; expect_one_crash 'it ended by itself'

for fault in 'segfault()' 'hang()' 'throw()'; do
  # A rebuild that fails is tried again, and no request is blamed for it.
  check 'segfault()' None "$fault" "$fault" None
  expect_one_crash 'killed by signal 11'

  # If every rebuild fails, what was found is still reported, and the rest isn't called crashes.
  check 'segfault()' None "$fault"
  expect 1 'killed by signal 11' <<'END'
crash: hour=3
100 requests: 4 agreed, 0 disagreed, 1 crashed, 0 got bad bytecode, 95 unchecked because the compiler couldn't be rebuilt
END
done

# A sample says that it was one even if the compiler was lost. Here the first request crashes it.
options='--requests 99'
check None 'setattr(Compiler, "compile", lambda *_: segfault())' 'throw()'
sed -i 's/^crash: .*/crash/' out
expect 1 'killed by signal 11' <<'END'
crash
99 requests: 0 agreed, 0 disagreed, 1 crashed, 0 got bad bytecode, 98 unchecked because the compiler couldn't be rebuilt
this was a sample of 99 out of 100 combinations; --requests 100 tries them all
END

# A summary leaves the unchecked requests out of its entries.
options='--summary'
check 'segfault()' None 'throw()'
expect 1 'killed by signal 11' <<'END'
crashed: 1 request
  smallest: hour=3
100 requests: 4 agreed, 0 disagreed, 1 crashed, 0 got bad bytecode, 95 unchecked because the compiler couldn't be rebuilt
END

# In a sample, it says that the compiler was lost before the example could be shrunk.
options='--summary --requests 1'
check None 'setattr(Compiler, "compile", lambda *_: segfault())' 'throw()'
expect 1 'killed by signal 11' <<'END'
crashed: 1 request
  smallest: role="" hour=9
  21 of 21 smaller forms went unchecked
22 requests: 0 agreed, 0 disagreed, 1 crashed, 0 got bad bytecode, 21 unchecked because the compiler couldn't be rebuilt
this was a sample of 1 out of 100 combinations; --requests 100 tries them all
END
