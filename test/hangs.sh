#!/bin/sh
# Runs a copy of the built program, $PROGRAM, to see that nothing gets in the way of ending a hang.
set -eu
tests=$(dirname "$0")
. "$tests/faulty_setup.sh"
shorten_hang_limit

# A program inherits the signals that its caller ignores.
(trap '' ALRM; check 'hang()' None; expect_one_crash 'Timeout (0:00:02)!')

# Whatever the compiler does with its signals, a hang is one crash, of the request that hung.
for meddling in 'handle_signals(signal.SIG_IGN)' 'handle_signals(lambda *_: None)' \
  'handle_signals(lambda *_: throw())' 'block_signals()'; do
  echo "$meddling" > "$compiler/on_import"
  check 'hang()' None; expect_one_crash 'Timeout (0:00:02)!'

  echo "$meddling or hang()" > "$compiler/on_import"
  check None None; expect 2 'Timeout (0:00:02)!' < /dev/null
done

# It may have timers of its own, too.
echo None > "$compiler/on_import"
check 'cancel_timers() or hang()' None; expect_one_crash 'Timeout (0:00:02)!'
check '(signal.alarm(100), hang())[1]' None; expect_one_crash 'Timeout (0:00:02)!'
check 'segfault()' None 'cancel_timers() or hang()' None; expect_one_crash 'Timeout (0:00:02)!'
