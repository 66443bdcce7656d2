#!/bin/sh
# Suspends a copy of the built program, $PROGRAM, while its compiler is busy. That isn't a hang.
set -eu
tests=$(dirname "$0")
. "$tests/faulty_setup.sh"
shorten_hang_limit

launch() { python3 "$tests/pause.py" "$stop" "$@"; }

# Ctrl-Z, and a job in the background that reads from the terminal or writes to it.
for stop in SIGTSTP SIGTTIN SIGTTOU; do
  check 'work()' None; expect_no_crash 'it was resumed'
done

# Nor does it matter what the compiler is busy with: its first load, a rebuild or its import.
# The loads that throw leave no try to spare, which would hide a crash.
stop=SIGTSTP
check 'segfault()' 'work()' 'throw()' 'throw()' None; expect_one_crash 'it was resumed'
check 'segfault()' None 'work()' 'throw()'; expect_one_crash 'it was resumed'

echo 'work()' > "$compiler/on_import"
check 'segfault()' None; expect_one_crash 'it was resumed'
