#!/bin/sh
# Runs a copy of the built program, $PROGRAM, to see that --timeout alone sets the limit on a hang.
set -eu
tests=$(dirname "$0")
. "$tests/faulty_setup.sh"

# A late answer is a crash even if it's wrong, and each rebuilt compiler has the same limit.
options='--timeout 1'
check 'work(0)' 'hang_at(5)'
expect 1 'Timeout (0:00:01)!' <<'END'
crash: hour=5
crash: path="" hour=5
crash: role="" hour=5
crash: role="" path="" hour=5
100 requests: 96 agreed, 0 disagreed, 4 crashed, 0 got bad bytecode
END
expect_count 4 'Timeout (0:00:01)!' err

# The first load has that limit, and so does a rebuild.
check None 'hang(3)'; expect 2 'Timeout (0:00:01)!' < /dev/null
check 'segfault()' None 'hang(3)' None; expect_one_crash 'Timeout (0:00:01)!'

# The limit is for each call, and not for the run.
options='--timeout 3'
check 'work(2)' 'work(2)'
expect_no_crash busy

# The compiler gives a long program at once. It takes the cross-check seconds to read.
options='--timeout 1'
check 'work(0) + [("jump", n) for n in range(100)] * 10_000 + [("deny",)] * 100' None
expect_no_crash busy
