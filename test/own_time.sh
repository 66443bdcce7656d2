#!/bin/sh
# Runs a copy of the built program, $PROGRAM, to see that --timeout covers all of the compiler's own
# time, and none of the cross-check's.
set -eu
tests=$(dirname "$0")
. "$tests/faulty_setup.sh"
options='--timeout 1'

# However slow the cross-check is, with any kind of instruction, no request is blamed.
program='[("jump_if", "role_is", "a", 0), ("jump_unless", "hour_below", 9, 0), ("jump", 0)]'
check "slow_down_the_glue(1.2) or $program + work(0)" None
expect_no_crash 'slowed down'

# The compiler's code may run as any part of its result is read. A hang there is still a crash.
for result in 'hanging([("allow",)], "__iter__")' '[hanging(("allow",), "__len__")]' \
  '[(hanging("allow", "__eq__"),)]' '[("jump", hanging(0, "__int__")), ("allow",)]' \
  '[("jump_if", "role_is", hanging("a", "encode"), 0), ("allow",)]' \
  '[("jump", [hanging(0.5, "__repr__")])]'; do
  check "$result" None; expect_one_crash 'Timeout (0:00:01)!'
done
