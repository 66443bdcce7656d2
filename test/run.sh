#!/bin/sh
# Runs the built program, $PROGRAM, against the real compiler. It starts in an empty folder.
set -eu
. "$(dirname "$0")/helpers.sh"

printf 'allow role auditor path /records/ hours 9-17\ndeny path /records/medical/\n' > records
run records
expect_report 1 <<'END'
smallest disagreement: role="auditor" path="/records/medical/" hour=9
  the rules say allow (line 1), but the bytecode says deny
2,100 requests: 2,084 agreed, 16 disagreed, 0 crashed, 0 got bad bytecode
END

# The compiler crashes at hour 23, four times over. Whatever is asked after a crash only agrees if
# the compiler was rebuilt with its rules. The policy comes through a pipe, which can be read once.
mkfifo night
echo 'allow hours 22-6' > night &
run night
expect_report 1 <<'END'
crash: hour=23
crash: path="" hour=23
crash: role="" hour=23
crash: role="" path="" hour=23
100 requests: 96 agreed, 0 disagreed, 4 crashed, 0 got bad bytecode
END
expect_count 4 IndexError err

# Chosen hours that run past midnight take in that crash.
echo 'allow hours 22-6' > shift
run shift --hours 22-2
expect_report 1 <<'END'
crash: hour=23
crash: path="" hour=23
crash: role="" hour=23
crash: role="" path="" hour=23
limited to hours 22-2
16 requests: 12 agreed, 0 disagreed, 4 crashed, 0 got bad bytecode
END

# A disagreement is still found among crashes, and isn't one of them.
printf 'allow path /a hours 22-6\ndeny path /ab\n' > both
run both
expect_code 1
expect_line 'smallest disagreement: path="/ab" hour=0'
expect_count 22 '^crash: .*hour=23$' out
expect_line '550 requests: 500 agreed, 28 disagreed, 22 crashed, 0 got bad bytecode'

# With 128 roles in a rule, its first jump goes 128 instructions back. That's outside the program.
roles=$(seq -s , -f 'r%g' 128)
echo "allow role $roles" > outside
run outside -n 20
expect_code 1
expect_count 20 '^bad bytecode: .*: a jump leaves the program$' out
expect_line '20 requests: 0 agreed, 0 disagreed, 0 crashed, 20 got bad bytecode'

# After enough other rules, such jumps stay inside. With 129 roles, the first two make loops.
{ yes 'deny role guest' | head -n 50; echo "allow role $roles,r129"; } > loop
run loop -n 3000
expect_code 1
expect_bad_bytecode <<'END'
bad bytecode: role="r1": it would loop forever
bad bytecode: role="r2": it would loop forever
END
expect_line '.* 0 disagreed, 0 crashed, .*'
