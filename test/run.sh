#!/bin/sh
# Runs the built program, $PROGRAM, against the real compiler. It starts in an empty folder.
set -eu

# Runs a check that has to find something, and saves what it prints in the files out and err.
expect_findings() {
  code=0
  "$PROGRAM" "$@" > out 2> err || code=$?
  [ "$code" = 1 ] || { echo "$*: expected exit code 1, but got $code"; tail err; exit 1; }
}

printf 'allow role auditor path /records/ hours 9-17\ndeny path /records/medical/\n' > records
expect_findings records
diff - out <<'END'
smallest disagreement: role="auditor" path="/records/medical/" hour=9
  the rules say allow (line 1), but the bytecode says deny
2,100 requests: 2,084 agreed, 16 disagreed, 0 crashed, 0 got bad bytecode
END

# The compiler crashes at hour 23, four times over. Whatever is asked after a crash only agrees if
# the compiler was rebuilt with its rules. The policy comes through a pipe, which can be read once.
mkfifo night
echo 'allow hours 22-6' > night &
expect_findings night
diff - out <<'END'
crash: hour=23
crash: path="" hour=23
crash: role="" hour=23
crash: role="" path="" hour=23
100 requests: 96 agreed, 0 disagreed, 4 crashed, 0 got bad bytecode
END
[ "$(grep -c IndexError err)" = 4 ]

# Chosen hours that run past midnight take in that crash.
echo 'allow hours 22-6' > shift
expect_findings shift --hours 22-2
diff - out <<'END'
crash: hour=23
crash: path="" hour=23
crash: role="" hour=23
crash: role="" path="" hour=23
limited to hours 22-2
16 requests: 12 agreed, 0 disagreed, 4 crashed, 0 got bad bytecode
END

# A disagreement is still found among crashes, and isn't one of them.
printf 'allow path /a hours 22-6\ndeny path /ab\n' > both
expect_findings both
grep -qx 'smallest disagreement: path="/ab" hour=0' out
[ "$(grep -c '^crash: .*hour=23$' out)" = 22 ]
grep -qx '550 requests: 500 agreed, 28 disagreed, 22 crashed, 0 got bad bytecode' out

# With 128 roles in a rule, its first jump goes 128 instructions back. That's outside the program.
roles=$(seq -s , -f 'r%g' 128)
echo "allow role $roles" > outside
expect_findings outside -n 20
[ "$(grep -c '^bad bytecode: .*: a jump leaves the program$' out)" = 20 ]
grep -qx '20 requests: 0 agreed, 0 disagreed, 0 crashed, 20 got bad bytecode' out

# After enough other rules, such jumps stay inside. With 129 roles, the first two make loops.
{ yes 'deny role guest' | head -n 50; echo "allow role $roles,r129"; } > loop
expect_findings loop -n 3000
grep '^bad bytecode' out | sed -E 's/ (path|hour)=[^ :]*//g' | sort -u > faults
diff - faults <<'END'
bad bytecode: role="r1": it would loop forever
bad bytecode: role="r2": it would loop forever
END
grep -q ' 0 disagreed, 0 crashed, ' out
