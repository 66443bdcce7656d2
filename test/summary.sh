#!/bin/sh
# Runs the built program, $PROGRAM, with --summary, against the real compiler.
set -eu
. "$(dirname "$0")/helpers.sh"

# roles NAME COUNT
roles() { yes "$1" | head -n "$2" | paste -s -d , -; }

echo 'allow hours 22-6' > policy
run policy --summary
expect_report 1 <<'END'
crashed: 4 requests
  smallest: hour=23
100 requests: 96 agreed, 0 disagreed, 4 crashed, 0 got bad bytecode
END

run policy --summary --hours 23-24
expect_report 1 <<'END'
crashed: 4 requests
  smallest: hour=23
limited to hours 23-24
28 requests: 24 agreed, 0 disagreed, 4 crashed, 0 got bad bytecode
END

printf 'allow path /wards/ hours 20-7\ndeny  path /wards/icu/\n' > policy
run policy --summary
expect_report 1 <<'END'
wrongly denied (line 1): 40 requests
  smallest: path="/wards/icu/" hour=0
crashed: 24 requests
  smallest: hour=23
600 requests: 536 agreed, 40 disagreed, 24 crashed, 0 got bad bytecode
END

# The rest have rules with so many roles that their jumps wrap around.
cat > policy <<END
allow role $(roles a 128) hours 0-2
allow path /d/ hours 9-17
deny  path /d/e/
END
run policy --summary
expect_report 1 <<'END'
wrongly denied (line 2): 96 requests
  smallest: path="/d/e/" hour=9
  no smaller form of it disagrees, but 6 of 21 got no verdict
bad bytecode (a jump leaves the program): 216 requests
  smallest: (no fields)
1,800 requests: 1,488 agreed, 96 disagreed, 0 crashed, 216 got bad bytecode
END

cat > policy <<END
deny role $(roles x 127)
allow role c,b,$(roles a 127)
END
run policy --summary
expect_report 1 <<'END'
bad bytecode (it would loop forever): 50 requests
  smallest: role="b"
bad bytecode (it would loop forever): 50 requests
  smallest: role="c"
900 requests: 800 agreed, 0 disagreed, 0 crashed, 100 got bad bytecode
END

cat > policy <<END
allow role x
deny role $(roles y 124)
deny role b,$(roles a 127) path /p/
END
run policy --summary
expect_report 1 <<'END'
wrongly allowed (line 3): 50 requests
  each shrinks to a disagreement in another entry
wrongly allowed (no rule matches): 125 requests
  smallest: role="b"
3,150 requests: 2,975 agreed, 175 disagreed, 0 crashed, 0 got bad bytecode
END

# In a sample, the crashes that have one cause are shrunk to it by crashing just once more.
echo 'allow role nurse,porter path /wards/ hours 20-7' > policy
run policy -n 400
sampled=$(grep -c '^crash: ' out)
[ "$sampled" -gt 1 ] || fail "the sample should have several crashes"
run policy -n 400 --summary
sed -i '3,$d' out
expect_report 1 <<END
crashed: $((sampled + 1)) requests
  smallest: hour=23
END
expect_count $((sampled + 1)) IndexError err
