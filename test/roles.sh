#!/bin/sh
# Runs the built program, $PROGRAM, on 1,001 rules whose bytecode loops for one role of the last.
set -eu

awk 'BEGIN { for (n = 0; n < 1000; n++) printf "allow role r%d path /p%d/\n", n, n }' > policy
echo "allow role $(seq -s , -f 'u%g' 128) path /vault/" >> policy

code=0
"$PROGRAM" policy > out || code=$?
cat out
[ "$code" = 1 ]
grep '^bad bytecode' out | sed -E 's/ (path|hour)=[^ :]*//g' | sort -u > faults
diff - faults <<'END'
bad bytecode: role="u1": it would loop forever
END
grep -q '^10,000 requests: .* 0 disagreed, 0 crashed, ' out
