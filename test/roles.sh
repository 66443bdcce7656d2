#!/bin/sh
# Runs the built program, $PROGRAM, on 1,001 rules whose bytecode loops for one role of the last.
set -eu
. "$(dirname "$0")/helpers.sh"

awk 'BEGIN { for (n = 0; n < 1000; n++) printf "allow role r%d path /p%d/\n", n, n }' > policy
echo "allow role $(seq -s , -f 'u%g' 128) path /vault/" >> policy

run policy
expect_code 1
expect_bad_bytecode <<'END'
bad bytecode: role="u1": it would loop forever
END
expect_line '10,000 requests: .* 0 disagreed, 0 crashed, .*'
