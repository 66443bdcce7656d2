#!/bin/sh
# Runs a copy of the built program, $PROGRAM, whose compiler returns things that aren't bytecode.
set -eu
tests=$(dirname "$0")
. "$tests/faulty_setup.sh"

# The compiler returns this for one request. That's a crash, after which it's rebuilt.
malformed() {
  check "$1" None
  expect_one_crash "$2"
}

malformed 'None' "isn't a list of tuples"
malformed '""' "isn't a list of tuples"
malformed '{("allow",): 0}' "isn't a list of tuples"
malformed '["allow"]' "isn't a list of tuples"
malformed '[["allow"]]' "isn't a list of tuples"

malformed '[("permit",)]' "isn't an instruction"
malformed '[("allow", 0)]' "isn't an instruction"
malformed '[("allow",), ("jump",)]' "isn't an instruction"
malformed '[("jump", "0"), ("allow",)]' "isn't an instruction"

malformed '[("jump_if", 0), ("allow",)]' "isn't a test"
malformed '[("jump_if", "user_is", "a", 0), ("allow",)]' "isn't a test"
malformed '[("jump_if", "role_is", 9, 0), ("allow",)]' "isn't a test"
malformed '[("jump_if", "hour_below", "9", 0), ("allow",)]' "isn't a test"

malformed '[("jump", 2**63), ("allow",)]' 'too large'
malformed '[("jump_if", "hour_below", -2**63 - 1, 0), ("allow",)]' 'too large'
malformed '[("jump_if", "role_is", "\ud800", 0), ("allow",)]' 'UnicodeEncodeError'

# Python holds these equal to the sound instruction before them.
malformed '[("jump", 0), ("jump", 0.0), ("allow",)]' "isn't an instruction"
malformed '[("jump", 0), ("jump", False), ("allow",)]' "isn't a number"

# It's still caught after more new tuples than are remembered.
malformed '[("jump", n) for n in [*range(100), 0.0]]' "isn't an instruction"

# The largest offset is still bytecode, so it's no crash.
check '[("jump", 2**63 - 1), ("allow",)]' None
expect_code 1
expect_line 'bad bytecode: hour=3: a jump leaves the program'
