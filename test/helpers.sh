# Runs the built program, $PROGRAM, and checks how it ended. Every script sources this, directly or
# through faulty_setup.sh.

# A script may define this again, to start the program in another way.
launch() { "$@"; }

# run ARGUMENT...
# Saves what's printed in the files out and err, for the functions below to check.
run() {
  trying="$*"
  code=0
  launch "$PROGRAM" "$@" > out 2> err || code=$?
}

fail() {
  printf 'with %s: %s\n' "$trying" "$1"
  tail out err
  exit 1
}

expect_code() { [ "$code" = "$1" ] || fail "expected exit code $1, but got $code"; }

# expect_report CODE
# The run ended with this code, and printed just what's on standard input.
expect_report() {
  expect_code "$1"
  diff - out || fail "the report is wrong"
}

# A whole line of the report matches this pattern.
expect_line() { grep -qx "$1" out || fail "the report has no line: $1"; }

expect_log() { grep -qF "$1" err || fail "the log doesn't say: $1"; }

# expect_count COUNT PATTERN FILE
expect_count() { [ "$(grep -c "$2" "$3")" = "$1" ] || fail "$3 should have $1 lines with: $2"; }

# Without its counts and its last two lines, a sample's summary is what's on standard input.
expect_entries() {
  sed -E 's/: [0-9,]+ requests?$//' out | head -n -2 > entries
  diff - entries || fail "the entries are wrong"
}

# Without their paths and hours, the lines about bad bytecode are those on standard input.
expect_bad_bytecode() {
  grep '^bad bytecode' out | sed -E 's/ (path|hour)=[^ :]*//g' | sort -u > bad_bytecode
  diff - bad_bytecode || fail "the wrong roles got bad bytecode"
}
