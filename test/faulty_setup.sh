# Copies the built program, $PROGRAM, to this folder, and puts faulty_compiler.py in front of the
# copy's compiler. A script sets $tests to the folder of this file, and then sources it.
. "$tests/helpers.sh"

cp -R "$PROGRAM" "$PROGRAM.foreign" .
PROGRAM=./$(basename "$PROGRAM")
compiler=$(echo "$PROGRAM".foreign/src.compiler.*/project)
rm -rf "$compiler/__pycache__"
mv "$compiler/policyc.py" "$compiler/real_policyc.py"
cp "$tests/faulty_compiler.py" "$compiler/policyc.py"
mkfifo "$compiler/on_load"
echo None > "$compiler/on_import"
echo allow > policy
options=  # A script may set this to more of the command line.

# Gives the copy's compiler 2 seconds for each call, in place of a minute. No option does that for
# its import, so the copy is edited. slow/hang.sh waits for the whole minute.
shorten_hang_limit() {
  options='--timeout 2'
  glue=$compiler/../glue/src
  grep -qx 'IMPORT_SECONDS = 60' "$glue/compiler.py"
  sed -i 's/^IMPORT_SECONDS = 60$/IMPORT_SECONDS = 2/' "$glue/compiler.py"
  rm -rf "$glue/__pycache__"
}

# check REQUEST LOAD...
# Checks the file `policy`, and saves what's printed in the files out and err. The arguments are
# Python expressions: what the compiler does for the request hour=3, and then what it does as it's
# loaded for the first time, the second and so on. The last of those repeats.
check() {
  faults="$*"
  printf '%s\n' "$1" > "$compiler/on_request"
  shift

  exec 3<> "$compiler/on_load"
  for load in "$@"; do printf '%s\n' "$load" >&3; done
  for _ in $(seq 200); do printf '%s\n' "$load" >&3; done

  run policy $options 3>&-
  exec 3>&-
  trying="$trying and $faults"
}

# expect CODE CAUSE
# The last check ended with this code, printed just what's on standard input, and logged this cause.
expect() {
  expect_report "$1"
  expect_log "$2"
}

# expect_no_crash CAUSE
# Every request agreed.
expect_no_crash() {
  expect 0 "$1" <<'END'
100 requests: 100 agreed, 0 disagreed, 0 crashed, 0 got bad bytecode
END
}

# expect_one_crash CAUSE
# Only the one request crashed, and a rebuilt compiler answered the rest.
expect_one_crash() {
  expect 1 "$1" <<'END'
crash: hour=3
100 requests: 99 agreed, 0 disagreed, 1 crashed, 0 got bad bytecode
END
}
