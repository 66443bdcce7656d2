#!/bin/sh
# Runs a copy of the built program, $PROGRAM, to see that a sample is chosen quickly, whatever its
# size and however the rules overlap. The compiler is lost at once, so checking takes no time.
set -eu
tests=$(dirname "$0")
. "$tests/faulty_setup.sh"

# Seconds of CPU time, which the other scripts can't use up. The slowest case takes about 4.
launch() { (ulimit -t 15; exec "$@"); }

# write_policy RULES ROLES VERDICT ROLE CONDITIONS
# The last three are awk's expressions, for rule n and its role k.
write_policy() {
  shape="$*"
  awk "BEGIN { for (n = 0; n < $1; n++) {
    printf \"%s role \", ($3) ? \"allow\" : \"deny\"
    for (k = 0; k < $2; k++) printf \"%steam-%03d-staff\", k ? \",\" : \"\", $4
    print \"\", $5 } }" > policy
}

# sample COUNT OPTION...
sample() {
  options="--summary --requests $*"
  check None 'setattr(Compiler, "compile", lambda *_: segfault())' 'throw()'
  trying="$shape and $options"
  expect_code 1
  tr -d , < out | grep -q "^this was a sample of $1 out of " || fail "it isn't that sample"
}

sample_few_and_many() {
  write_policy "$@"
  sample 4
  sample 10000
}

# Opposite rules are kept apart by their roles, their hours or their paths.
sample_few_and_many 10000 40 'n % 2' 'n * 40 + k' '"hours 9-17"'
sample_few_and_many 10000 40 'n % 2' '(n * 7 + k * 3) % 200' '"hours " (n % 2 ? "9-17" : "17-20")'
sample_few_and_many 10000 40 'n % 2' '(n * 7 + k * 3) % 200' '"path /svc" n "/"'

# They overlap only far apart, or everywhere and in long lists.
sample_few_and_many 10000 40 'n < 5000' 'n % 5000 * 40 + k' '"hours 9-17"'
sample_few_and_many 100 2000 'n % 2' 'k' '"hours 0-24"'

# They overlap only at other hours, and then only a single combination is left out.
write_policy 10000 40 'n % 2' '(n * 7 + k * 3) % 200' '"hours 0-6"'
sample 4 --hours 9-14
sample 10019 --hours 9-14

# Nor do the last few combinations take long to find, when it's costly to see that a rule has no
# rival. Both verdicts list every role, but never for the same path.
write_policy 4000 40 'n % 2' '(n + int(n / 2)) % 2 + (n * 7 + k * 3) % 100 * 2' \
  '"path /svc" int(n / 2) % 2 "/"'
sample 12023 --hours 9-10
