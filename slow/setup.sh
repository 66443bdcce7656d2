# Gives a script what `stet test --scripts` gives those in test/: the built program in $PROGRAM, and
# an empty folder to work in. The gate doesn't run these. Run each by hand, after `stet build`.
top=$(cd "$(dirname "$0")/.." && pwd)
tests=$top/test
PROGRAM=$top/tmp/main
scratch=$(mktemp -d)
trap 'rm -rf "$scratch"' EXIT
cd "$scratch"
