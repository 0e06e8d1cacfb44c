# Shared by the scripts in this folder.

# Runs the program on some stages, with its output in `out` and its report in `report`, and checks
# its exit code. A run that hangs ends with 124.
profile() {
  expected_code=$1
  shift
  code=0
  timeout -k 5 60 "$PROGRAM" "$@" > out 2> report || code=$?
  [ "$code" = "$expected_code" ] || complain "$*: expected exit code $expected_code, not $code"
}

complain() {
  echo "$1"
  cat report
  exit 1
}

expect_report() { grep -qE -- "$1" report || complain "expected '$1' in the report"; }
reject_report() { ! grep -qE -- "$1" report || complain "didn't expect '$1' in the report"; }

# Expects the verdict on the whole run to give the party $1 at least 80% of the time.
expect_bottleneck() { expect_report "^Bottleneck: $1 .*for (8.|9.|100)% of the time"; }
