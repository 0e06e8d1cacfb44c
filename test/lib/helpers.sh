# Shared by the shell scripts in test/.

# The programs in stand_ins/ play the stages, and `$python NAME.py` runs one. python3 may be a
# wrapper that's slow to start, so the real one is put first.
cp "$(dirname "$0")"/stand_ins/*.py .
PATH=$(dirname "$(python3 -c 'import sys; print(sys.executable)')"):$PATH
python='python3 -S'

# These two skip the script on an old kernel.
need_pipe_ids() { grep -q '^ino:' /proc/self/fdinfo/0 || skip "doesn't identify pipes"; }
need_queue_times() { [ -e /proc/self/schedstat ] || skip "doesn't time the wait for a processor"; }

skip() {
  echo "this kernel's /proc $1" > "$SKIP_FILE"
  exit 0
}

# Runs the program on some stages, with its output in `out` and its report in `report`, and checks
# its exit code. A run that hangs ends with 124.
profile() {
  expected_code=$1
  shift
  code=0
  timeout -k 5 60 "$PROGRAM" "$@" > out 2> report || code=$?
  [ "$code" = "$expected_code" ] || complain "$*: expected exit code $expected_code, not $code"
}

complain() {
  echo "$1"
  cat report
  exit 1
}

expect_output() { [ "$(cat out)" = "$1" ] || complain "expected the output '$1'"; }
expect_report() { grep -qE -- "$1" report || complain "expected '$1' in the report"; }
reject_report() { ! grep -qE -- "$1" report || complain "didn't expect '$1' in the report"; }

# Expects the verdict on the whole run to give the party $1 at least 80% of the time.
expect_bottleneck() { expect_report "^Bottleneck: $1 .*for (8.|9.|100)% of the time"; }
