# Stages that keep to a plan, for scripts whose verdicts depend on how fast the stages are. Each
# stage logs how long its work was meant to take, and when it began and ended. A busy machine can
# make one of them the slower, and then a verdict that says so isn't wrong.

# feed.sh writes 400 kB $1 times, and takes $2 seconds over each.
echo "exec $python fixed_rate.py feed \$2 \$1" > feed.sh

# send.sh takes $1 seconds over each 400 kB that it reads, and prints the total.
echo "exec $python fixed_rate.py send \$1" > send.sh

# compute.sh keeps a processor busy for $1 seconds.
cat > compute.sh <<'END'
LC_ALL=C
start=$EPOCHREALTIME
timeout "$1" sh -c 'while :; do :; done'
echo "$1 $start $EPOCHREALTIME" >> times.compute
END

# Prints each stage whose work took over 5% longer than planned, by its own clock.
late_stages() {
  for log in times.*; do
    [ ! -e "$log" ] || LC_ALL=C awk '
      { planned += $1; taken += $3 - $2 }
      END { if (taken > 1.05 * planned) printf "%s took %.2fs, not %.2fs. ", FILENAME, taken, planned }
    ' "$log"
  done
}

# The body of `while trying` runs once, and again whenever `expect_verdict` asks for that.
case_state=new
retries_left=5
trying() {
  rm -f times.*
  [ "$case_state" != judged ] || { case_state=new; return 1; }
  case_state=judged
}

# Expects each pattern in the report. The first run that kept to its plan decides: it isn't retried.
expect_verdict() {
  for pattern in "$@"; do
    grep -qE -- "$pattern" report && continue
    late=$(late_stages)
    [ -n "$late" ] || complain "expected '$pattern' in the report, since the stages were on time"
    if [ "$retries_left" -gt 0 ]; then
      echo "trying again for '$pattern': $late"
      retries_left=$((retries_left - 1))
      case_state=again
    else
      echo "this machine is too busy to check '$pattern': $late" >> "$SKIP_FILE"
    fi

    return 0
  done
}
