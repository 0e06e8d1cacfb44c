#!/bin/bash
# A signal stops every stage, and still gives a report.
set -eu
. "$(dirname "$0")/lib/helpers.sh"
set -m  # Each job gets its own process group and doesn't ignore SIGINT, as at a terminal.

# Starts the program on some stages, one of which writes a process ID to `ready`.
start() {
  rm -f ready
  "$PROGRAM" "$@" > out 2> report &
  job=$!
  timeout 20 sh -c 'until [ -s ready ]; do sleep 0.05; done'
  sleep 0.2
}

expect_end() {
  code=0
  wait "$job" || code=$?
  [ "$code" = "$1" ] || complain "expected exit code $1, not $code"
  timeout 5 sh -c "while grep -qs '^State:.[^Z]' /proc/$(cat ready)/status; do sleep 0.05; done" ||
    complain 'a process was left running'
}

nested='sh -c "echo \$\$ > ready; exec sleep 60"; true'

# Ctrl-C goes to the whole group. Bash would stop this script if its own child died of that.
code=$(python3 - "$PROGRAM" "$nested" <<'END'
import os, signal, subprocess, sys, time
signal.signal(signal.SIGINT, signal.default_int_handler)
job = subprocess.Popen(sys.argv[1:] + ["cat"], stderr=open("report", "w"), start_new_session=True)
while not os.path.exists("ready"):
    time.sleep(0.05)
time.sleep(0.2)
os.killpg(job.pid, signal.SIGINT)
print(job.wait(20))
END
)
test "$code" = -2
expect_report 'INTERRUPTED by SIGINT'

# A signal to us alone is passed on, even to a stage's children.
start "$nested" 'cat; touch complete'
kill -TERM "$job"
expect_end 143
expect_report 'INTERRUPTED by SIGTERM'
expect_report 'Stage 1 \(sh\) FAILED, killed by SIGTERM'
expect_report '^The forecasts cover only the part that ran'
test ! -e complete

# A stage that ignores it is killed.
start "trap '' TERM; $nested" cat
kill -TERM "$job"
expect_end 143
expect_report 'killed by SIGKILL'

# One that comes while the later stages are still being started is no different.
start "kill -TERM \$PPID; $nested" $(yes cat | head -n 100)
expect_end 143
expect_report 'INTERRUPTED by SIGTERM'
expect_report '^100 > 101 '

# A program that ignores it is killed too, though its shell has died.
stubborn='sh -c "trap \"\" INT TERM; echo \$\$ > ready; exec sleep 60"; true'
start "$stubborn" cat
kill -TERM "$job"
expect_end 143

# If we're killed, the relays stop too, so what the stages' shells had started runs into SIGPIPE.
start 'sh -c "echo \$\$ > ready; exec yes"; true' 'cat > /dev/null; true'
kill -KILL "$job"
expect_end 137

# A batch system signals every process of a job. The relays still pass on the stages' last words.
start 'trap "echo last; exit 1" TERM; echo $$ > ready; while :; do sleep 0.1; done' "trap '' TERM; cat"
kill -TERM "$job" $(cat "/proc/$job/task/$job/children")
expect_end 143
expect_report 'INTERRUPTED by SIGTERM'
expect_output last
