#!/bin/bash
# With --report, the report goes to a file, which holds nothing else.
set -eu
. "$(dirname "$0")/lib/helpers.sh"

expect_text() { [ "$(cat "$1")" = "$2" ] || complain "expected '$2' in $1, not '$(cat "$1")'"; }

# Expects the file $1 to begin and end as the report on two stages does.
expect_saved() {
  head -n 1 "$1" | grep -q '^holdup ran 2 stages in ' || complain "$1 doesn't begin as a report"
  tail -n 1 "$1" | grep -q '^1 > 2 .*s$' || complain "$1 doesn't end as a report"
  expect_text <(tail -c 1 "$1" | wc -l) 1
}

expect_refusal() {
  profile 2 "$@" 'touch started; echo ran'
  expect_text out ''
  [ ! -e started ] || complain "$*: a stage was started"
}

"$PROGRAM" --help | grep -q -- '--report FILE'

profile 0 --report run.txt 'sleep 1; echo done' cat
expect_text out done
expect_text report ''
expect_saved run.txt
expect_text <(grep -c -e '^Bottleneck: stage 1 (sleep)' -e '^If faster' -e '^1 > 2 ' run.txt) 3

# It replaces a longer file, and is saved after a failure too.
yes 'stale line from an earlier run' | head -n 200 > old.txt
profile 3 --report old.txt --faster 1=2 'echo warning >&2; sleep 1; echo part; exit 3' cat
expect_text out part
expect_text report warning
expect_saved old.txt
expect_text <(grep -e stale -e '^warning' -e '^With' -e '^The forecasts' old.txt) \
  'With 1=2: about 50% saved, and then stage 1 (echo) is the bottleneck.
The forecasts cover only the part that ran.'

mkdir logs
for name in missing/run.txt logs '' new/ run.txt/below "$(printf 'n%.0s' $(seq 256))"; do
  expect_refusal --report "$name"
  expect_report --report
done

echo kept > keep.txt
expect_refusal --report keep.txt --faster 3=2
expect_report --faster
expect_text keep.txt kept

# A run that gives no report leaves the file alone too.
profile 125 --report keep.txt --shell ./no-such-shell true
expect_report "can't start"
expect_text keep.txt kept

# The stages find the file and its folder as they would in a plain pipeline.
profile 0 --report keep.txt 'cat keep.txt' cat
expect_text out kept
profile 0 --report logs/run.txt 'ls -A logs' cat
expect_text out ''
expect_text <(ls -A logs) run.txt

# What a stage writes there is replaced, even if it keeps the file open and writes after we end.
profile 0 --report run.txt 'exec 3>> run.txt; seq 9000 >&3
  (timeout 20 sh -c "until [ -e go ]; do sleep 0.05; done"; echo late >&3; touch gone) >&- &' cat
touch go
timeout 20 sh -c 'until [ -e gone ]; do sleep 0.05; done'
expect_saved run.txt

# A stage may make the folder anew. If it only removes it, the report is printed.
profile 0 --report logs/run.txt 'rm -r logs; mkdir logs; cd logs' cat
expect_saved logs/run.txt
profile 125 --report logs/run.txt 'rm -r logs; echo done' cat
expect_text out done
expect_report '^holdup: --report '
tail -n +2 report > printed
expect_saved printed

# A link is followed, and the file keeps its permissions.
echo stale > private.txt
chmod 600 private.txt
ln -s private.txt link
profile 0 --report link true cat
expect_saved private.txt
expect_text <(stat -c %a private.txt) 600

profile 143 --report "$PWD/stopped.txt" 'kill -TERM $PPID; exec sleep 60' cat
expect_saved stopped.txt
grep -q 'INTERRUPTED by SIGTERM' stopped.txt

# The report would replace what goes to our own streams, or be mixed with it, under any name.
ln out also-out
for name in out ./also-out /dev/stdout report /dev/stderr; do
  expect_refusal --report "$name"
  expect_report '--report: .* goes there'
done

"$PROGRAM" --report /dev/stdout 'echo ran' 2> report | cat > out
test "${PIPESTATUS[0]}" = 2
expect_text out ''

# Nor may it replace our own input, or keep that from ending.
seq 1000 | gzip > r.gz
profile 2 --report r.gz 'gzip -dc' 'wc -l' < r.gz
expect_report --report
expect_text <(gzip -dc r.gz | wc -l) 1000

printf 'a\nb\n' | profile 2 --report /dev/stdin cat 'wc -l'
expect_report --report
expect_text out ''

"$PROGRAM" --report /dev/null 'echo ran' < /dev/null > /dev/null 2> report
expect_text report ''

# Streams that have no name don't get in the way.
python3 - "$PROGRAM" <<'END'
import socket, subprocess, sys, tempfile
for stream in socket.socketpair()[0], tempfile.TemporaryFile(dir="."):
    command = [sys.argv[1], "--report", "run.txt", "true", "cat"]
    subprocess.run(command, stdin=stream, stdout=stream, stderr=stream, check=True, timeout=60)
END

# A pipe's reader gets the report, and no end of its input before that.
mkfifo pipe
timeout 60 cat pipe > piped.txt &
profile 0 --report pipe 'sleep 0.3' cat
wait $!
expect_saved piped.txt

profile 0 --report >(cat > substituted.txt) true cat
wait $!
expect_saved substituted.txt

# If that reader has gone, the report is printed.
timeout 60 sh -c 'true < pipe; touch left' &
profile 125 --report pipe 'until [ -e left ]; do sleep 0.05; done' cat
expect_report '^holdup: --report '
expect_report '^1 > 2 '
