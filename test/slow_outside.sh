#!/bin/bash
# No stage is blamed for what's slow outside the pipeline.
set -eu
. "$(dirname "$0")/lib/helpers.sh"
need_pipe_ids

slow_writer() { for _ in $(seq 20); do sleep 0.1; head -c 1000 /dev/urandom; done; }
slow_reader() { sleep 2; cat > /dev/null; }

# This one polls its streams, as xz does, where cat blocks on them.
poller="$python copier.py polls 4096 0"

for copier in cat "$poller"; do
  slow_writer | profile 0 "$copier" cat
  expect_report "^Bottleneck: the pipeline's input"
  expect_report 'Starved by it: stage 1 .*, stage 2 '

  "$PROGRAM" 'head -c 1000000 /dev/zero' "$copier" 2> report | slow_reader
  expect_report "^Bottleneck: the reader of the pipeline's output"
  expect_report 'Backed up behind it: stage 1 .*, stage 2 '
done

# A stage that polls for a server's answer, as node and ssh do, isn't waiting for our reader.
asker="$python -c 'import os, select; os.set_blocking(1, False); select.select(os.pipe()[:1], [], [], 1)'"
"$PROGRAM" 'head -c 1000000 /dev/zero' "$asker" 2> report | cat
expect_report '^Bottleneck: stage 2 '

# One that polls an input which we can't look into isn't taken to be at work meanwhile.
mkfifo named
{ seq 3; sleep 2; } > named &
profile 0 "$poller" 'while read line; do sleep 0.8; done' < named
expect_report '^Bottleneck: stage 2 '

# A lone stage that polls has a pipe on both sides.
slow_writer | "$PROGRAM" "$poller" 2> report | cat > out
expect_report "^Bottleneck: the pipeline's input"

# A stage that stops in order to read or write a batch only waits for a sixth of the time.
cat > turns.py <<'END'
import sys, time
mode, size, pause = sys.argv[1], int(sys.argv[2]), float(sys.argv[3])
for _ in range(20_000_000 // size):
    if mode == "read":
        sys.stdin.buffer.read(size)
    time.sleep(pause)
    if mode == "write":
        sys.stdout.buffer.write(bytes(size))
        sys.stdout.buffer.flush()
END

"$PROGRAM" "$python turns.py write 1000000 0.25" 2> report | $python turns.py read 100000 0.005
expect_report '^Bottleneck: stage 1 '

$python turns.py write 100000 0.005 | profile 0 "$python turns.py read 1000000 0.25"
expect_report '^Bottleneck: stage 1 '

# A sample of many processes pauses the relay for long enough to let the last stage run dry.
crowd='for i in $(seq 100); do sleep 20 > /dev/null & all="$all $!"; done; trap "kill $all" EXIT'
"$PROGRAM" "$crowd; head -c 100000000 /dev/zero" cat 2> report |
  $python -c 'import os, time
while os.read(0, 65536): time.sleep(0.001)'
expect_report "^Bottleneck: the reader of the pipeline's output"

# The last stage may have all its input by the time that it has to wait for our reader.
"$PROGRAM" 'seq 300000; sleep 1' sort 2> report | (sleep 3; wc -l) > out
[ "${PIPESTATUS[0]}" = 0 ] && [ "$(cat out)" = 300000 ] || complain 'wrong exit code or output'
last_phase=$(grep -A 1 '^Phase .*:' report | tail -n 2)
[[ $last_phase = *'stage 2 (sort) has all its input, and is writing'*'Bottleneck: the reader '* ]] ||
  complain 'wrong last phase'
expect_report '^1 > 2 '

# A first stage that waits on a pipe of its own is to blame, though our input is quiet too.
sleep 1.2 | profile 0 'sleep 1 | cat' cat
expect_report '^Bottleneck: stage 1 '

# Nor is any blamed for our own limits. We copy at every joint, and each stage only does so once.
profile 0 'head -c 1000000000 /dev/zero' cat cat cat cat cat cat cat
expect_report "profiler's own copying"

# A feeder that splices from a quiet socket keeps its pipe locked, and that mustn't stop the relay.
cat > splicer <<'END'
import os, socket, time
quiet, _ = socket.socketpair()
while not os.path.exists("started"):
    time.sleep(0.05)
os.splice(quiet.fileno(), 1, 1)
END
timeout 5 $python splicer | profile 0 'touch started; sleep 1; echo early' cat
expect_report '^holdup ran 2 stages in [12]\.'
reject_report suspended
