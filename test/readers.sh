#!/bin/bash
# Blame between a stage that writes in batches and its reader.
set -eu
. "$(dirname "$0")/helpers"

cat > make.sh <<'END'
# Computes for $1 seconds on each of $2 batches of 4 MB, and writes the last batch meanwhile.
for i in $(seq "$2"); do
  timeout "$1" sh -c 'while :; do :; done'
  wait
  head -c 4000000 /dev/zero &
done
wait
END

cat > middle.sh <<'END'
# Reads a batch of 4 MB, and computes on it for $1 seconds while it writes the last batch.
while n=$(head -c 4000000 | wc -c); [ "$n" -gt 0 ]; do
  timeout "$1" sh -c 'while :; do :; done'
  wait
  head -c "$n" /dev/zero &
done
wait
END

cat > align.sh <<'END'
# Computes for $1 seconds on each batch of 4 MB, while it reads the next and writes the last.
while n=$(head -c 4000000 | wc -c); [ "$n" -gt 0 ]; do
  [ -z "$worker" ] || wait "$worker"
  timeout "$1" sh -c 'while :; do :; done' &
  worker=$!
  [ -z "$writer" ] || wait "$writer"
  [ -z "$last" ] || { head -c "$last" /dev/zero & writer=$!; }
  last=$n
done
wait
head -c "$last" /dev/zero
END

cat > turns.sh <<'END'
# Computes for $1 seconds on each of $2 batches of 4 MB, and writes nothing meanwhile.
for i in $(seq "$2"); do
  timeout "$1" sh -c 'while :; do :; done'
  head -c 4000000 /dev/zero
done
END

cat > feed.sh <<'END'
# Writes 400 kB $1 times, at about 10 MB a second.
for i in $(seq "$1"); do sleep 0.036; head -c 400000 /dev/zero; done
END

cat > send.sh <<'END'
# Takes $1 seconds over each 400 kB, and prints the total.
t=0
while n=$(head -c 400000 | wc -c); [ "$n" -gt 0 ]; do sleep "$1"; t=$((t + n)); done
echo "$t"
END

expect_output() { [ "$(cat out)" = "$1" ] || complain "wrong output"; }
expect_bottleneck() { expect_report "^Bottleneck: $1 .*(8.|9.|100)% of"; }

# A slow stage is the bottleneck wherever it stands, though its output is often blocked.
profile 0 'sh make.sh 0.6 10' 'sh send.sh 0.033'
expect_output 40000000
expect_bottleneck 'stage 1'
expect_report '^1 sh  .*#{20}'
expect_report '^1 sh make.* (8.|9.|100)% +0% +1?.% '
expect_report '^1 > 2 .* [3-9]\...s$'

profile 0 'head -c 40000000 /dev/zero' 'sh middle.sh 0.6' cat 'sh send.sh 0.033'
expect_output 40000000
expect_bottleneck 'stage 2'

profile 0 'sh feed.sh 80' 'sh align.sh 0.7' 'sh send.sh 0.033'
expect_output 32000000
expect_bottleneck 'stage 2'

"$PROGRAM" 'sh make.sh 0.6 10' 2> report | sh send.sh 0.033 > out
expect_output 40000000
expect_bottleneck 'stage 1'

# So is one that's further back.
profile 0 'sh feed.sh 120' 'sh align.sh 0.1' 'sh send.sh 0.019'
expect_output 48000000
expect_bottleneck 'stage 1'

# One that's about as slow as its reader is a close call.
profile 0 'sh feed.sh 100' 'sh align.sh 0.55' 'sh send.sh 0.05'
expect_output 40000000
expect_report '^Close call: '

# A reader that really is slower is the bottleneck.
profile 0 'sh make.sh 0.25 8' 'sh send.sh 0.06'
expect_output 32000000
expect_bottleneck 'stage 2'

# A stage that stops computing in order to write shares the blame.
profile 0 'sh turns.sh 0.4 7' 'sh send.sh 0.04'
expect_output 28000000
expect_report '^Close call: '
expect_report '^  But stage . \(sh\) held things up'

# One that only burns a processor while it's backed up is innocent.
profile 0 '(while :; do :; done) & head -c 32000000 /dev/zero; kill $!' 'sh send.sh 0.04'
expect_output 32000000
expect_bottleneck 'stage 2'
