#!/bin/bash
# Blame between a stage that writes in batches and its reader.
set -eu
. "$(dirname "$0")/lib/helpers.sh"
. "$(dirname "$0")/lib/timing.sh"

cat > make.sh <<'END'
# Computes for $1 seconds on each of $2 batches of 4 MB, and writes the last batch meanwhile.
for i in $(seq "$2"); do
  bash compute.sh "$1"
  wait
  head -c 4000000 /dev/zero &
done
wait
END

cat > middle.sh <<'END'
# Reads a batch of 4 MB, and computes on it for $1 seconds while it writes the last batch.
while n=$(head -c 4000000 | wc -c); [ "$n" -gt 0 ]; do
  bash compute.sh "$1"
  wait
  head -c "$n" /dev/zero &
done
wait
END

cat > align.sh <<'END'
# Computes for $1 seconds on each batch of 4 MB, while it reads the next and writes the last.
while n=$(head -c 4000000 | wc -c); [ "$n" -gt 0 ]; do
  [ -z "$worker" ] || wait "$worker"
  bash compute.sh "$1" &
  worker=$!
  [ -z "$writer" ] || wait "$writer"
  [ -z "$last" ] || { head -c "$last" /dev/zero & writer=$!; }
  last=$n
done
wait
head -c "$last" /dev/zero
END

cat > turns.sh <<'END'
# Computes for $1 seconds on each of $2 batches of 4 MB, and writes nothing meanwhile.
for i in $(seq "$2"); do
  bash compute.sh "$1"
  head -c 4000000 /dev/zero
done
END

mostly='(8.|9.|100)%'

# A slow stage is the bottleneck wherever it stands, though its output is often blocked.
while trying; do
  profile 0 'sh make.sh 0.6 10' 'sh send.sh 0.036'
  expect_output 40000000
  expect_verdict "^Bottleneck: stage 1 .* $mostly of" \
    '^1 sh  .*#{20}' \
    '^1 sh make.* (8.|9.|100)% +0% +1?.% ' \
    '^1 > 2 .* [3-9]\...s$'
done

while trying; do
  profile 0 'head -c 40000000 /dev/zero' 'sh middle.sh 0.6' cat 'sh send.sh 0.036'
  expect_output 40000000
  expect_verdict "^Bottleneck: stage 2 .* $mostly of"
done

while trying; do
  profile 0 'sh feed.sh 80 0.0385' 'sh align.sh 0.7' 'sh send.sh 0.036'
  expect_output 32000000
  expect_verdict "^Bottleneck: stage 2 .* $mostly of"
done

while trying; do
  "$PROGRAM" 'sh make.sh 0.6 10' 2> report | sh send.sh 0.036 > out
  expect_output 40000000
  expect_verdict "^Bottleneck: stage 1 .* $mostly of"
done

# So is one that's further back.
while trying; do
  profile 0 'sh feed.sh 120 0.0385' 'sh align.sh 0.1' 'sh send.sh 0.022'
  expect_output 48000000
  expect_verdict "^Bottleneck: stage 1 .* $mostly of"
done

# One that's about as slow as its reader is a close call.
while trying; do
  profile 0 'sh feed.sh 100 0.0385' 'sh align.sh 0.55' 'sh send.sh 0.055'
  expect_output 40000000
  expect_verdict '^Close call: '
done

# A reader that really is slower is the bottleneck.
while trying; do
  profile 0 'sh make.sh 0.25 8' 'sh send.sh 0.063'
  expect_output 32000000
  expect_verdict "^Bottleneck: stage 2 .* $mostly of"
done

# A stage that stops computing in order to write shares the blame.
while trying; do
  profile 0 'sh turns.sh 0.4 7' 'sh send.sh 0.043'
  expect_output 28000000
  expect_verdict '^Close call: ' '^  But stage . \(sh\) held things up'
done

# One that only burns a processor while it's backed up is innocent.
while trying; do
  profile 0 '(while :; do :; done) & head -c 32000000 /dev/zero; kill $!' 'sh send.sh 0.043'
  expect_output 32000000
  expect_verdict "^Bottleneck: stage 2 .* $mostly of"
done
