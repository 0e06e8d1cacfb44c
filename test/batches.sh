#!/bin/bash
# Blame between a feeder and a stage that works in batches.
set -eu
. "$(dirname "$0")/lib/helpers.sh"
. "$(dirname "$0")/lib/timing.sh"

cat > batch.sh <<'END'
# Computes for $1 seconds on each batch of $2 bytes, and reads the next batch meanwhile.
while n=$(head -c "$2" | wc -c); [ "$n" -gt 0 ]; do
  wait
  bash compute.sh "$1" &
  echo "$n"
done
wait
END

cat > turns.sh <<'END'
# Computes for $1 seconds on each batch of 4 MB, and reads nothing meanwhile.
while n=$(head -c 4000000 | wc -c); [ "$n" -gt 0 ]; do
  bash compute.sh "$1"
  echo "$n"
done
END

# Expects the output to be the line $2, $1 times over.
expect_lines() { expect_output "$(yes "$2" | head -n "$1")"; }

# A slow stage is the bottleneck wherever it stands, though it's often ready for more input.
slow='sh batch.sh 0.7 4000000'
while trying; do
  profile 0 'sh feed.sh 80 0.0425' "$slow"
  expect_lines 8 4000000
  expect_verdict '^Bottleneck: stage 2 .* (8.|9.|100)% of' \
    '^2 sh  .*#{20}' \
    '^2 sh batch.* (8.|9.|100)% +1?.% +0% '
done

while trying; do
  profile 0 'sh feed.sh 80 0.0425' cat "$slow" cat
  expect_lines 8 4000000
  expect_verdict '^Bottleneck: stage 3 .* (8.|9.|100)% of'
done

while trying; do
  sh feed.sh 80 0.0425 | profile 0 "$slow" cat
  expect_verdict '^Bottleneck: stage 1 .* (8.|9.|100)% of'
done

# One that keeps up is innocent.
while trying; do
  profile 0 'sh feed.sh 80 0.0425' 'sh batch.sh 0.15 4000000'
  expect_lines 8 4000000
  expect_verdict '^Bottleneck: stage 1 '
done

# One that's about as slow as its feeder is a close call.
while trying; do
  profile 0 'sh feed.sh 120 0.0425' 'sh batch.sh 0.21 2000000'
  expect_lines 24 2000000
  expect_verdict '^Close call: '
done

while trying; do
  profile 0 'sh feed.sh 80 0.0425' 'sh batch.sh 0.43 4000000'
  expect_verdict '^Close call: '
done

# One that stops reading in order to work shares the blame.
while trying; do
  profile 0 'sh feed.sh 80 0.0425' 'sh turns.sh 0.4'
  expect_lines 8 4000000
  expect_verdict '^Close call: ' '^  But stage . \(sh\) held things up'
done

# One that only burns a processor while it waits is innocent.
while trying; do
  profile 0 'sh feed.sh 80 0.0425' '(while :; do :; done) & wc -c; kill $!'
  expect_lines 1 32000000
  expect_verdict '^Bottleneck: stage 1 '
done
