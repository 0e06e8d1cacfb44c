#!/bin/bash
# Blame between a feeder and a stage that works in batches.
set -eu
. "$(dirname "$0")/helpers"

cat > feed.sh <<'END'
# Writes 400 kB $1 times, at about 10 MB a second.
for i in $(seq "$1"); do sleep 0.04; head -c 400000 /dev/zero; done
END

cat > batch.sh <<'END'
# Computes for $1 seconds on each batch of $2 bytes, and reads the next batch meanwhile.
while n=$(head -c "$2" | wc -c); [ "$n" -gt 0 ]; do
  wait
  timeout "$1" sh -c 'while :; do :; done' &
  echo "$n"
done
wait
END

cat > turns.sh <<'END'
# Computes for $1 seconds on each batch of 4 MB, and reads nothing meanwhile.
while n=$(head -c 4000000 | wc -c); [ "$n" -gt 0 ]; do
  timeout "$1" sh -c 'while :; do :; done'
  echo "$n"
done
END

expect_output() { [ "$(cat out)" = "$(yes "$2" | head -n "$1")" ] || complain "wrong output"; }

# A slow stage is the bottleneck wherever it stands, though it's often ready for more input.
slow='sh batch.sh 0.7 4000000'
profile 0 'sh feed.sh 80' "$slow"
expect_output 8 4000000
expect_report '^Bottleneck: stage 2 .* (8.|9.|100)% of'
expect_report '^2 sh  .*#{20}'
expect_report '^2 sh batch.* (8.|9.|100)% +1?.% +0% '

profile 0 'sh feed.sh 80' cat "$slow" cat
expect_output 8 4000000
expect_report '^Bottleneck: stage 3 .* (8.|9.|100)% of'

sh feed.sh 80 | profile 0 "$slow" cat
expect_report '^Bottleneck: stage 1 .* (8.|9.|100)% of'

# One that keeps up is innocent.
profile 0 'sh feed.sh 80' 'sh batch.sh 0.15 4000000'
expect_output 8 4000000
expect_report '^Bottleneck: stage 1 '

# One that's about as slow as its feeder is a close call.
profile 0 'sh feed.sh 120' 'sh batch.sh 0.21 2000000'
expect_output 24 2000000
expect_report '^Close call: '

profile 0 'sh feed.sh 80' 'sh batch.sh 0.43 4000000'
expect_report '^Close call: '

# One that stops reading in order to work shares the blame.
profile 0 'sh feed.sh 80' 'sh turns.sh 0.4'
expect_output 8 4000000
expect_report '^Close call: '
expect_report '^  But stage . \(sh\) held things up'

# One that only burns a processor while it waits is innocent.
profile 0 'sh feed.sh 80' '(while :; do :; done) & wc -c; kill $!'
expect_output 1 32000000
expect_report '^Bottleneck: stage 1 '
