#!/bin/bash
# The report shows how the bottleneck moved during the run.
set -eu
. "$(dirname "$0")/lib/helpers.sh"

# Checks the verdict on the phase whose title matches $1.
expect_phase() {
  grep -A 1 -E "^Phase .*$1" report | grep -qE "^  Bottleneck: stage $2 " ||
    complain "expected a phase '$1' that's held up by stage $2"
}

# A real sort, which waits for a slow writer and then for a slow reader.
profile 0 'for i in $(seq 15); do seq 20000; sleep 0.1; done' sort \
  'for i in $(seq 15); do head -c 100000; sleep 0.1; done; cat'
expect_phase '\(sort\) is reading' 1
expect_phase '\(sort\) .* is writing' 3

# A stage that thinks between reading and writing is blamed for just that time.
profile 0 'echo a; sleep 1; echo b' 'cat > all; sleep 1; cat all' 'cat; sleep 1'
expect_phase 'stage 2 .* is reading' 1
expect_phase "stage 2 .* isn't writing yet" 2
expect_phase 'stage 3 .* is finishing' 3

# The bottleneck can move while data is still flowing.
profile 0 'for i in $(seq 15); do echo; sleep 0.1; done; head -c 3000000 /dev/zero' \
  'head -c 100000; for i in $(seq 15); do head -c 100000; sleep 0.1; done; cat'
expect_phase '0\.00s to' 1
expect_phase 'to [3-9]\..*' 2

# A pause is credited to the stage that pauses, whatever follows it.
pause='x=$(cat); sleep 1; echo "$x"'
profile 0 'seq 3; sleep 1' "$pause" 'tr 123 abc' cat
printf 'a\nb\nc\n' | cmp - out
expect_phase "stage 2 \(cat\) has all its input, and isn't writing yet" 2

profile 0 'seq 3; sleep 1' "$pause" "$pause" cat
seq 3 | cmp - out
expect_phase "stage 2 \(cat\) has all its input, and isn't writing yet" 2
expect_phase "stage 3 \(cat\) has all its input, and isn't writing yet" 3
