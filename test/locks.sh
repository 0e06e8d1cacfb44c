#!/bin/bash
# Whoever keeps a pipe locked while it waits gets the blame, and not whoever it locks out.
set -eu
. "$(dirname "$0")/lib/helpers.sh"
need_pipe_ids
need_queue_times

fetch="$python remote.py fetch"
send="$python remote.py send"
head -c 8000000 /dev/urandom > in

# Expects the blame to go to $1, with $2 as our feeder, $3 as our reader, and the rest as stages.
expect_blame() {
  echo "$2 | holdup ${*:4} | $3"
  $2 < in | timeout 60 "$PROGRAM" "${@:4}" 2> report | $3 > out
  cmp in out
  expect_report "^Bottleneck: $1"
}

expect_blame 'stage 2 ' cat cat cat "$send"
expect_blame 'stage 1 ' cat cat "$fetch" cat
expect_blame 'stage 4 ' cat cat cat cat cat "$send"
expect_blame 'stage 1 ' cat cat "$fetch" cat cat cat

for stages in cat 'cat cat cat'; do
  expect_blame "the pipeline's input" "$fetch" cat $stages
  expect_blame "the reader of the pipeline's output" cat "$send" $stages
done
