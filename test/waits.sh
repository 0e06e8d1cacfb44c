#!/bin/bash
# Whichever way a stage waits, the blame goes to whoever is slow: our input, the stage or our reader.
set -eu
. "$(dirname "$0")/lib/helpers.sh"
need_pipe_ids

# Prints a command that copies in the way $1, and is slow if its name $2 is $slow.
copier() { echo "$python copier.py $1 $piece $([ "$2" = "$slow" ] && echo "$pause" || echo 0)"; }

# Runs the stages between two pipes, and expects the blame to go to what's slow.
expect_blame() {
  echo "$way, $place, with a slow $slow:"
  $(copier blocks input) < in | timeout 60 "$PROGRAM" "$@" 2> report | $(copier blocks output) > out
  cmp in out
  case $slow in
    input) expect_report "^Bottleneck: the pipeline's input" ;;
    stage) expect_report '^Bottleneck: stage . \(python' ;;
    output) expect_report "^Bottleneck: the reader of the pipeline's output" ;;
  esac
}

piece=4096 pause=0.015
head -c 400000 /dev/urandom > in
for way in blocks polls splices; do
  for slow in input stage output; do
    stage=$(copier "$way" stage)
    place=alone expect_blame "$stage"
    place=first expect_blame "$stage" cat
    place=last expect_blame cat "$stage"
  done
done

# Nor does it matter if data flows so fast that the pipes fill or drain while we take a sample.
# Sampling this crowd takes a few milliseconds.
crowd='for i in $(seq 100); do sleep 60 > /dev/null & all="$all $!"; done; trap "kill $all" EXIT; cat'
way=blocks piece=65536 pause=0.001
head -c 100000000 /dev/zero > in
for slow in input stage output; do
  stage=$(copier "$way" stage)
  place='before a crowd' expect_blame "$stage" "$crowd"
  place='after a crowd' expect_blame "$crowd" "$stage"
done
