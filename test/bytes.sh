#!/bin/bash
# The output is byte for byte the plain pipeline's.
set -eu

# Runs the stages both ways, on the file `in`.
expect_same() {
  plain=$(printf ' | { %s; }' "$@")
  sh -c "${plain# | }" < in > expected
  timeout 60 "$PROGRAM" "$@" < in > out 2> report
  cmp expected out || { echo "differs: $*"; exit 1; }
}

for size in 0 1 65535 65536 65537 5000000; do
  head -c "$size" /dev/urandom > in
  expect_same cat
  expect_same cat 'gzip -1n' 'gzip -d' 'tr a-z A-Z' cat
done

expect_same 'dd bs=777 status=none' 'sleep 0.2; dd bs=4097 status=none' cat
expect_same 'od -An -tx4' 'sort' 'uniq -c' 'gzip -1n'
expect_same 'cat' 'head -c 100000' 'cat'
expect_same "$(printf 'echo \377\376')" cat

# What a stage leaves running in the background may go on writing.
expect_same '(sleep 0.3; echo late) & echo early' cat

# Input that no stage asks for is left for the next command.
test "$(echo mine | { "$PROGRAM" true cat 2> report; cat; })" = mine

# Stages get our other descriptors, and the shell that was asked for.
test "$(echo three | "$PROGRAM" 'cat <&3' cat 3<&0 < /dev/null 2> report)" = three
test "$("$PROGRAM" --shell bash 'cat <(echo {1..3})' cat 2> report)" = '1 2 3'

# A volume that doesn't fit in 32 bits.
test "$("$PROGRAM" 'head -c 5000000000 /dev/zero' 'wc -c' 2> report)" = 5000000000

# A very long pipeline.
expect_same $(yes cat | head -n 200)
