#!/bin/bash
# One plain run of each kind, with its exact output and the words that its report must have.
set -eu
. "$(dirname "$0")/lib/helpers.sh"

# These take text that's matched exactly, and may have several lines.
expect_bytes() { printf %s "$1" | cmp - out || complain 'wrong output'; }
expect_words() { [[ $(cat report)$'\n' = *"$1"* ]] || complain "expected '$1' in the report"; }

reads=$'@r1 \xc3\xa9\nACGT\n\n+\tno newline'
printf %s "$reads" | profile 0 'gzip -1n' 'gzip -dc' cat
expect_bytes "$reads"
expect_words 'holdup ran 3 stages in '

profile 5 'echo a; exit 4' 'cat; exit 5' cat
expect_bytes $'a\n'
expect_words $'Stage 1 (echo) FAILED with exit code 4.\nStage 2 (cat) FAILED with exit code 5.\n'

profile 137 'echo part; kill -KILL $$' cat
expect_bytes $'part\n'
expect_words 'Stage 1 (echo) FAILED, killed by SIGKILL.'

profile 0 'yes ACGT' 'head -n 2'
expect_bytes $'ACGT\nACGT\n'
expect_words 'Stage 1 (yes) was cut off when its reader quit.'

profile 0 'for i in 3 1 2; do echo $i; sleep 0.4; done' sort 'cat; sleep 1'
expect_bytes $'1\n2\n3\n'
expect_words $'stage 2 (sort) is reading, and writes nothing\n  Bottleneck: stage 1 (for) '

profile 0 --shell bash 'cat <(echo {1..3})' "tr ' ' ,"
expect_bytes $'1,2,3\n'
expect_words 'holdup ran 2 stages in '

profile 125 --shell ./no-such-shell 'echo ran'
expect_bytes ''
expect_words "can't start"

mkdir logs
echo old > logs/old.txt
profile 125 --report logs/run.txt 'rm -r logs; echo done' cat
expect_bytes $'done\n'
expect_words 'holdup ran 2 stages in '
