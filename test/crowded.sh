#!/bin/bash
# On a busy machine, no stage is blamed for the relay's wait for a processor, or the other way round.
set -eu
. "$(dirname "$0")/lib/helpers.sh"
need_queue_times

# Everything shares one processor with two busy loops.
python3 -c "import os; os.sched_setaffinity($$, [max(os.sched_getaffinity($$))])"
burn='for i in 1 2; do (while :; do :; done) & all="$all $!"; done; trap "kill $all" EXIT'

profile 0 "$burn; head -c 300000000 /dev/zero" cat cat cat cat cat cat 'wc -c'
expect_report "^(Bottleneck:|Close call:|  But) this profiler's own copying"

# Some schedulers let a relay that wakes go ahead of so few loops. Behind four it has to wait.
profile 0 "${burn/1 2/1 2 3 4}; head -c 300000000 /dev/zero" cat cat cat cat cat cat 'wc -c'
expect_report "profiler's own copying held things up for ([5-9].|100)%"

profile 0 "$burn; head -c 20000000 /dev/urandom" cat gzip 'wc -c'
expect_report '^Bottleneck: stage 3 '
