#!/bin/bash
# Blame lands on the real cause, in pipelines of real programs.
set -eu
. "$(dirname "$0")/lib/helpers.sh"

# Processor time is counted for a stage's descendants too.
profile 0 'perl -e "1 while (times)[0] + (times)[1] < 1"; true' cat
expect_report '^1 perl .* (0\.9|1\.[01]).s$'
expect_report '^2 cat .* 0\.0.s$'

# Passes on 64 kB at a time, with a pause after each.
cat > throttle <<'END'
#!/bin/sh
exec python3 -Sc "
import sys, time
while data := sys.stdin.buffer.read(65536):
    time.sleep($1)
    sys.stdout.buffer.write(data)
"
END
chmod +x throttle

# The slow stage is found wherever it is, and those that wait for it are innocent.
source='head -c 4000000 /dev/zero'
profile 0 "$source" cat './throttle 0.03' cat cat
expect_report '^Bottleneck: stage 3 '
expect_report 'It was mostly asleep'
expect_report 'Backed up behind it: stage 1 \(head\), stage 2 \(cat\)\.'
expect_report 'Starved by it: stage 4 \(cat\), stage 5 \(cat\)\.'

profile 0 "$source" './throttle 0.01' cat './throttle 0.04'
expect_report '^Bottleneck: stage 4 '

profile 0 "$source | ./throttle 0.04" cat './throttle 0.01'
expect_report '^Bottleneck: stage 1 '

profile 0 'sleep 1' 'cat; sleep 1'
expect_report '^Close call'

# Twins are a close call, whichever of them happens to be behind.
profile 0 "$source" './throttle 0.04' './throttle 0.04'
expect_report '^Close call'

# A stage that burns a processor while it's backed up is still innocent.
profile 0 "(while :; do :; done) & $source; kill \$!" './throttle 0.03'
expect_report '^Bottleneck: stage 2 '

# Too little data flows to fill a pipe. The reader is the cause only if it falls behind.
lines() { echo "for i in \$(seq $1); do echo \$i; sleep $2; done"; }
per_line() { echo "while read line; do sleep $1; echo \$line; done"; }
profile 0 "$(lines 15 0.1)" "$(per_line 0.2)" cat
expect_report '^Bottleneck: stage 2 .* (8.|9.|100)% of'

profile 0 "$(lines 15 0.1)" 'perl -ne "select undef, undef, undef, 0.2; print"'
expect_report '^Bottleneck: stage 2 .* (8.|9.|100)% of'

profile 0 "$(lines 6 0.5)" "$(per_line 0.25)" cat
expect_report '^Bottleneck: stage 1 .* (8.|9.|100)% of'

# That's so too if a filter passes the lines on in batches.
long_lines() { echo "for i in \$(seq 200); do sleep $1; printf '%099d\n' \$i; done"; }
profile 0 "$(long_lines 0.014)" 'grep 0' "$(per_line 0.02)"
test "$(wc -l < out)" = 200
expect_report '^Bottleneck: stage 3 '

profile 0 "$(long_lines 0.02)" 'grep 0' "$(per_line 0.004)"
test "$(wc -l < out)" = 200
expect_report '^Bottleneck: stage 1 '
