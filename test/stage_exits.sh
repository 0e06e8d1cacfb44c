#!/bin/bash
# A stage that fails or quits early is reported, and hangs nothing.
set -eu
. "$(dirname "$0")/lib/helpers.sh"

profile 0 yes cat 'head -n 1' cat
expect_output y
expect_report 'Stage 1 \(yes\) was cut off'
expect_report 'Stage 2 \(cat\) was cut off'
expect_report 'Stage 3 \(head\) quit before its input ended'
reject_report 'FAILED|Stage 4 .*(quit|cut)'

profile 3 yes 'head -n 2; exit 3' 'wc -l'
expect_output 2
expect_report 'Stage 2 \(head\) FAILED with exit code 3'

profile 137 'echo part; kill -KILL $$' cat
expect_output part
expect_report 'Stage 1 \(echo\) FAILED, killed by SIGKILL'

profile 127 yes no-such-program cat
expect_report 'Stage 2 \(no-such-program\) FAILED with exit code 127'

profile 5 'exit 4' 'cat; exit 5' cat
expect_report 'exit code 4'

profile 125 --shell ./no-such-shell true
expect_report "can't start"

# The first write after the reader has gone stops the writer, as in a plain pipeline.
profile 0 'echo a; sleep 1; echo b; exec sleep 100' 'head -n 1'
expect_report 'Stage 1 \(echo\) was cut off'

# That's so even if the reader only closed its input. This one waits for the writer to stop.
profile 0 'yes; touch stopped' 'exec <&-; until [ -e stopped ]; do sleep 0.05; done'

# A writer that a plain pipe would have blocked is stopped too, though it has no more to write.
profile 0 'seq 20000 > log; tail -n +1 -f log' cat 'sleep 1; head -n 1'
expect_output 1
expect_report 'Stage 2 \(cat\) was cut off'
expect_report 'Stage 3 \(sleep\) quit before its input ended'

# The script that ran such a writer carries on.
profile 0 'seq 20000; sleep 2; echo tidied up >&2' 'sleep 1; head -n 1'
expect_output 1
expect_report '^tidied up$'

# A stage that closes its output ends the next one's input, though it's still running.
profile 0 'exec >&-; until [ -e seen ]; do sleep 0.05; done' 'cat; touch seen'

# A stage that's stopped for a while hasn't ended.
profile 0 '(sleep 1; kill -CONT $$) & kill -STOP $$; echo woke' cat
expect_output woke

# Background processes at both ends of a joint don't keep us, and lose nothing when we end.
profile 0 '(for i in $(seq 100); do [ -e go ] || sleep 0.1; done; echo late) & echo early' \
  'exec 3<&0; (cat <&3 > part; mv part whole) &'
expect_report 'Background processes outlived'
test ! -e whole
touch go
timeout 20 sh -c 'until [ -e whole ]; do sleep 0.05; done'
test "$(echo $(cat whole))" = 'early late'

# That's so however full the joint is, even if its reader only goes on once we have ended.
for size in 0 65536 65537 131072 131073 196608 1000000; do
  echo "$size bytes"
  rm go whole
  head -c "$size" /dev/urandom > in
  await='timeout 20 sh -c "until [ -e go ]; do sleep 0.05; done"'
  profile 0 "(cat in; $await; cat in) & sleep 0.2" "exec 3<&0; ($await; cat <&3 > part; mv part whole) &"
  expect_report 'Background processes outlived'
  [ ! -e part ] && [ ! -e whole ] || complain 'it waited for the background'
  touch go
  timeout 20 sh -c 'until [ -e whole ]; do sleep 0.05; done'
  cat in in | cmp - whole
done

# When our own reader quits, we end as the plain pipeline does.
timeout 60 "$PROGRAM" yes cat 2> report | head -n 1 > out
test "${PIPESTATUS[0]}" = 141
