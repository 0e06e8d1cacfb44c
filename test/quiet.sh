#!/bin/bash
# A server that stays quiet until we have acted doesn't keep us from acting, whichever pipe is
# locked for it meanwhile.
set -euo pipefail
. "$(dirname "$0")/lib/helpers.sh"

# Their server makes a file named ready once the pipe is locked, and then waits for one named go.
fetch="$python remote.py held fetch"
send="$python remote.py held send"

await() { echo "timeout 20 sh -c 'until [ -e $1 ]; do sleep 0.05; done'"; }
when_ready() { eval "$(await ready)"; }

# Lets the server go on, and expects the file `whole` to get these words.
expect_whole() {
  touch go
  eval "$(await whole)"
  [ ! -e gave-up ] || complain 'it waited for the server'
  [ "$(echo $(cat whole))" = "$1" ] || complain "expected '$1', not '$(cat whole)'"
  reject_report suspended
  rm go whole ready
}

keep='cat > part; mv part whole'

echo 'The stages start while our input is locked.'
$fetch | { when_ready; profile 0 "touch go; cat" "$keep"; }
expect_whole 'early late'

echo 'The joints flow while our output is locked.'
stages=("$(await ready); head -c 500000000 /dev/zero" 'cat > /dev/null; touch go' "$fetch")
timeout 60 "$PROGRAM" "${stages[@]}" 2> report | eval "$keep"
expect_whole 'early late'

echo 'We end while the background keeps a joint locked.'
profile 0 "$fetch & $(await ready)" "exec 3<&0; ($keep) <&3 &"
expect_report 'Background processes outlived'
expect_whole 'early late'

profile 0 'head -c 1000000 /dev/zero &' "exec 3<&0; $send <&3 & $(await ready)"
expect_report 'Background processes outlived'
expect_whole 1000000

echo 'We end while it keeps our input or output locked.'
head -c 1000000 /dev/zero | { profile 0 "exec 3<&0; $send <&3 & $(await ready)"; touch go; }
expect_whole 1000000

{ timeout 60 "$PROGRAM" "$fetch & $(await ready)" 2> report; touch go; } | eval "$keep"
expect_whole 'early late'

echo 'A signal stops a stage that keeps a joint or our output locked.'
for rest in cat ''; do
  { "$PROGRAM" "$fetch" $rest 2> report & when_ready; kill -TERM $!; wait $! || :; } | cat > out
  [ ! -e gave-up ] || complain 'it waited for the server'
  expect_report 'Stage 1 .* killed by SIGTERM'
  rm ready
done

echo "A reader that quits is reported, though its writer's pipe is locked."
profile 0 "$python remote.py download" 'sleep 1'
expect_report 'Stage 2 \(sleep\) quit before its input ended'
