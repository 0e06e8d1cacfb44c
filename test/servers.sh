#!/bin/bash
# A stage that talks to a server is judged like any other, even if it splices.
set -eu
. "$(dirname "$0")/lib/helpers.sh"
need_pipe_ids

# A first stage that uploads isn't waiting for an input that's always ready.
head -c 8000000 /dev/urandom > in
for rest in cat ''; do
  cat in | profile 0 "$python remote.py send" $rest
  cmp in out
  expect_bottleneck 'stage 1'
done

yes ACGTACGTA | head -n 100 | profile 0 "$python remote.py upload 0 0.025 10" cat
expect_output 1000
expect_bottleneck 'stage 1'

# A quiet server is no suspension.
expect_three_seconds() {
  expect_report '^holdup ran 2 stages in [3-9]\.'
  reject_report suspended
  expect_bottleneck "$1"
}

profile 0 "$python remote.py download" cat
expect_output $'a\nb'
expect_three_seconds 'stage 1'

profile 0 'head -c 1000000 /dev/zero' "$python remote.py upload 3 0 65536"
expect_output 1000000
expect_three_seconds 'stage 2'

# A real one is left out, even if it comes while a server is quiet.
"$PROGRAM" "$python remote.py download" cat > out 2> report &
sleep 0.5; kill -STOP $!; sleep 4; kill -CONT $!; wait $!
expect_report '^That leaves out [45]\..* suspended'

# It ends as it does in a shell, though a stage's server waits for another stage.
profile 0 'echo a; sleep 2; echo b' "$python remote.py fetch 0" cat
expect_output $'a\nb'
expect_bottleneck 'stage 1'

profile 0 'head -c 8000000 /dev/zero' "$python remote.py send" 'wc -c'
expect_output 8000000
expect_bottleneck 'stage 2'

slow_reader='t=0; while n=$(head -c 400000 | wc -c); [ $n -gt 0 ]; do sleep 0.06; t=$((t + n)); done; echo $t'
profile 0 'head -c 20000000 /dev/zero' "$python remote.py send 0" "$slow_reader"
expect_output 20000000
expect_bottleneck 'stage 3'

profile 3 'echo a; sleep 1; exit 3' "$python remote.py fetch 0" cat
expect_output a
expect_report 'FAILED with exit code 3'

# A wait with a timeout is a poll, as it is in curl. A faster feeder would save almost nothing.
lines='for i in $(seq 30); do sleep 0.1; echo $i; done'
profile 0 --faster 1=1000 "$lines" "$python ask.py 0.14 blocks poll"
expect_output 30
expect_bottleneck 'stage 2'
expect_report '^With 1=1000: about 1?0% saved'

profile 0 "$lines" "$python ask.py 0.01 blocks poll"
expect_output 30
expect_bottleneck 'stage 1'

# xz polls too, but for its input.
profile 0 "${lines/echo \$i/seq 4000}" 'xz -0' 'xz -dc' 'wc -l'
expect_output 120000
expect_bottleneck 'stage 1'
