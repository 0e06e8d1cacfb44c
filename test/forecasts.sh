#!/bin/bash
# What the report says that faster stages would save.
set -eu
. "$(dirname "$0")/lib/helpers.sh"
. "$(dirname "$0")/lib/timing.sh"

pace="$python fixed_cost.py"
partial='^The forecasts cover only the part that ran\.$'

# A stage that's far slower than the rest saves all that its factor allows.
while trying; do
  profile 0 --faster 2=2 --faster 2=2.5 "$pace feed 200 0" "$pace pass 20" 'wc -c'
  expect_output 13107200
  expect_verdict '^With 2=2: about 50% saved, and then stage 2 \(python3\) is the bottleneck\.$' \
    '^With 2=2\.5: about 60% saved, and then stage 2 \(python3\) is the bottleneck\.$'
done

# The saving stops at the next slowest stage.
while trying; do
  profile 0 --faster 2=10 "$pace compute 250 8" "$pace pass 20" 'wc -c'
  expect_output 16384000
  expect_verdict '^With 2=10: about [567]0% saved, and then stage 1 \(python3\) is the bottleneck\.$'
done

# A stage that holds nothing up has nothing to save.
while trying; do
  profile 0 --faster 1=8 "$pace feed 200 5" "$pace pass 20" 'wc -c'
  expect_output 13107200
  expect_verdict '^With 1=8: about 0% saved, and then stage 2 \(python3\) is the bottleneck\.$'
done

# Twins get a plan without asking.
while trying; do
  profile 0 "$pace feed 200 20" "$pace pass 20" 'wc -c'
  expect_output 13107200
  expect_verdict \
    "^With 1=2,2=2: about 50% saved, and then it's a close call: stage 1 \(python3\), stage 2 \(python3\)\.$"
done

# The savings in a sort's phases add up.
while trying; do
  profile 0 --faster 3=4,1=4 "$pace feed 100 20" "$pace sort 1000" "$pace pass 20" 'wc -c'
  expect_output 6553600
  expect_verdict '^With 3=4,1=4: about 60% saved, and then stage 2 \(python3\) is the bottleneck\.$'
done

# A stage of two processes that uses 60% of a processor could do its work in 30% of the time.
threaded=("$pace feed 150 20" "$pace pulse 150 20")
while [ "$(nproc)" -ge 2 ] && trying; do
  profile 0 --faster 1=1000 "${threaded[@]}"
  expect_output 9830400
  expect_verdict '^With 1=1000: about 70% saved, and then stage 2 \(python3\) is the bottleneck\.$'
done

profile 0 'sleep 1; echo done' cat
expect_output done
expect_report '^If faster +Twice as fast saves +Instant saves +Bottleneck then$'
reject_report "^With |$partial"

profile 3 'echo part; sleep 1; exit 3' cat
expect_output part
expect_report "$partial"

profile 2 --faster 1=2,3=2 'echo ran; touch started' cat
expect_output ''
expect_report '--faster'
test ! -e started

# On one processor, the threaded stage would need all of its 60%.
python3 -c "import os; os.sched_setaffinity($$, [min(os.sched_getaffinity($$))])"
while trying; do
  profile 0 --faster 1=1000 "${threaded[@]}"
  expect_verdict '^With 1=1000: about 40% saved, and then stage 2 \(python3\) is the bottleneck\.$'
done
