#!/bin/bash
# Blame lands on the real cause, in pipelines of real programs.
set -eu
. "$(dirname "$0")/helpers"

# Processor time is counted for a stage's descendants too.
profile 0 'sh -c "ulimit -t 1; while :; do :; done"; true' cat
expect_report '^1 sh .* (0\.9|1\.[01]).s$'
expect_report '^2 cat .* 0\.0.s$'
