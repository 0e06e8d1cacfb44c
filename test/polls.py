#!/usr/bin/env python3
# However a stage waits, a wait for its server is its own, and a wait for its input isn't.
import re, subprocess
from lib.cases import check, need_pipe_ids, stand_in

need_pipe_ids()

ask = stand_in("ask.py")
ways = ["blocks", "select", "poll", "epoll", "nested"]
lines = "for i in $(seq 25); do sleep 0.1; echo $i; done"

# Each case has our feeder, the stages, the bottleneck, and what an instant first stage would save.
cases = []
for input_way in ways:
    for server_way in ways:
        slow, quick = (f"{ask} {pause} {input_way} {server_way}" for pause in (0.16, 0.005))
        cases += [("true", [lines, slow], "stage 2", range(0, 21))]
        cases += [("true", [lines, quick], "stage 1", range(70, 101))]

# This one is behind from the start, and its polls are shorter than a sample. cut leaves 25 of 250.
rapid = "for i in $(seq 250); do echo $i; sleep 0.004; done"
cases += [("true", [rapid, f"{ask} 0.016 blocks poll | cut -c 1-2"], "stage 2", range(0, 21))]

# The same goes for a first stage. Our own input is only at fault if that's what it waits for.
cases += [(lines, [f"{ask} 0.16 {way} {way}", "cat"], "stage 1", range(70, 101)) for way in ways]
cases += [
    (lines, [stage, "cat"], "the pipeline's input", range(0, 21))
    for stage in [
        "bash -c 'while read -t 60 line; do :; done; echo 25'",
        "perl -e '1 while select($r = chr 1, undef, undef, undef) && sysread STDIN, $_, 1; print 25'",
    ]
]


def problem(feeder, stages, bottleneck, savings):
    script = f'{feeder} | timeout -k 5 60 "$PROGRAM" --faster 1=1000 "$@"'
    run = subprocess.run(["sh", "-c", script, "sh", *stages], capture_output=True, text=True)
    if run.returncode != 0 or run.stdout.strip() != "25":
        return f"ended with {run.returncode}, and printed {run.stdout!r}"

    verdict = re.search("^(Bottleneck|Close call).*", run.stderr, re.MULTILINE)[0]
    forecast = re.search("^With 1=1000: about ([0-9]+)%.*", run.stderr, re.MULTILINE)
    if not verdict.startswith(f"Bottleneck: {bottleneck} "):
        return verdict
    if int(forecast[1]) not in savings:
        return forecast[0]


check(cases, problem, lambda _feeder, stages, *_: stages, at_once=10)
