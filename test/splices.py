#!/usr/bin/env python3
# However the parties move their data, the run ends with the right output, and blames the slow one.
import os, re, subprocess
from lib.cases import check, need_pipe_ids, stand_in

need_pipe_ids()

copier, client = stand_in("copier.py"), stand_in("remote.py")
ways = {
    "blocks": f"{copier} blocks 65536 PAUSE",
    "splices": f"{copier} splices 65536 PAUSE",
    "fetches": f"{client} fetch PAUSE",
    "fetches by TCP": f"{client} fetch PAUSE tcp",
    "fetches by sendfile": f"{client} fetch PAUSE unix sendfile",
    "sends": f"{client} send PAUSE",
    "sends by TCP": f"{client} send PAUSE tcp",
}
remote = [way for way in ways if ways[way].startswith(client)]

# Each line has the ways of our feeder, of the stages and of our reader.
lines = [["blocks", way, "blocks"] for way in remote]

# Our feeder or our reader keeps the pipe locked that a stage splices.
lines += [["fetches", *stages, "sends"] for stages in [["splices"] * 2, ["fetches"], ["sends"]]]

# A stage's server needs the other joints to flow, wherever it stands and however many there are.
for way in "fetches", "sends":
    lines += [
        ["blocks", way, "blocks", "blocks"],
        ["blocks", "blocks", way, "blocks"],
        ["blocks", "blocks", f"{way} by TCP", "blocks", "blocks"],
        ["blocks", way, way, way, "blocks"],
    ]

lines += [["blocks", "sends", "fetches", "sends", "fetches", "blocks"]]


def problem(line, slow):
    feeder, *stages, reader = [
        ways[way].replace("PAUSE", "0.02" if index == slow else "0") for index, way in enumerate(line)
    ]
    script = f'set -o pipefail; {feeder} < in | "$PROGRAM" "$@" | {reader} | cmp - in'
    run = subprocess.run(
        ["timeout", "-k", "5", "20", "bash", "-c", script, "bash", *stages],
        stderr=subprocess.PIPE,
        text=True,
    )
    ends = {0: "the pipeline's input", len(line) - 1: "the reader of the pipeline's output"}
    verdict = re.search("^(Bottleneck|Close call|Too short).*", run.stderr, re.MULTILINE)
    if run.returncode != 0:
        return f"ended with {run.returncode}"
    if "suspended" in run.stderr:
        return "left time out"
    if not verdict[0].startswith(f"Bottleneck: {ends.get(slow, f'stage {slow}')} "):
        return verdict[0]


def describe(line, slow):
    return " | ".join(f"slowly {way}" if index == slow else way for index, way in enumerate(line))


with open("in", "wb") as data:
    data.write(os.urandom(5_000_000))

cases = [(line, slow) for line in lines for slow in range(len(line))]
check(cases, problem, describe, at_once=6)
