#!/usr/bin/env python3
# However the parties move their data, the run ends with the right output, and blames the slow one.
import os, re, subprocess, sys
from concurrent.futures import ThreadPoolExecutor

if "ino:" not in open("/proc/self/fdinfo/0").read():
    print("this kernel's /proc doesn't identify pipes", file=open(os.environ["SKIP_FILE"], "w"))
    sys.exit()

python = f"{sys.executable} -S {os.path.dirname(__file__)}/stand_ins"
ways = {
    "blocks": f"{python}/copier.py blocks 65536 PAUSE",
    "splices": f"{python}/copier.py splices 65536 PAUSE",
    "fetches": f"{python}/remote.py fetch PAUSE",
    "fetches by TCP": f"{python}/remote.py fetch PAUSE tcp",
    "fetches by sendfile": f"{python}/remote.py fetch PAUSE unix sendfile",
    "sends": f"{python}/remote.py send PAUSE",
    "sends by TCP": f"{python}/remote.py send PAUSE tcp",
}
remote = [way for way in ways if "remote" in ways[way]]

# Each line has the ways of our feeder, of the stages and of our reader.
lines = [["blocks", way, "blocks"] for way in remote]

# Our feeder or our reader keeps the pipe locked that a stage splices.
lines += [["fetches", *stages, "sends"] for stages in [["splices"] * 2, ["fetches"], ["sends"]]]

# A stage's server needs the other joints to flow, wherever it stands and however many there are.
for way in "fetches", "sends":
    lines += [
        ["blocks", way, "blocks", "blocks"],
        ["blocks", "blocks", way, "blocks"],
        ["blocks", "blocks", f"{way} by TCP", "blocks", "blocks"],
        ["blocks", way, way, way, "blocks"],
    ]

lines += [["blocks", "sends", "fetches", "sends", "fetches", "blocks"]]


def problem(line, slow):
    feeder, *stages, reader = [
        ways[way].replace("PAUSE", "0.02" if index == slow else "0") for index, way in enumerate(line)
    ]
    script = f'set -o pipefail; {feeder} < in | "$PROGRAM" "$@" | {reader} | cmp - in'
    run = subprocess.run(
        ["timeout", "-k", "5", "20", "bash", "-c", script, "bash", *stages],
        stderr=subprocess.PIPE,
        text=True,
    )
    ends = {0: "the pipeline's input", len(line) - 1: "the reader of the pipeline's output"}
    verdict = re.search("^(Bottleneck|Close call|Too short).*", run.stderr, re.MULTILINE)
    if run.returncode != 0:
        return f"ended with {run.returncode}"
    if "suspended" in run.stderr:
        return "left time out"
    if not verdict[0].startswith(f"Bottleneck: {ends.get(slow, f'stage {slow}')} "):
        return verdict[0]


with open("in", "wb") as data:
    data.write(os.urandom(5_000_000))

cases = [(line, slow) for line in lines for slow in range(len(line))]
with ThreadPoolExecutor(6) as pool:
    problems = list(pool.map(lambda case: problem(*case), cases))

for (line, slow), found in zip(cases, problems):
    if found:
        names = [f"slowly {way}" if index == slow else way for index, way in enumerate(line)]
        print(f"{' | '.join(names)}: {found}")

sys.exit(any(problems))
