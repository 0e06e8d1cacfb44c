#!/usr/bin/env python3
# A writer whose last bytes wouldn't fit into a pipe ends at its reader's quit, whenever they come.
import os, subprocess, sys, tempfile
from lib.cases import check

# It fills a pipe, cues the reader to quit, writes once more after a delay, and waits for its input.
writer = """
import os, select, signal, sys, time
signal.signal(signal.SIGPIPE, signal.SIG_DFL)
way, delay, size = sys.argv[1], int(sys.argv[2]), 30_000
source = os.open("data", os.O_RDONLY)

def work(microseconds):
    until = time.monotonic_ns() + microseconds * 1000
    while time.monotonic_ns() < until:
        pass

cue = os.open("cue", os.O_WRONLY)
os.write(1, bytes(65_536))
os.set_blocking(1, way != "nonblocking")
time.sleep(0.02)
os.close(cue)
work(delay)
while True:
    try:
        if way.startswith("splice"):
            os.splice(source, 1, size)
        else:
            os.write(1, bytes(1 if way == "one byte" else size))
        break
    except BlockingIOError:
        select.select([], [1], [])

work(5000 if way.endswith("busy") else 0)
os.read(0, 1)
"""

reader = "read nothing < cue; exec <&-"
ways = ["plain", "one byte", "nonblocking", "splice", "plain, then busy", "splice, then busy"]
cases = [(way, microseconds) for microseconds in range(0, 600, 10) for way in ways]

# Nothing is ever written to the first stage's input, and it doesn't end.
quiet, kept_open = os.pipe()


def problem(way, delay):
    folder = tempfile.mkdtemp(dir=".")
    os.mkfifo(f"{folder}/cue")
    with open(f"{folder}/writer.py", "w") as script, open(f"{folder}/data", "wb") as data:
        script.write(writer)
        data.write(bytes(30_000))

    stages = [f"{sys.executable} -S writer.py '{way}' {delay}", reader]
    command = ["timeout", "-k", "5", "20", os.environ["PROGRAM"], *stages]
    run = subprocess.run(command, cwd=folder, stdin=quiet, capture_output=True, text=True)
    if run.returncode != 0 or "was cut off when its reader quit" not in run.stderr:
        return f"exit code {run.returncode}\n{run.stderr}"


# More at once would crowd the scripts that run beside this one.
check(cases, problem, lambda way, delay: f"{way}, {delay} µs after the cue", at_once=2)
