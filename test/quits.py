#!/usr/bin/env python3
# After an early quit, the same programs stop and the same ones carry on as in a plain pipeline.
import os, subprocess, sys, tempfile
from lib.cases import check

# A pipe takes 64 kB, and a joint up to three times as much. Near those sizes a shell's answer varies.
fits, overflows, overflows_twice, overflows_thrice = 40_000, 100_000, 260_000, 400_000

follow = "tail -n +1 -f log"
stuck_writer = "perl -e '$| = 1; print while <>; sleep 60' log"
quitter = "sleep 1; head -n 1"

# Whatever gets as far as making a file named *.done has carried on.
pausing = "cat log; sleep 3; touch script.done"
tidy_writer = "perl -e '$| = 1; print while <>; sleep 3; open D, q(>writer.done)' log"
tidy_copier = "perl -e 'open C, q(>copy); print C while <>; sleep 3; open D, q(>copier.done)' log"

filters = [
    "cat",
    "grep --line-buffered .",
    "tee copy",
    "echo header; cat",
    "cat; sleep 1; touch filter.done",
    "while read line; do echo $line; done",
    f"{sys.executable} -S splice.py",
]

# A source that never ends is only stopped by the quit, by way of each stage between.
cases = [(size, [follow, "cat", quitter]) for size in [overflows, 130_000, overflows_twice]]
cases += [(180_000, [follow, stage, quitter]) for stage in filters]
cases += [
    (overflows, [follow, "cat", "head -n 1"]),
    (overflows, [tidy_writer, f"sleep 1; head -c {overflows} | cksum"]),
    (overflows, [follow, "cat", f"{sys.executable} -c 'print(input())'"]),
    (overflows, [follow, "cat", "sleep 1; head -n 1; exit 3", "cat"]),
    (overflows, [f"cat log > copy; {follow} | cat", quitter]),
    (overflows, [stuck_writer, quitter]),
    (overflows_twice, [follow, "cat", "cat", quitter]),
    (overflows_twice, [stuck_writer, "cat", quitter]),
    (overflows_thrice, [follow, "cat", "cat", "cat", quitter]),
    (1_000_000, [follow, "cat", "grep --line-buffered '0$'", quitter]),
    (overflows, [f"{sys.executable} -S late.py", "sleep 1"]),
]

# Only the program whose write would have failed is stopped, and only if one would have.
for size in fits, overflows:
    cases += [
        (size, stages + [quitter])
        for stages in [
            [pausing],
            [f"echo header; {pausing}"],
            [tidy_writer],
            [tidy_writer, "cat"],
            [f"cat log; {tidy_copier}"],
            [pausing, "cat && touch filter.done"],
            [pausing, "cat; cat > rest; touch filter.done"],
            [pausing, "tee -p copy; [ -e script.done ] && touch filter.done"],
            [pausing, "cat log; awk '{ print > \"copy\" }' && touch filter.done"],
        ]
    ]

splicer = """
import os, signal
signal.signal(signal.SIGPIPE, signal.SIG_DFL)
while os.splice(0, 1, 65536):
    pass
"""

# A splice keeps its pipe locked until the server answers. So its bytes land after the quit, and
# before the pipe can be closed.
late_writer = """
import os, signal, socket, threading, time
signal.signal(signal.SIGPIPE, signal.SIG_DFL)
data = open("log", "rb").read()
listener = socket.create_server(("127.0.0.1", 0))
client = socket.create_connection(listener.getsockname())
server, _ = listener.accept()
os.write(1, data[:65536])
threading.Timer(0.2, os.splice, [client.fileno(), 1, 65536]).start()
time.sleep(2)
os.write(server.fileno(), data[65536:])
time.sleep(60)
"""


# Returns the output and what carried on, or None if it hangs.
def ending(size, command):
    folder = tempfile.mkdtemp(dir=".")
    log = "".join(f"{number:099}\n" for number in range(size // 100))
    for name, text in {"log": log, "splice.py": splicer, "late.py": late_writer}.items():
        with open(f"{folder}/{name}", "w") as file:
            file.write(text)

    run = subprocess.run(["timeout", "-k", "5", "20", *command], cwd=folder, capture_output=True)
    done = sorted(name for name in os.listdir(folder) if name.endswith(".done"))
    return None if run.returncode == 124 else (run.stdout, done)


def problem(size, stages):
    expected = ending(size, ["sh", "-c", " | ".join(f"{{ {stage}; }}" for stage in stages)])
    found = ending(size, [os.environ["PROGRAM"], *stages])
    if expected is None or found is None:
        return "hangs" if expected else "hangs in a shell"
    if found[0] != expected[0]:
        return "gives other output"
    if found[1] != expected[1]:
        return f"made {found[1]}, where a shell made {expected[1]}"


check(cases, problem, lambda size, stages: f"{size} bytes, {stages}", at_once=14)
