#!/usr/bin/env python3
# However a run is interrupted, it gives a report, and nothing that its stages started is left.
import itertools, os, signal, subprocess, tempfile, time
from lib.cases import check

# What a program does when it's told to stop.
habits = {
    "obeys": "",
    "tidies": "trap 'sleep 1; touch tidy; exit 1' INT TERM",
    "ignores": "trap '' INT TERM",
}

# Where it runs in its stage.
places = {
    "as the shell": "exec sh program",
    "under the shell": "sh program; true",
    "further down": "sh -c 'sh program; true' | cat",
}

# Who gets which signal. Those from timeout and Ctrl-C go to the whole group.
senders = {
    "kill": [(os.kill, signal.SIGTERM)],
    "timeout": [(os.killpg, signal.SIGTERM)],
    "Ctrl-C": [(os.killpg, signal.SIGINT)],
    "Ctrl-C twice": [(os.killpg, signal.SIGINT)] * 2,
}


def is_alive(pid):
    try:
        return open(f"/proc/{pid}/stat").read().rsplit(")")[-1].split()[0] != "Z"
    except OSError:
        return False


def becomes_true(seconds, condition):
    deadline = time.monotonic() + seconds
    while not condition() and time.monotonic() < deadline:
        time.sleep(0.05)
    return condition()


def problem(habit, place, sender):
    folder = tempfile.mkdtemp(dir=".")
    with open(f"{folder}/program", "w") as program:
        program.write(f"{habits[habit]}\necho $$ > pid; mv pid ready\nwhile :; do sleep 0.1; done\n")

    job = subprocess.Popen(
        [os.environ["PROGRAM"], places[place], "cat"],
        cwd=folder,
        stderr=open(f"{folder}/report", "w"),
        start_new_session=True,
    )
    try:
        assert becomes_true(20, lambda: os.path.exists(f"{folder}/ready"))
        pid = int(open(f"{folder}/ready").read())
        for send, kind in senders[sender]:
            time.sleep(1)
            send(job.pid, kind)

        kind = senders[sender][0][1]
        if job.wait(20) != -kind:
            return f"ended with {job.returncode}"
        if f"INTERRUPTED by {kind.name}" not in open(f"{folder}/report").read():
            return "gave no report"
        if habit == "tidies" and sender != "Ctrl-C twice" and not os.path.exists(f"{folder}/tidy"):
            return "didn't wait for it"
        if not becomes_true(2, lambda: not is_alive(pid)):
            return "left it running"
    finally:
        try:
            os.killpg(job.pid, signal.SIGKILL)
        except ProcessLookupError:
            pass


# A script that's started in the background would pass on an ignored SIGINT.
signal.signal(signal.SIGINT, signal.default_int_handler)
cases = list(itertools.product(habits, places, senders))
check(cases, problem, lambda *case: ", ".join(case), at_once=9)
