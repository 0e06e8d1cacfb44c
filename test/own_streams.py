#!/usr/bin/env python3
# Whatever one of our own streams is, and whatever it's called, the report never goes there.
import itertools, os, subprocess, tempfile
from lib.cases import check

reads = b"ACGT\n" * 100
streams = ["stdin", "stdout", "stderr"]


# Each of these returns a descriptor for the stream, and one from which to read back what it holds.
def file(path, is_input):
    with open(path, "wb") as made:
        made.write(reads)
    return os.open(path, os.O_RDONLY if is_input else os.O_WRONLY | os.O_APPEND), os.open(path, os.O_RDONLY)


def named_pipe(path, is_input):
    os.mkfifo(path)
    source = os.open(path, os.O_RDONLY | os.O_NONBLOCK)
    os.set_blocking(source, True)
    return filled(source, os.open(path, os.O_WRONLY), is_input)


def pipe(_path, is_input):
    return filled(*os.pipe(), is_input)


def filled(source, sink, is_input):
    os.write(sink, reads)
    if not is_input:
        return sink, source
    os.close(sink)
    return os.dup(source), source


def linked(link, path):
    link(path, f"{path}.link")
    return f"{path}.link"


paths = {
    "its path": lambda path, _: path,
    "a hard link": lambda path, _: linked(os.link, path),
    "a symbolic link": lambda path, _: linked(os.symlink, path),
}

aliases = {
    "its name in /dev": lambda _, number: f"/dev/{streams[number]}",
    "its number": lambda _, number: f"/dev/fd/{number}",
}


def problem(number, kind, naming):
    folder = os.path.abspath(tempfile.mkdtemp(dir="."))
    given, kept = kind(f"{folder}/reads", number == 0)
    name = (paths | aliases)[naming](f"{folder}/reads", number)
    others = {"stdin": subprocess.DEVNULL, "stdout": subprocess.DEVNULL, "stderr": subprocess.PIPE}
    run = subprocess.run(
        ["timeout", "-k", "1", "5", os.environ["PROGRAM"], "--report", name, "touch started; cat"],
        cwd=folder,
        **(others | {streams[number]: given}),
    )
    os.close(given)
    with open(f"{folder}/reads" if kind is file else kept, "rb") as stream:
        held = stream.read()

    if not held.startswith(reads) or (number != 2 and held != reads):
        return "changed what it held"
    if os.path.exists(f"{folder}/started"):
        return "started a stage"
    if run.returncode != 2 or b"--report" not in (held if number == 2 else run.stderr):
        return f"ended with {run.returncode}, or didn't name --report"


def describe(number, kind, naming):
    return f"{streams[number]} is a {kind.__name__}, given by {naming}"


cases = [
    (number, kind, naming)
    for number, kind in itertools.product(range(3), [file, named_pipe, pipe])
    for naming in (aliases if kind is pipe else paths | aliases)
]
check(cases, problem, describe, at_once=1)
