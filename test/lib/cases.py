# Shared by the Python scripts in test/.
import os, sys
from concurrent.futures import ThreadPoolExecutor


# Returns the command that runs a program in stand_ins/.
def stand_in(name):
    return f"{sys.executable} -S {os.path.dirname(os.path.dirname(__file__))}/stand_ins/{name}"


# Skips the script on an old kernel.
def need_pipe_ids():
    if "ino:" not in open("/proc/self/fdinfo/0").read():
        print("this kernel's /proc doesn't identify pipes", file=open(os.environ["SKIP_FILE"], "w"))
        sys.exit()


# Tries each case, prints what went wrong and exits. A case is the arguments for `describe`, and for
# `problem`, which returns None if all is well.
def check(cases, problem, describe, at_once):
    with ThreadPoolExecutor(at_once) as pool:
        problems = list(pool.map(lambda case: problem(*case), cases))

    for case, found in zip(cases, problems):
        if found:
            print(f"{describe(*case)}: {found}")

    sys.exit(any(problems))
