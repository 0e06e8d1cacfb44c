# fixed_cost.py feed COUNT MS | compute COUNT MS | pass MS | sort MS | pulse COUNT MS
# Takes a fixed time over each piece, however long it has waited for its neighbors.
# feed and pass sleep MS over each 64 kB, and compute spends it on the processor.
# sort reads everything, sleeps MS once, and then writes it all.
# pulse computes for 60% of each MS, while a child counts its input.
import os, sys, time

mode, pause = sys.argv[1], float(sys.argv[-1]) / 1000
source, sink = sys.stdin.buffer, sys.stdout.buffer
log = open(f"times.{mode}.{os.getpid()}", "a")


def work_on(data):
    computing = pause * {"compute": 1, "pulse": 0.6}.get(mode, 0)
    start, until = time.monotonic(), time.process_time() + computing
    while time.process_time() < until:
        pass
    if computing < pause:
        time.sleep(pause - computing)
    if pause:
        print(pause, start, time.monotonic(), file=log)
    sink.write(data)
    sink.flush()


if mode == "pass":
    while data := source.read(65536):
        work_on(data)
elif mode == "sort":
    work_on(source.read())
elif mode == "pulse":
    os.spawnlp(os.P_NOWAIT, "wc", "wc", "-c")
    for _ in range(int(sys.argv[2])):
        work_on(b"")
    os.wait()
else:
    for _ in range(int(sys.argv[2])):
        work_on(bytes(65536))
log.close()
