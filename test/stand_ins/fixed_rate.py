# fixed_rate.py feed|send SECONDS [COUNT]
# Writes or reads 400 kB every so many seconds. It starts no processes, and takes the time that a
# transfer needs out of the next pause, so that a busy machine hardly slows it.
import sys, time

mode, period = sys.argv[1], float(sys.argv[2])
piece = bytes(400_000)
due = time.monotonic()
log = open(f"times.{mode}", "a", buffering=1)


def pause():
    global due
    now = time.monotonic()

    # A long transfer was a wait for a neighbor, and that time mustn't be made up.
    due = (now if now - due > period / 2 else due) + period
    time.sleep(due - now)
    print(period, due - period, time.monotonic(), file=log)


if mode == "feed":
    for _ in range(int(sys.argv[3])):
        pause()
        sys.stdout.buffer.write(piece)
        sys.stdout.buffer.flush()
else:
    total = 0
    while data := sys.stdin.buffer.read(len(piece)):
        pause()
        total += len(data)
    print(total)
