# copier.py WAY BYTES SECONDS
# Copies its input to its output, and waits so many seconds after each piece. WAY is how it waits.
import os, select, sys, time

way, piece, pause = sys.argv[1], int(sys.argv[2]), float(sys.argv[3])


def blocks():
    while data := os.read(0, piece):
        time.sleep(pause)
        os.write(1, data)


# As in an event loop, even its pauses are polls.
def polls():
    os.set_blocking(0, False)
    os.set_blocking(1, False)
    silent, _ = os.pipe()
    while select.select([0], [], []) and (data := os.read(0, piece)):
        select.select([silent], [], [], pause)
        select.select([], [1], [])
        os.write(1, data)


# As pv and Rust's cat do, it has the kernel move the bytes.
def splices():
    while os.splice(0, 1, piece):
        time.sleep(pause)


globals()[way]()
