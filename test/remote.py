# remote.py fetch|send
# Copies its input to its output through a socket with a slow peer. It splices from that socket, or
# into it, and the kernel keeps the pipe locked meanwhile. So it does for pv with a slow disk.
import os, socket, sys, time

is_fetching = sys.argv[1] == "fetch"
near, far = socket.socketpair()
if os.fork() == 0:
    near.close()
    source, sink = (0, far.fileno()) if is_fetching else (far.fileno(), 1)
    while data := os.read(source, 65536):
        time.sleep(0.02)
        os.write(sink, data)
    sys.exit()

far.close()
source, sink = (near.fileno(), 1) if is_fetching else (0, near.fileno())
while os.splice(source, sink, 65536):
    pass
near.close()
os.wait()
