# up.py DELAY PAUSE BYTES
# Uploads BYTES at a time to a server, which starts after DELAY seconds, takes PAUSE seconds over
# each BYTES, and prints the total.
import os, socket, sys, time
delay, pause, size = float(sys.argv[1]), float(sys.argv[2]), int(sys.argv[3])
near, far = socket.socketpair()
near.setsockopt(socket.SOL_SOCKET, socket.SO_SNDBUF, 1)
if os.fork() == 0:
    near.close(); os.close(0)
    time.sleep(delay); total = 0
    while data := far.recv(size):
        total += len(data); time.sleep(pause)
    print(total, flush=True)
    os._exit(0)
far.close()
while os.splice(0, near.fileno(), size): pass
near.close()
os.wait()
