# Downloads two lines from a server that's quiet for 3 s between them.
import os, socket, time
near, far = socket.socketpair()
if os.fork() == 0:
    near.close()
    far.send(b"a\n"); time.sleep(3); far.send(b"b\n")
    os._exit(0)
far.close()
while os.splice(near.fileno(), 1, 65536): pass
os.wait()
