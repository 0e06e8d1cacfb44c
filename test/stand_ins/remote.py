# remote.py fetch|send [PAUSE [unix|tcp [splice|sendfile]]]
# Copies its input to its output by way of a server, which takes PAUSE seconds over each 64 kB. It
# splices from the server's socket, or into it, and the kernel keeps the pipe locked meanwhile. So it
# does for pv with a slow disk. Only a fetch can use sendfile.
import os, socket, sys, time

way, pause, family, call = sys.argv[1:] + ["", "0.02", "unix", "splice"][len(sys.argv) - 1 :]
is_fetching = way == "fetch"


def tcp_pair():
    listener, client = socket.socket(), socket.socket()
    for end in listener, client:
        for buffer in socket.SO_SNDBUF, socket.SO_RCVBUF:
            end.setsockopt(socket.SOL_SOCKET, buffer, 100_000)
        end.setsockopt(socket.IPPROTO_TCP, socket.TCP_NODELAY, 1)
        end.setsockopt(socket.IPPROTO_TCP, socket.TCP_MAXSEG, 8192)
    listener.bind(("127.0.0.1", 0))
    listener.listen()
    client.connect(listener.getsockname())
    return client, listener.accept()[0]


near, far = tcp_pair() if family == "tcp" else socket.socketpair()
if os.fork() == 0:
    near.close()
    source, sink = (0, far.fileno()) if is_fetching else (far.fileno(), 1)
    while data := os.read(source, 65536):
        time.sleep(float(pause) * len(data) / 65536)
        os.write(sink, data)
    sys.exit()

far.close()
source, sink = (near.fileno(), 1) if is_fetching else (0, near.fileno())
while os.splice(source, sink, 65536) if call == "splice" else os.sendfile(sink, source, None, 65536):
    pass
near.close()
os.wait()
