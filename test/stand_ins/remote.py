# A stage that splices from a server's socket, or into it. The kernel keeps its pipe locked meanwhile,
# as it does for pv with a slow disk. The first argument chooses what the server does.
#
# remote.py fetch|send [PAUSE [unix|tcp [splice|sendfile]]]
#   Copies its input to its output by way of the server, which takes PAUSE seconds over each 64 kB.
#   Only a fetch can use sendfile.
# remote.py upload DELAY PAUSE BYTES
#   The server starts after DELAY seconds, takes PAUSE seconds over each BYTES, and prints the total.
# remote.py download
#   The server sends two lines, and is quiet for 3 s between them.
# remote.py held fetch|send
#   The server makes a file named ready once the pipe is locked, and does nothing more until there's
#   one named go.
import os, socket, sys, time


def tcp_pair():
    listener, client = socket.socket(), socket.socket()
    for end in listener, client:
        for buffer in socket.SO_SNDBUF, socket.SO_RCVBUF:
            end.setsockopt(socket.SOL_SOCKET, buffer, 100_000)
        end.setsockopt(socket.IPPROTO_TCP, socket.TCP_NODELAY, 1)
        end.setsockopt(socket.IPPROTO_TCP, socket.TCP_MAXSEG, 8192)
    listener.bind(("127.0.0.1", 0))
    listener.listen()
    client.connect(listener.getsockname())
    return client, listener.accept()[0]


# The first end blocks as soon as the server falls behind.
def narrow_pair():
    near, far = socket.socketpair()
    near.setsockopt(socket.SOL_SOCKET, socket.SO_SNDBUF, 1)
    return near, far


# Runs `serve` in a child with one end of the pair, and fetches from the other end or sends to it.
def talk(way, serve, pair, call="splice", size=65536):
    near, far = pair
    if os.fork() == 0:
        near.close()
        serve(far)
        os._exit(0)

    far.close()
    source, sink = (near.fileno(), 1) if way == "fetch" else (0, near.fileno())
    while os.splice(source, sink, size) if call == "splice" else os.sendfile(sink, source, None, size):
        pass
    near.close()
    os.wait()


def copy(way, pause="0.02", family="unix", call="splice"):
    def serve(far):
        source, sink = (0, far.fileno()) if way == "fetch" else (far.fileno(), 1)
        while data := os.read(source, 65536):
            time.sleep(float(pause) * len(data) / 65536)
            os.write(sink, data)

    talk(way, serve, tcp_pair() if family == "tcp" else socket.socketpair(), call)


def upload(delay, pause, size):
    def serve(far):
        os.close(0)
        time.sleep(float(delay))
        total = 0
        while data := far.recv(int(size)):
            total += len(data)
            time.sleep(float(pause))
        print(total, flush=True)

    talk("send", serve, narrow_pair(), size=int(size))


def download():
    def serve(far):
        far.send(b"a\n")
        time.sleep(3)
        far.send(b"b\n")

    talk("fetch", serve, socket.socketpair())


def wait_for_go():
    time.sleep(0.3)
    open("ready", "w")
    deadline = time.monotonic() + 20
    while not os.path.exists("go") and time.monotonic() < deadline:
        time.sleep(0.05)
    if not os.path.exists("go"):
        open("gave-up", "w")


def held(way):
    def serve(far):
        os.close(0)
        os.close(1)
        if way == "fetch":
            far.send(b"early\n")
            wait_for_go()
            far.send(b"late\n")
        else:
            wait_for_go()
            print(len(far.makefile("rb").read()), file=open("part", "w"), flush=True)
            os.rename("part", "whole")

    talk(way, serve, narrow_pair())


mode, *arguments = sys.argv[1:]
if mode in ("fetch", "send"):
    copy(mode, *arguments)
else:
    {"upload": upload, "download": download, "held": held}[mode](*arguments)
