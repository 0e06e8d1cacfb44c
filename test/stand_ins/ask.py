# ask.py SECONDS INPUT_WAY SERVER_WAY
# Sends each line to a server, which takes SECONDS to answer, and prints the number of answers. The
# ways say how it waits for its input and for the server.
import os, select, socket, sys, time

pause, input_way, server_way = float(sys.argv[1]), *sys.argv[2:]
near, far = socket.socketpair()
if os.fork() == 0:
    if os.fork() == 0:  # The server is no part of the stage.
        near.close(), os.close(0), os.close(1), os.close(2)
        while far.recv(100):
            time.sleep(pause)
            far.send(b"ok")
    os._exit(0)
os.wait()
far.close()


def watching(poller, descriptors):
    for descriptor in descriptors:
        poller.register(descriptor, select.POLLIN)
    return poller


def nested(descriptors):
    inner = watching(select.epoll(), descriptors)
    watching(select.poll(), [inner]).poll()


ways = {
    "blocks": lambda _: None,
    "select": lambda descriptors: select.select(descriptors, [], [], 30),
    "poll": lambda descriptors: watching(select.poll(), descriptors).poll(30_000),
    "epoll": lambda descriptors: watching(select.epoll(), descriptors).poll(),
    "nested": nested,
}

# As most event loops do, it also watches a pipe of its own. Its input has a second, high number.
wakeup, _ = os.pipe()
source = os.dup2(0, 70)
count = 0
while True:
    ways[input_way]([wakeup, near, source])
    lines = os.read(source, 4096).splitlines()
    if not lines:
        break
    for line in lines:
        near.send(line)
        ways[server_way]([wakeup, near])
        near.recv(100)
        count += 1

print(count)
