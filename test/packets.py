#!/usr/bin/env python3
# Feeds the built program, $PROGRAM, from sockets that keep packets apart. There, a read drops the
# part of a packet that it has no room for.
import itertools, os, socket, subprocess, time

program = os.environ["PROGRAM"]


def output(*arguments):
    return subprocess.run([program, *arguments], stdout=subprocess.PIPE, check=True).stdout


def unix():
    return socket.socketpair(type=socket.SOCK_SEQPACKET)


def udp():
    ours, theirs = (socket.socket(type=socket.SOCK_DGRAM) for _ in range(2))
    theirs.bind(("127.0.0.1", 0))
    ours.connect(theirs.getsockname())
    return ours, theirs


def is_waiting(receiver):
    try:
        return receiver.recv(1, socket.MSG_PEEK | socket.MSG_DONTWAIT) != b""
    except BlockingIOError:
        return False


def feed(connect, sizes, data, *arguments):
    ours, theirs = connect()
    ours.settimeout(60)
    run = subprocess.Popen([program, "--force", *arguments], stdin=theirs)
    at = 0
    for size in itertools.cycle(sizes):
        # UDP drops what it has no room to queue.
        while connect is udp and is_waiting(theirs) and run.poll() is None:
            time.sleep(0.001)

        # The last packet is empty, which ends the input.
        if ours.send(data[at : at + size]) == 0:
            break
        at += size

    assert run.wait(60) == 0


lab = output("demo", "--bits", "24", "-")
for connect, sizes, recording in [
    (unix, [4608], lab),
    (unix, [100, 65536, 1, 5000, 65535, 4097], lab[:5_000_000]),
    (udp, [6144, 65507, 18], lab[:1_000_000]),
]:
    feed(connect, sizes, recording, "pack", "--bits", "24", "-", "lab.mwp")
    kept = output("unpack", "lab.mwp", "-")
    assert kept == recording, f"packets of {sizes}: kept {len(kept)} of {len(recording)} bytes"

    feed(connect, sizes, open("lab.mwp", "rb").read(), "unpack", "-", "lab.raw")
    assert open("lab.raw", "rb").read() == recording
    os.remove("lab.mwp")
