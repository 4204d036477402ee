#!/usr/bin/env python3
# Stops the built program, $PROGRAM, by a signal while it's in the middle of a large output.
import glob, itertools, os, signal, subprocess, time
from signal import SIGHUP, SIGINT, SIGTERM

program = os.environ["PROGRAM"]
signals = itertools.cycle([SIGINT, SIGTERM, SIGHUP])
gigabyte = 10**9


# The signals may have been ignored when this began.
def start(command, **streams):
    arguments = ["env", "--default-signal", program, "--force", *command.split()]
    return subprocess.Popen(arguments, stderr=subprocess.PIPE, **streams)


def hidden_file(size):
    deadline = time.time() + 60
    while time.time() < deadline:
        for name in glob.glob(".out.*.saving~"):
            if os.path.getsize(name) >= size:
                return name
        time.sleep(0.001)
    raise TimeoutError


def stop(run):
    sent = next(signals)
    run.send_signal(sent)
    try:
        assert run.wait(10) == -sent and run.stderr.read() == b"", run.args
    finally:
        run.kill()


def grow(name, size):
    with open(name, "ab") as file:
        file.truncate(size)


# These take up little room on the disk. A cut has to search all of the damaged one's zeros.
grow("silence", 2 * gigabyte)
subprocess.run([program, "pack", "silence", "packed"], check=True)
grow("silence", 1000 * gigabyte)
open("damaged", "wb").write(open("packed", "rb").read(22))
grow("damaged", 1000 * gigabyte)
os.mkfifo("pipe")
open("out", "w").write("old")
names = sorted(os.listdir())

for command, source, size in [
    ("unpack packed out", None, 1),
    ("unpack - out", open("packed"), 1),
    ("unpack - out", subprocess.PIPE, 0),
    ("unpack pipe out", None, 0),
    ("pack silence out", None, 1),
    ("pack - out", open("silence"), 1),
    ("pack --remove silence out", None, 1),
    ("cut packed out", None, 1),
    ("cut damaged out", None, 0),
    ("demo --seconds 1000000 out", None, 1),
]:
    run = start(command, stdin=source)
    with open(hidden_file(size)) as unfinished:
        stop(run)
        assert os.fstat(unfinished.fileno()).st_size < 2 * gigabyte, f"{command} went on"
    assert sorted(os.listdir()) == names, f"{command} left {set(os.listdir()) - set(names)}"
    assert open("out").read() == "old"

# An output that nobody reads doesn't put off the signal.
for command in ["unpack packed -", "cut packed pipe", "pack silence /dev/stdout", "demo -"]:
    run = start(command, stdout=subprocess.PIPE)
    time.sleep(1)
    stop(run)

# A signal that was ignored at the start stays ignored.
grow("short", gigabyte // 2)
for ignored in [SIGINT, SIGHUP]:
    signal.signal(ignored, signal.SIG_IGN)
for command in ["pack short small", "unpack small restored"]:
    run = subprocess.Popen([program, *command.split()])
    while run.poll() is None:
        run.send_signal(SIGINT)
        run.send_signal(SIGHUP)
        time.sleep(0.01)
    assert run.returncode == 0

# A live recording that was to replace a file is the only copy, so its hidden file stays.
recording = subprocess.run([program, "demo", "-"], stdout=subprocess.PIPE, check=True).stdout
run = start("pack - out", stdin=subprocess.PIPE)
run.stdin.write(recording)
live = hidden_file(1_000_000)
stop(run)
kept = subprocess.run([program, "unpack", live, "-"], capture_output=True).stdout
assert len(kept) >= 262144 * 12 and recording.startswith(kept) and open("out").read() == "old"
