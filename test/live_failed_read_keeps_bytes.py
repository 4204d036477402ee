#!/usr/bin/env python3
# Makes the live input of the built program, $PROGRAM, fail: a connection is reset, or a terminal
# line hangs up.
import fcntl, os, pty, socket, struct, subprocess, termios, time, tty

program = os.environ["PROGRAM"]
recording = subprocess.run([program, "demo", "-"], stdout=subprocess.PIPE, check=True).stdout


def start(arguments, source):
    with open("printed", "wb") as printed:
        return subprocess.Popen(
            [program, "pack", *arguments], stdin=source, stdout=printed, stderr=subprocess.PIPE
        )


# Waits until nothing has been left to read for a second.
def wait_for_reads(source):
    quiet = 0
    for _ in range(600):
        time.sleep(0.1)
        quiet = quiet + 1 if fcntl.ioctl(source, termios.FIONREAD, bytes(4)) == bytes(4) else 0
        if quiet == 10:
            return
    raise TimeoutError


def reset(size, *arguments):
    with socket.create_server(("127.0.0.1", 0)) as listener:
        ours = socket.create_connection(listener.getsockname(), timeout=60)
        theirs, _ = listener.accept()
    run = start(arguments, theirs)
    ours.sendall(recording[:size])
    wait_for_reads(theirs)
    ours.setsockopt(socket.SOL_SOCKET, socket.SO_LINGER, struct.pack("ii", 1, 0))
    ours.close()
    return run


def hang_up(size, is_named, output):
    ours, theirs = pty.openpty()
    tty.setraw(theirs)
    run = start([os.ttyname(theirs) if is_named else "-", output], theirs)
    with open(ours, "wb") as line:
        line.write(recording[:size])
        line.flush()
        wait_for_reads(theirs)
    return run


def expect_kept(run, size, output=None):
    message = run.communicate(timeout=60)[1].decode()
    assert run.returncode == 3, f"exit code {run.returncode}"
    if output:
        kept = subprocess.run([program, "unpack", output, "-"], capture_output=True)
        assert kept.returncode == 1 and b"cut short" in kept.stderr
        assert kept.stdout == recording[:size], f"kept {len(kept.stdout)} of {size} bytes"
    assert "reported an error" in message and f"kept {size:,} bytes" in message, message


expect_kept(reset(5_000_000, "-", "reset"), 5_000_000, "reset")
expect_kept(reset(1_001, "-", "-"), 1_001, "printed")
expect_kept(hang_up(120_000, False, "line"), 120_000, "line")
expect_kept(hang_up(120_000, True, "named"), 120_000, "named")

# A file is only replaced by a complete one.
old = open("line", "rb").read()
expect_kept(reset(1_001, "--force", "-", "line"), 0)
assert open("line", "rb").read() == old
