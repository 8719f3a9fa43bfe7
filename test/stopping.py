#!/usr/bin/env python3
# Stops the built program as it finishes saving. The simulated machine can't show this, since there
# a signal is noticed even by a call that blocks. So strace holds the real calls up.
import os
import signal
import subprocess
import time

SCAN = bytes([10, 50, 30, 70, 10, 50])
OLD, NEW = b"old", bytes([17, 57, 20, 60, 17, 57])
SIGNALS = (signal.SIGINT, signal.SIGTERM, signal.SIGHUP)
STOPPED = "steady: the run was stopped\n"
REPLACED = "steady: OUT was replaced\n"

os.mkdir("folder")
os.symlink("folder/out", "link")
with open("scan", "wb") as scan:
    scan.write(SCAN)


def restore_signals():  # A script that runs in the background may be ignoring these.
    for number in SIGNALS:
        signal.signal(number, signal.SIG_DFL)


def start(out, injection=None, arguments="scan --width 2 --height 1 -r 1", stdout=subprocess.PIPE):
    with open("folder/out", "wb") as old, open("calls", "w"):
        old.write(OLD)

    tracing = f"strace -D -f -o calls -e inject={injection}" if injection else ""
    command = [*tracing.split(), os.environ["PROGRAM"], *arguments.split(), out]
    return subprocess.Popen(
        command, stdout=stdout, stderr=subprocess.PIPE, text=True, preexec_fn=restore_signals
    )


def wait_for(run, words):
    """Waits until strace has written them."""
    with open("calls") as calls:
        seen = ""
        while words not in seen:
            assert run.poll() is None, f"the run ended before {words}"
            time.sleep(0.001)
            seen += calls.read()


def ending(run):
    """Returns the exit code, the messages and what OUT holds. Nothing may be left beside it."""
    messages = run.communicate()[1]
    assert os.listdir("folder") == ["out"], os.listdir("folder")
    with open("folder/out", "rb") as out:
        return run.returncode, messages, out.read()


# A signal during the film's last flush, on a disk that takes three seconds for each.
with start("folder/out", "fdatasync,fsync:delay_exit=3s") as run:
    wait_for(run, "(DELAYED)")
    run.send_signal(signal.SIGINT)
    assert (found := ending(run)) == (-signal.SIGINT, STOPPED, OLD), found
