#!/usr/bin/env python3
# Stops the built program, or makes it fail, at each step of saving and reporting. A run that
# doesn't exit with 0 has to leave OUT as it was, or else say that it was replaced.
#
# On the simulated machine, even a call that blocks notices a signal. So this holds up the real
# calls, and needs strace. It sends the signals itself: strace would send one to just the thread
# that flushes, which takes none.
import os
import random
import select
import signal
import subprocess
import time

SCAN = bytes([10, 50, 30, 70, 10, 50])
OLD, NEW = b"old", bytes([17, 57, 20, 60, 17, 57])
OUTS = ("folder/out", "link")
RENAME = "?renameat,renameat2"
SIGNALS = (signal.SIGINT, signal.SIGTERM, signal.SIGHUP)
STOPPED = "steady: the run was stopped\n"
FAILED = 'steady: can\'t write the output: "folder/out": the system reported an error\n'
REPLACED = "steady: OUT was replaced\n"

os.mkdir("folder")
os.symlink("folder/out", "link")
with open("scan", "wb") as scan:
    scan.write(SCAN)


def restore_signals():  # A script that runs in the background may be ignoring these.
    for number in SIGNALS:
        signal.signal(number, signal.SIG_DFL)


def start(out, injection=None, arguments="scan --width 2 --height 1 -r 1", stdout=subprocess.PIPE):
    with open("folder/out", "wb") as old, open("calls", "w"):
        old.write(OLD)

    tracing = f"strace -D -f -o calls -e inject={injection}" if injection else ""
    command = [*tracing.split(), os.environ["PROGRAM"], *arguments.split(), out]
    return subprocess.Popen(
        command, stdout=stdout, stderr=subprocess.PIPE, text=True, preexec_fn=restore_signals
    )


def wait_for(run, words):
    """Waits until strace has written them."""
    with open("calls") as calls:
        seen = ""
        while words not in seen:
            assert run.poll() is None, f"the run ended before {words}"
            time.sleep(0.001)
            seen += calls.read()


def ending(run):
    """Returns the exit code, the messages and what OUT holds. Nothing may be left beside it."""
    lines = run.communicate()[1].splitlines(keepends=True)
    messages = "".join(line for line in lines if not line.startswith("strace: "))
    assert os.listdir("folder") == ["out"], os.listdir("folder")
    with open("folder/out", "rb") as out:
        return run.returncode, messages, out.read()


def interrupt(out, call, number):
    """Sends the signal while the call is held up, as on a disk that takes seconds over it."""
    with start(out, f"{call}:delay_exit=2s:when=1") as run:
        wait_for(run, "(DELAYED)")
        run.send_signal(number)
        code, *rest = ending(run)

    # When the runtime raises the signal again, strace can hold that up until it has fallen back on
    # exiting with the shell's code. test/interrupt.py checks the ending with no strace.
    return (-number if code == 128 + number else code, *rest)


for out in OUTS:
    for number in SIGNALS:
        found = interrupt(out, "fdatasync,fsync", number)
        assert found == (-number, STOPPED, OLD), (out, number, found)

    for call, number, expected in (
        ("pwrite64", signal.SIGHUP, (STOPPED, OLD)),
        (RENAME, signal.SIGINT, (REPLACED, NEW)),
        ("fsync", signal.SIGTERM, (REPLACED, NEW)),
    ):
        found = interrupt(out, call, number)
        assert found == (-number, *expected), (out, call, found)

for out in OUTS:
    for call, expected in (
        ("pwrite64", (FAILED, OLD)),
        ("fdatasync", (FAILED, OLD)),
        (RENAME, (FAILED, OLD)),
        ("fsync", (REPLACED + FAILED, NEW)),
    ):
        with start(out, f"{call}:error=EIO") as run:
            assert (found := ending(run)) == (3, *expected), (out, call, found)

# The report comes once OUT is replaced. Its disk may be full, or its reader may stall or go away.
with open("long", "wb") as scan:
    scan.write(random.Random(1).randbytes(50_000))  # Its report is 2 MB, which no pipe holds.

for out in OUTS:
    with open("/dev/full", "w") as full, start(out, stdout=full) as run:
        message = 'steady: can\'t write the output: "standard output": the disk is full\n'
        assert (found := ending(run)) == (3, REPLACED + message, NEW), (out, found)

    reader, writer = os.pipe()
    long_report = "long --width 1 --height 1 --cut-threshold 100 --top 50000"
    with start(out, arguments=long_report, stdout=writer) as run:
        select.select([reader], [], [])
        run.send_signal(signal.SIGINT)
        run.wait(timeout=10)
        assert (found := ending(run)[:2]) == (-signal.SIGINT, REPLACED), (out, found)

    os.close(reader)
    with start(out, stdout=writer) as run:
        assert (found := ending(run)) == (-signal.SIGPIPE, REPLACED, NEW), (out, found)
    os.close(writer)
