#!/usr/bin/env python3
# Stops the built program, or makes it fail, at each step of saving and reporting. A run that
# doesn't exit with 0 has to leave OUT as it was, or else say that it was replaced.
#
# On the simulated machine, even a call that blocks notices a signal. So this holds up the real
# calls, and needs strace. It sends the signals itself: strace would send one to just the thread
# that flushes, which takes none.
import os
import random
import select
import signal

import program
from program import (
    OLD, OUTS, PULSE, PULSE_OPTIONS, STEADIED, STOP_SIGNALS, STOPPED, make_outs, read_file,
    save_old, wait_until, write_file,
)

RENAME = "?renameat,renameat2"
FAILED = b'steady: can\'t write the output: "folder/out": the system reported an error\n'
CLOSED = b'steady: can\'t write the output: "standard output": it\'s closed\n'
REPLACED = b"steady: OUT was replaced\n"

make_outs()
write_file("scan", PULSE)


def start(out, injection=None, arguments=f"scan {PULSE_OPTIONS}", **options):
    save_old()
    write_file("calls", b"")
    tracing = f"strace -D -f -o calls -e inject={injection}" if injection else ""
    return program.start(f"{arguments} {out}", under=tracing, **options)


def ending(run):
    """Returns the exit code, the messages and what OUT holds. Nothing may be left beside it."""
    lines = run.communicate()[1].splitlines(keepends=True)
    messages = b"".join(line for line in lines if not line.startswith(b"strace: "))
    assert os.listdir("folder") == ["out"], os.listdir("folder")
    return run.returncode, messages, read_file("folder/out")


def interrupt(out, call, number, **options):
    """Sends the signal while the call is held up, as on a disk that takes seconds over it."""
    with start(out, f"{call}:delay_exit=2s:when=1", **options) as run:
        wait_until(run, lambda: b"(DELAYED)" in read_file("calls"))
        run.send_signal(number)
        code, *rest = ending(run)

    # When the runtime raises the signal again, strace can hold that up until it has fallen back on
    # exiting with the shell's code. test/signal_while_writing.py checks it with no strace.
    return (-number if code == 128 + number else code, *rest)


def ignore_sigpipe():
    signal.signal(signal.SIGPIPE, signal.SIG_IGN)


for out in OUTS:
    for number in STOP_SIGNALS:
        found = interrupt(out, "fdatasync,fsync", number)
        assert found == (-number, STOPPED, OLD), (out, number, found)

    for call, number, expected in (
        ("pwrite64", signal.SIGHUP, (STOPPED, OLD)),
        (RENAME, signal.SIGINT, (REPLACED, STEADIED)),
        ("fsync", signal.SIGTERM, (REPLACED, STEADIED)),
    ):
        found = interrupt(out, call, number)
        assert found == (-number, *expected), (out, call, found)

# A signal that comes too late to stop the save doesn't keep the report from being printed.
with open("report", "wb") as report:
    found = interrupt("folder/out", "fsync", signal.SIGINT, stdout=report)
assert found == (-signal.SIGINT, REPLACED, STEADIED) and read_file("report").count(b"\n") == 6

for out in OUTS:
    for call, expected in (
        ("pwrite64", (FAILED, OLD)),
        ("fdatasync", (FAILED, OLD)),
        (RENAME, (FAILED, OLD)),
        ("fsync", (REPLACED + FAILED, STEADIED)),
    ):
        with start(out, f"{call}:error=EIO") as run:
            assert (found := ending(run)) == (3, *expected), (out, call, found)

# The report comes once OUT is replaced. Its disk may be full, or its reader may stall or go away.
write_file("long", random.Random(1).randbytes(50_000))  # Its report is 2 MB, which no pipe holds.

for out in OUTS:
    with open("/dev/full", "w") as full, start(out, stdout=full) as run:
        message = b'steady: can\'t write the output: "standard output": the disk is full\n'
        assert (found := ending(run)) == (3, REPLACED + message, STEADIED), (out, found)

    reader, writer = os.pipe()
    long_report = "long --width 1 --height 1 --cut-threshold 100 --top 50000"
    with start(out, arguments=long_report, stdout=writer) as run:
        select.select([reader], [], [])
        run.send_signal(signal.SIGINT)
        run.wait(timeout=10)
        assert (found := ending(run)[:2]) == (-signal.SIGINT, REPLACED), (out, found)

    os.close(reader)
    with start(out, stdout=writer) as run:
        assert (found := ending(run)) == (-signal.SIGPIPE, REPLACED, STEADIED), (out, found)
    with start(out, stdout=writer, prepare=ignore_sigpipe) as run:
        assert (found := ending(run)) == (3, REPLACED + CLOSED, STEADIED), (out, found)
    os.close(writer)

# The report's reader may also have gone when OUT is a stream, or a file that's written in place.
reader, writer = os.pipe()
os.close(reader)
in_place = os.open("film", os.O_WRONLY | os.O_CREAT)
for out, prepare, expected in (
    ("/dev/null", None, (-signal.SIGPIPE, b"")),
    ("/dev/null", ignore_sigpipe, (3, CLOSED)),
    (f"/dev/fd/{in_place}", None, (3, CLOSED)),
):
    with start(out, stdout=writer, prepare=prepare, pass_fds=[in_place]) as run:
        assert (found := ending(run)) == (*expected, OLD), (out, found)
