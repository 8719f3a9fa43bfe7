#!/usr/bin/env python3
# Sends the built program a signal while it's writing frames. It has to end by that signal, and
# leave OUT as it was, with nothing beside it. test/saving_steps.py tries the steps that come later.
import itertools
import os
import signal
import time

from program import (
    OUTS, SLOW_OPTIONS, STOP_SIGNALS, STOPPED, holds_old, make_outs, save_old, start, wait_until,
    write_slow_scan,
)


def interrupt(out, number, delay=0):
    """Sends the signal once there's a hidden file, and expects the run to end by it."""
    with start(f"scan {out} {SLOW_OPTIONS}", cores=2) as run:
        wait_until(run, lambda: any(name.startswith(".") for name in os.listdir("folder")))
        time.sleep(delay)
        run.send_signal(number)
        printed = run.communicate()
        assert printed == (b"", STOPPED) and run.returncode == -number, (out, number, printed)


write_slow_scan()
make_outs()
for out, number in itertools.product(OUTS, STOP_SIGNALS):
    interrupt(out, number)
    assert os.listdir("folder") == [], (out, number, os.listdir("folder"))

    save_old()
    interrupt(out, number, delay=0.05)
    assert os.listdir("folder") == ["out"] and holds_old(), (out, number, os.listdir("folder"))
    os.remove("folder/out")

# A file that's named by a descriptor is written in place, but a signal is caught even so.
with open("film", "wb") as film:
    arguments = f"scan /dev/fd/{film.fileno()} {SLOW_OPTIONS}"
    with start(arguments, cores=2, pass_fds=[film.fileno()]) as run:
        wait_until(run, lambda: os.path.getsize("film") > 0)
        run.send_signal(signal.SIGINT)
        assert run.communicate() == (b"", STOPPED) and run.returncode == -signal.SIGINT

# A run that's held up by a reader stops too, well before its grace period would have run out.
os.mkfifo("pipe")
for out in ("-", "pipe"):
    with start(f"scan {out} {SLOW_OPTIONS}", cores=2) as run:
        with run.stdout if out == "-" else open(out, "rb") as reader:
            reader.read(1)
            time.sleep(0.5)
            run.send_signal(signal.SIGINT)
            assert run.wait(timeout=10) == -signal.SIGINT, out
