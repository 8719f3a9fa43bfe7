#!/usr/bin/env python3
# Changes the scan while the built program reads it, and expects the run to fail.
import itertools
import os
import random
import signal

from program import (
    OUTS, SLOW_FRAME_BYTES, SLOW_OPTIONS, encode, holds_old, make_outs, save_old, start, wait_until,
    write_file,
)

# These frames are far more than a pipe holds.
FRAME, LENGTH = SLOW_FRAME_BYTES, 3000

# Each change is at a frame that's done, or at one that hasn't been read yet.
CHANGES = {
    "a frame is added": lambda scan: os.pwrite(scan, bytes(FRAME), LENGTH * FRAME),
    "a byte is added": lambda scan: os.pwrite(scan, b"\0", LENGTH * FRAME),
    "the first frame is rewritten": lambda scan: os.pwrite(scan, b"\1", 0),
    "the last frame is rewritten": lambda scan: os.pwrite(scan, b"\1", (LENGTH - 1) * FRAME),
    "the last frame is cut off": lambda scan: os.ftruncate(scan, (LENGTH - 1) * FRAME),
}


def has_begun_a_draft():
    for name in os.listdir("folder"):
        with open(f"folder/{name}", "rb") as file:
            if name.startswith(".") and file.read(1) == b"\7":
                return True
    return False


def run_and_change(out, change):
    """Makes the change once the first frame has been written."""
    write_file("scan", b"\7" * (LENGTH * FRAME))
    os.utime("scan", (0, 0))  # So the change shows, however coarse the disk's clock is.

    with start(f"scan {out} {SLOW_OPTIONS} --radius 1", cores=2) as run:
        if out == "-":
            run.stdout.read(FRAME)
        else:
            wait_until(run, has_begun_a_draft)

        run.send_signal(signal.SIGSTOP)
        with open("scan", "r+b") as scan:
            change(scan.fileno())
        run.send_signal(signal.SIGCONT)
        run.stdout.read()
        return run.stderr.read().decode(), run.wait()


def change_between_readings(depth):
    """Changes a frame that's large enough to be read in many strips, after its first reading."""
    width, height = 1283, 821
    frames = [random.choices(range(2, 1 << depth), k=width * height) for _ in range(3)]
    write_file("scan", encode(depth, frames))

    # Frame 1 has been surveyed once frame 0 begins to come, and isn't dealt until that has gone.
    with start(f"scan - --width {width} --height {height} --depth {depth} --radius 1") as run:
        run.stdout.read(1)
        with open("scan", "r+b") as scan:
            scan.seek(len(encode(depth, [frames[0], frames[1][:5]])))
            scan.write(encode(depth, [[1]]))
        run.stdout.read()
        return run.stderr.read().decode(), run.wait()


random.seed(1)
for depth in (8, 12, 16):
    ending = change_between_readings(depth)
    assert ending == ("steady: frame 1 changed while the scan was being read\n", 1), (depth, ending)

make_outs()
wrong = []
for out, (name, change) in itertools.product(("-", *OUTS), CHANGES.items()):
    save_old()
    message = "the scan changed while it was being read"
    if name == "the last frame is cut off":
        message = f"frame {LENGTH - 1} changed while the scan was being read"

    ending = run_and_change(out, change)
    is_kept = os.listdir("folder") == ["out"] and holds_old()
    if ending != (f"steady: {message}\n", 1) or not is_kept:
        wrong.append(f"to {out}, {name}: exit code {ending[1]}")

assert not wrong, "\n".join(wrong)
