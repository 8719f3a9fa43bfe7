#!/usr/bin/env python3
# Changes the scan while the built program reads it, and expects the run to fail.
import itertools
import os
import signal
import subprocess
import time

# Small frames of 16 bits are slow for their size. These are also far more than a pipe holds.
FRAME, LENGTH = 32 * 32 * 2, 3000
OPTIONS = "--width 32 --height 32 --depth 16 --radius 1".split()

# Each change is at a frame that's done, or at one that hasn't been read yet.
CHANGES = {
    "a frame is added": lambda scan: os.pwrite(scan, bytes(FRAME), LENGTH * FRAME),
    "a byte is added": lambda scan: os.pwrite(scan, b"\0", LENGTH * FRAME),
    "the first frame is rewritten": lambda scan: os.pwrite(scan, b"\1", 0),
    "the last frame is rewritten": lambda scan: os.pwrite(scan, b"\1", (LENGTH - 1) * FRAME),
    "the last frame is cut off": lambda scan: os.ftruncate(scan, (LENGTH - 1) * FRAME),
}


def has_begun_a_draft():
    for name in os.listdir("folder"):
        with open(f"folder/{name}", "rb") as file:
            if name.startswith(".") and file.read(1) == b"\7":
                return True
    return False


def run_and_change(out, change):
    """Makes the change once the first frame has been written."""
    with open("scan", "wb") as scan:
        scan.write(b"\7" * (LENGTH * FRAME))
    os.utime("scan", (0, 0))  # So the change shows, however coarse the disk's clock is.

    command = [os.environ["PROGRAM"], "scan", out, *OPTIONS]
    env = {**os.environ, "STET_CORES": "2"}
    with subprocess.Popen(command, stdout=subprocess.PIPE, stderr=subprocess.PIPE, env=env) as run:
        if out == "-":
            run.stdout.read(FRAME)
        while out != "-" and not has_begun_a_draft():
            assert run.poll() is None, "the run ended before the scan could be changed"
            time.sleep(0.001)

        run.send_signal(signal.SIGSTOP)
        with open("scan", "r+b") as scan:
            change(scan.fileno())
        run.send_signal(signal.SIGCONT)
        run.stdout.read()
        return run.stderr.read().decode(), run.wait()


os.mkdir("folder")
os.symlink("folder/out", "link")
wrong = []
for out, (name, change) in itertools.product(("-", "folder/out", "link"), CHANGES.items()):
    with open("folder/out", "w") as file:
        file.write("old")

    message = "the scan changed while it was being read"
    if name == "the last frame is cut off":
        message = f"frame {LENGTH - 1} changed while the scan was being read"

    ending = run_and_change(out, change)
    is_kept = os.listdir("folder") == ["out"] and os.path.getsize("folder/out") == len("old")
    if ending != (f"steady: {message}\n", 1) or not is_kept:
        wrong.append(f"to {out}, {name}: exit code {ending[1]}")

assert not wrong, "\n".join(wrong)
