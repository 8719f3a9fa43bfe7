#!/usr/bin/env python3
# Changes the scan while the built program reads it, and expects the run to fail.
import os
import subprocess

# Far more than a pipe holds, so a run can't get near the end until its output is read.
FRAME, LENGTH = 256 * 256, 100
COMMAND = [os.environ["PROGRAM"], "scan", "-", "--width=256", "--height=256", "--radius=1"]

with open("scan", "wb") as scan:
    scan.truncate(LENGTH * FRAME)

# The scanner is still at work, and adds a frame.
with subprocess.Popen(COMMAND, stdout=subprocess.PIPE, stderr=subprocess.PIPE) as run:
    run.stdout.read(1)
    with open("scan", "ab") as scan:
        scan.write(bytes(FRAME))
    run.stdout.read()
    message = run.stderr.read()
assert (run.returncode, message) == (1, b"steady: the scan changed while it was being read\n")
