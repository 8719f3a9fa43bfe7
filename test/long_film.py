#!/usr/bin/env python3
# Runs a film of a feature's length through the built program. Its frames are tiny, so that any work
# which grows faster than the film stands out. Times are the processor's, and only compared.
import math
import os
import random
import resource
import shutil
import signal

from program import run, write_file

LENGTH = 200_000
SCENE_LENGTH = 10

# None of these adds more than a little to what a frame needs, so none may take much longer.
EXTREMES = (
    f"--top {LENGTH}",
    "--radius 65535",
    "--cut-threshold 0",
    "--cuts short_marks",
    "--cuts long_marks",
)
SLACK = 3


def used_seconds():
    return os.times().children_user + os.times().children_system


def seconds_for(extreme="", limit=resource.RLIM_INFINITY):
    """Returns none if the run is stopped for passing the limit."""
    options = f"--width 4 --height 4 {extreme}"
    if "--cuts" not in extreme:
        options += " --cuts cuts"
    if "--cut-threshold" not in extreme:
        options += " --cut-threshold 100"

    before = used_seconds()
    ended = run(
        f"scan out {options}",
        cores=1,
        prepare=lambda: resource.setrlimit(resource.RLIMIT_CPU, (limit, limit)),
    )
    if ended.returncode == -signal.SIGKILL:
        return None

    assert ended.returncode == 0, (options, ended.stderr)
    return used_seconds() - before


random.seed(1)
write_file("scan", random.randbytes(16 * LENGTH))
with open("cuts", "w") as cuts:
    cuts.writelines(f"{frame}\n" for frame in range(0, LENGTH, SCENE_LENGTH))

# These have the same cuts, and 60,000 other marks in no order. The long ones overlap.
for name, size in (("short_marks", 1), ("long_marks", LENGTH // 2)):
    shutil.copy("cuts", name)
    with open(name, "a") as marks:
        for kind in ("bad", "hold", "join"):
            for first in random.sample(range(LENGTH - size), 20_000):
                marks.write(f"{kind} {first}-{first + size - 1}\n")

usual = seconds_for()
slow = [extreme for extreme in EXTREMES if seconds_for(extreme, math.ceil(SLACK * usual)) is None]
assert not slow, f"over {SLACK} times the usual {usual:.1f} s: {slow}"
