#!/usr/bin/env python3
# Runs a film of a feature's length through the built program. Its frames are tiny, so that any work
# which grows faster than the film stands out. Times are the processor's, and only compared.
import os
import random
import subprocess

LENGTH = 200_000


def seconds_for(options):
    before = os.times()
    command = [os.environ["PROGRAM"], *f"scan out --width 4 --height 4 {options}".split()]
    env = {**os.environ, "STET_CORES": "1"}
    subprocess.run(command, stdout=subprocess.DEVNULL, check=True, env=env)
    return os.times().children_user - before.children_user


random.seed(1)
with open("scan", "wb") as scan:
    scan.write(random.randbytes(16 * LENGTH))

usual = seconds_for("--cut-threshold 100")
listing_all = seconds_for(f"--cut-threshold 100 --top {LENGTH}")
assert listing_all < 3 * usual, f"{listing_all:.1f} s, against {usual:.1f} s"
