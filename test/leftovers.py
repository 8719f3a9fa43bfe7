#!/usr/bin/env python3
# Kills the built program while it writes, and looks at which hidden files later runs remove.
import itertools
import os
import signal

from program import (
    OUTS, SLOW_OPTIONS, holds_old, make_outs, run, save_old, start, wait_until, write_file,
    write_slow_scan,
)

SMALL_OPTIONS = "--width=2 --height=1"


def start_drafting(out):
    """Returns a run once it has begun to write, which takes it seconds."""
    def names():
        return {entry.name for entry in os.scandir("folder") if entry.stat().st_size > 100}

    before, process = names(), start(f"scan {out} {SLOW_OPTIONS}", cores=2)
    wait_until(process, lambda: names() - before)
    return process


def run_small(out):
    ended = run(f"small {out} {SMALL_OPTIONS}")
    assert (ended.returncode, ended.stderr) == (0, b""), ended


write_slow_scan()
write_file("small", b"ab")
make_outs()

# Nothing can clean up after SIGKILL, so the next run to that OUT does.
save_old()
with start_drafting("folder/out") as killed:
    killed.kill()
    assert killed.communicate() == (b"", b"") and killed.returncode == -signal.SIGKILL
assert holds_old() and len(os.listdir("folder")) == 2

# But not if it's one of that run's inputs, by any name.
[draft] = [f"folder/{name}" for name in os.listdir("folder") if name != "out"]
os.symlink(draft, "to_draft")
wrong = []
for out, name in itertools.product(OUTS, (draft, "to_draft", "/dev/stdin")):
    for inputs in (name, f"small --cuts {name}", f"small --cuts {name} --cuts /dev/null"):
        write_file(draft, b"0\n")  # This is a sound scan, and a sound list of cuts.
        with open(draft) as file:
            code = run(f"{inputs} {out} {SMALL_OPTIONS}", stdin=file).returncode
        is_kept = os.path.exists(draft)
        if not (is_kept and holds_old() and code == 2):
            wrong.append(f"{inputs} to {out}: exit code {code}, kept: {is_kept}")
assert not wrong, "\n".join(wrong)

run_small("folder/out")
assert os.listdir("folder") == ["out"]

# The killed run may have been going beside another.
for out in OUTS:
    with start_drafting(out) as first, start_drafting(out) as second:
        second.kill()
        first.terminate()
    assert len(os.listdir("folder")) == 2
    run_small(out)
    assert os.listdir("folder") == ["out"], (out, os.listdir("folder"))

# A run that's still going keeps its file, even while it's suspended.
with start_drafting("link") as first, start_drafting("link") as second:
    second.send_signal(signal.SIGSTOP)
    first.kill()
    first.wait()
    try:
        run_small("folder/out")
        left = os.listdir("folder")
    finally:
        second.kill()
assert len(left) == 2 and any(name.endswith("-2.saving~") for name in left), left
