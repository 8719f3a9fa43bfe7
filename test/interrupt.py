#!/usr/bin/env python3
# Stops the built program while it writes, and looks at what's left beside OUT.
import itertools
import os
import signal
import subprocess
import time

# Small frames of 16 bits are slow for their size, so a whole run would take seconds.
OPTIONS = "--width 32 --height 32 --depth 16".split()
with open("scan", "wb") as scan:
    scan.truncate(30_000 * 32 * 32 * 2)

os.mkdir("folder")
os.symlink("folder/out", "link")


def start(out, **streams):
    def restore_signals():  # A script that runs in the background may be ignoring these.
        for number in (signal.SIGINT, signal.SIGHUP):
            signal.signal(number, signal.SIG_DFL)

    command = [os.environ["PROGRAM"], "scan", out, *OPTIONS]
    env = {**os.environ, "STET_CORES": "2"}
    return subprocess.Popen(
        command, stderr=subprocess.PIPE, env=env, preexec_fn=restore_signals, **streams
    )


def interrupt(out, number, delay=0):
    """Sends the signal once there's a hidden file, and expects the run to end by it."""
    with start(out, stdout=subprocess.PIPE) as run:
        while not any(name.startswith(".") for name in os.listdir("folder")):
            assert run.poll() is None, "the run ended before it could be stopped"
            time.sleep(0.001)
        time.sleep(delay)
        run.send_signal(number)
        message = b"" if number == signal.SIGKILL else b"steady: the run was stopped\n"
        printed = run.communicate()
        assert printed == (b"", message) and run.returncode == -number, (out, number, printed)


def save_old():
    with open("folder/out", "w") as out:
        out.write("old")


def holds_old():
    with open("folder/out") as out:
        return out.read(4) == "old"


for out in ("folder/out", "link"):
    for number in (signal.SIGINT, signal.SIGTERM, signal.SIGHUP):
        interrupt(out, number)
        assert os.listdir("folder") == [], (out, number, os.listdir("folder"))

        save_old()
        interrupt(out, number, delay=0.05)
        assert os.listdir("folder") == ["out"] and holds_old(), (out, number, os.listdir("folder"))
        os.remove("folder/out")

# Nothing can clean up after SIGKILL, so the next run to that OUT does.
save_old()
interrupt("folder/out", signal.SIGKILL)
assert holds_old() and len(os.listdir("folder")) == 2
with open("small", "wb") as small:
    small.write(b"ab")

# But not if it's one of that run's inputs, by any name.
[draft] = [f"folder/{name}" for name in os.listdir("folder") if name != "out"]
os.symlink(draft, "to_draft")
wrong = []
for out, name in itertools.product(("folder/out", "link"), (draft, "to_draft", "/dev/stdin")):
    as_list = ["small", "--cuts", name]
    for inputs in ([name], as_list, [*as_list, "--cuts", "/dev/null"]):
        with open(draft, "w") as file:
            file.write("0\n")  # This is a sound scan, and a sound list of cuts.
        with open(draft) as file:
            command = [os.environ["PROGRAM"], *inputs, out, "--width=2", "--height=1"]
            run = subprocess.run(command, stdin=file, capture_output=True)
        is_kept = os.path.exists(draft)
        if not (is_kept and holds_old() and run.returncode == 2):
            wrong.append(f"{inputs} to {out}: exit code {run.returncode}, kept: {is_kept}")
assert not wrong, "\n".join(wrong)

subprocess.check_output([os.environ["PROGRAM"], "small", "folder/out", "--width=2", "--height=1"])
assert os.listdir("folder") == ["out"]


def start_drafting(out):
    """Returns a run once it has begun to write, which takes it seconds."""
    def names():
        return {entry.name for entry in os.scandir("folder") if entry.stat().st_size > 100}

    before, run = names(), start(out, stdout=subprocess.DEVNULL)
    while not names() - before:
        assert run.poll() is None, "the run ended before it could be stopped"
        time.sleep(0.001)
    return run


def run_small(out):
    command = [os.environ["PROGRAM"], "small", out, "--width=2", "--height=1"]
    assert subprocess.run(command, capture_output=True, check=True).stderr == b""


# The killed run may have been going beside another.
for out in ("folder/out", "link"):
    with start_drafting(out) as first, start_drafting(out) as second:
        second.kill()
        first.terminate()
    assert len(os.listdir("folder")) == 2
    run_small(out)
    assert os.listdir("folder") == ["out"], (out, os.listdir("folder"))

# A run that's still going keeps its file, even while it's suspended.
with start_drafting("link") as first, start_drafting("link") as second:
    second.send_signal(signal.SIGSTOP)
    first.kill()
    first.wait()
    try:
        run_small("folder/out")
        left = os.listdir("folder")
    finally:
        second.kill()
assert len(left) == 2 and any(name.endswith("-2.saving~") for name in left), left

# A run that's held up by a reader stops too, well before its grace period would have run out.
os.mkfifo("pipe")
for out in ("-", "pipe"):
    with start(out, stdout=subprocess.PIPE) as run:
        with run.stdout if out == "-" else open(out, "rb") as reader:
            reader.read(1)
            time.sleep(0.5)
            run.send_signal(signal.SIGINT)
            assert run.wait(timeout=10) == -signal.SIGINT, out
