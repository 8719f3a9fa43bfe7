# What the scripts share for running the built program, $PROGRAM. Each starts in an empty folder.
import array
import itertools
import os
import signal
import subprocess
import time

STOP_SIGNALS = (signal.SIGINT, signal.SIGTERM, signal.SIGHUP)
STOPPED = b"steady: the run was stopped\n"

# Three frames of two pixels, of which the second is too bright, and what they become.
PULSE = bytes([10, 50, 30, 70, 10, 50])
PULSE_OPTIONS = "--width 2 --height 1 -r 1"
STEADIED = bytes([17, 57, 20, 60, 17, 57])

# Small frames of 16 bits are slow for their size, so a run on them can be caught partway.
SLOW_OPTIONS = "--width 32 --height 32 --depth 16"
SLOW_FRAME_BYTES = 32 * 32 * 2

# These are the same file, once `make_outs` has been called.
OUTS = ("folder/out", "link")
OLD = b"old"


def start(arguments, cores=None, under="", prepare=None, **options):
    """Starts the program, `under` another if one is given. The options are those of Popen, and
    both outputs are pipes unless they say otherwise. `prepare` is called in the new process."""
    def before_start():
        for number in STOP_SIGNALS:  # A script that runs in the background may be ignoring these.
            signal.signal(number, signal.SIG_DFL)
        if prepare:
            prepare()

    command = [*under.split(), os.environ["PROGRAM"], *arguments.split()]
    env = {**os.environ, "STET_CORES": str(cores)} if cores else None
    options = {"stdout": subprocess.PIPE, "stderr": subprocess.PIPE, **options}
    return subprocess.Popen(command, env=env, preexec_fn=before_start, **options)


def run(arguments, **options):
    """Runs the program to its end. The options are those of `start`."""
    with start(arguments, **options) as process:
        printed = process.communicate()
    return subprocess.CompletedProcess(arguments, process.returncode, *printed)


def in_shell(arguments):
    """Returns a line for the shell, for a case that needs its redirections."""
    return f'"$PROGRAM" {arguments}'


def steady(out, options, cores=None):
    """Corrects the file "scan", which has to succeed, and returns the film and the report."""
    ended = run(f"scan {out} {options}", cores=cores)
    assert ended.returncode == 0, ended
    if out == "-":
        return ended.stdout, ended.stderr.decode()
    return read_file(out), ended.stdout.decode()


def wait_until(process, condition):
    while not condition():
        assert process.poll() is None, "the run ended too soon"
        time.sleep(0.001)


def read_file(name):
    with open(name, "rb") as file:
        return file.read()


def write_file(name, contents):
    with open(name, "wb") as file:
        file.write(contents)


def encode(depth, frames):
    return array.array("B" if depth == 8 else "H", itertools.chain(*frames)).tobytes()


def decode(depth, film):
    return array.array("B" if depth == 8 else "H", film)


def write_slow_scan():
    """A whole run on this scan, with SLOW_OPTIONS, would take seconds."""
    with open("scan", "wb") as scan:
        scan.truncate(30_000 * SLOW_FRAME_BYTES)


def make_outs():
    os.mkdir("folder")
    os.symlink("folder/out", "link")


def save_old():
    write_file("folder/out", OLD)


def holds_old():
    return read_file("folder/out") == OLD
