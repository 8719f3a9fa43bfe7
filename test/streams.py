#!/usr/bin/env python3
# Leads the built program's standard streams to where its frames go, and looks at what arrives.
import errno
import itertools
import os
import pty
import socket
import subprocess
import tty

import program
from plain import HEADING
from program import PULSE, PULSE_OPTIONS, STEADIED, in_shell, read_file, write_file

REPORT = f"""3 frames in 1 scene
{HEADING}\
        1     10.00    -10.00        10
        0      7.00     +7.00         7
        2      7.00     +7.00         7
""".encode()

KINDS = ("named file", "removed file", "pipe", "named pipe", "socket", "terminal")
NAMES = {
    "stdout": ["-", "/dev/stdout", "/dev/./stdout", "/dev/fd/1", "link"],
    "stderr": ["/dev/stderr"],
}

os.symlink("/dev/stdout", "link")
write_file("scan", PULSE)


def type_in(line):
    """Runs a line as from a terminal, where nohup joins standard error to standard output."""
    screen, terminal = pty.openpty()
    code = subprocess.call(line, shell=True, stdin=terminal, stdout=terminal, stderr=terminal)
    os.close(terminal)
    os.close(screen)
    return code


def open_sink(kind):
    """Returns a descriptor to read from and one to write to. If it has a name, that's "sink"."""
    if os.path.exists("sink"):
        os.remove("sink")
    if kind == "pipe":
        return os.pipe()
    if kind == "socket":
        return [end.detach() for end in socket.socketpair()]
    if kind == "terminal":
        screen, terminal = pty.openpty()
        tty.setraw(terminal)
        return screen, terminal

    if kind == "named pipe":
        os.mkfifo("sink")
    ends = os.open("sink", os.O_CREAT | os.O_NONBLOCK), os.open("sink", os.O_WRONLY)
    if kind == "removed file":
        os.remove("sink")
    return ends


def drain(reader):
    received = b""
    try:
        while piece := os.read(reader, 4096):
            received += piece
    except OSError as error:
        assert error.errno == errno.EIO  # That's how a terminal ends.
    os.close(reader)
    return received


def run(kind, out, joined, options):
    """Returns the exit code, and all that reached the sink and each stream that isn't joined."""
    reader, writer = open_sink(kind)
    streams = {name: writer if name in joined else subprocess.PIPE for name in NAMES}
    ended = program.run(f"scan {out.format(writer)} {options}", pass_fds=[writer], **streams)
    os.close(writer)
    received = drain(reader)
    if kind == "named file":
        received = read_file("sink")  # Saving may have replaced it.

    places = {"sink": received, "stdout": ended.stdout, "stderr": ended.stderr}
    return ended.returncode, {place: got for place, got in places.items() if got}


def after_success(kind, joined):
    for name in ("stdout", "stderr"):
        if name not in joined:
            return 0, {"sink": STEADIED, name: REPORT}
    return 0, {"sink": STEADIED + REPORT if kind == "terminal" else STEADIED}


def after_failure(joined):
    message = b"steady: a cut is marked at frame 3, but the last frame is 2\n"
    return 2, {"sink" if "stderr" in joined else "stderr": message}


wrong = []
for line in ("nohup {} > out", "{} > out 2>&1", "{} 2>&1 | cat > out", "{} > out 2> out"):
    code = type_in(line.format(in_shell(f"scan - {PULSE_OPTIONS}")))
    if (code, read_file("out")) != (0, STEADIED):
        wrong.append(f"{line}: exit code {code}, and {len(read_file('out'))} bytes")

for kind, joined in itertools.product(KINDS, ([], ["stdout"], ["stderr"], ["stdout", "stderr"])):
    if not joined and kind in ("removed file", "socket"):
        # These can only be written as a standard stream.
        assert run(kind, "/dev/fd/{}", joined, PULSE_OPTIONS)[0] == 3
        continue

    outs = ["/dev/fd/{}"] + [out for name in joined for out in NAMES[name]]
    if kind.startswith("named"):
        outs.append("sink")

    endings = {
        PULSE_OPTIONS: after_success(kind, joined),
        f"{PULSE_OPTIONS} --cut 3": after_failure(joined),
    }
    for out, options in itertools.product(outs, endings):
        if (ending := run(kind, out, joined, options)) != endings[options]:
            wrong.append(f"{out} {options}, with {joined} to a {kind}: {ending}")

assert not wrong, f"{len(wrong)} cases:\n" + "\n".join(wrong)
