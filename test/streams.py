#!/usr/bin/env python3
# Leads the built program's standard streams to where its frames go, and looks at what arrives.
import os
import pty
import subprocess

FRAMES = bytes([17, 57, 20, 60, 17, 57])
OPTIONS = "--width 2 --height 1 -r 1"
with open("scan", "wb") as scan:
    scan.write(bytes([10, 50, 30, 70, 10, 50]))


def read_file(name):
    with open(name, "rb") as file:
        return file.read()


def type_in(line):
    """Runs a line as from a terminal, where nohup joins standard error to standard output."""
    screen, terminal = pty.openpty()
    code = subprocess.call(line, shell=True, stdin=terminal, stdout=terminal, stderr=terminal)
    os.close(terminal)
    os.close(screen)
    return code


wrong = []
for line in ("nohup {} > out", "{} > out 2>&1", "{} 2>&1 | cat > out"):
    code = type_in(line.format(f'"$PROGRAM" scan - {OPTIONS}'))
    if (code, read_file("out")) != (0, FRAMES):
        wrong.append(f"{line}: exit code {code}, and {len(read_file('out'))} bytes")

assert not wrong, f"{len(wrong)} cases:\n" + "\n".join(wrong)
