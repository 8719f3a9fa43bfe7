#!/usr/bin/env python3
# Leads each thing that the built program writes to each file that it reads, by several names.
import itertools
import os
import subprocess

LISTS = {"first": b"2\n", "middle": b"hold 0\n", "last": b"join 1\n"}
INPUTS = {"scan": bytes([10, 50, 30, 70, 10, 50]), **LISTS}


def run(arguments):
    """Returns the exit code, and the inputs that are no longer as they were."""
    def holds(name, contents):
        with open(name, "rb") as file:
            return file.read() == contents

    for name, contents in INPUTS.items():
        with open(name, "wb") as file:
            file.write(contents)

    code = subprocess.run(f'"$PROGRAM" {arguments}', shell=True, capture_output=True).returncode
    return code, [name for name, contents in INPUTS.items() if not holds(name, contents)]


cases = []
lists = " ".join(f"--cuts {name}" for name in LISTS)
sound = f"--width 2 --height 1 {lists}"
assert run(f"scan out {sound}") == (0, [])
for name in INPUTS:
    os.symlink(name, f"soft_{name}")
    os.link(name, f"hard_{name}")
    for alias in (name, f"soft_{name}", f"hard_{name}"):
        cases += [f"scan {alias} {sound}", f"scan /dev/fd/3 {sound} 3>> {alias}"]
        for out, redirection in itertools.product(("out", "-"), (">>", "1<>", "2>>", "2<>")):
            cases.append(f"scan {out} {sound} {redirection} {alias}")

    # These would fail for another reason too, and say so.
    for options in (sound, f"--width 4 --height 1 {lists}", f"{sound} --cut 9"):
        cases.append(f"scan out {options} >> {name} 2>&1")
        cases.append(f"scan out {options} 2>> {name}")

wrong = [f"{case}: {ending}" for case in cases if (ending := run(case)) != (2, [])]

# A device isn't overwritten, so it may be both.
harmless = "scan /dev/null --width 2 --height 1 --cuts /dev/null > /dev/null 2>&1"
if run(harmless) != (0, []):
    wrong.append(f"{harmless} is refused")

assert not wrong, f"{len(wrong)} of {len(cases) + 1} cases:\n" + "\n".join(wrong)
