#!/usr/bin/env python3
# Leads each thing that the built program writes to each file that it reads, by several names.
import itertools
import os
import subprocess

from program import PULSE, in_shell, read_file, write_file

LISTS = {"first": b"2\n", "middle": b"hold 0\n", "last": b"join 1\n"}
INPUTS = {"scan": PULSE, **LISTS}


def run(arguments):
    """Returns the exit code, the message, and the inputs that are no longer as they were."""
    for name, contents in INPUTS.items():
        write_file(name, contents)

    ended = subprocess.run(in_shell(arguments), shell=True, capture_output=True)
    changed = [name for name, contents in INPUTS.items() if read_file(name) != contents]
    return ended.returncode, ended.stderr.decode(), changed


# Each case has its message. There's none if standard error leads to the input.
cases = {}
lists = " ".join(f"--cuts {name}" for name in LISTS)
sound = f"--width 2 --height 1 {lists}"
assert run(f"scan out {sound}") == (0, "", [])
for name in INPUTS:
    title = "the scan" if name == "scan" else "the list of cuts"
    overwrites = f"steady: OUT would overwrite {title}\n"
    prints = f"steady: standard output goes to {title}\n"
    redirections = {">>": prints, "1<>": prints, "2>>": "", "2<>": ""}

    os.symlink(name, f"soft_{name}")
    os.link(name, f"hard_{name}")
    for alias in (name, f"soft_{name}", f"hard_{name}"):
        cases[f"scan {alias} {sound}"] = overwrites
        cases[f"scan /dev/fd/3 {sound} 3>> {alias}"] = overwrites
        for out, redirection in itertools.product(("out", "-", "/dev/stdout"), redirections):
            cases[f"scan {out} {sound} {redirection} {alias}"] = redirections[redirection]

    # These would fail for another reason too, and say so.
    for options in (sound, f"--width 4 --height 1 {lists}", f"{sound} --cut 9"):
        cases[f"scan out {options} >> {name} 2>&1"] = ""
        cases[f"scan out {options} 2>> {name}"] = ""

wrong = [f"{case}: {ending}" for case in cases if (ending := run(case)) != (2, cases[case], [])]

# A device isn't overwritten, so it may be both.
harmless = "scan /dev/null --width 2 --height 1 --cuts /dev/null > /dev/null 2>&1"
if run(harmless) != (0, "", []):
    wrong.append(f"{harmless} is refused")

assert not wrong, f"{len(wrong)} of {len(cases) + 1} cases:\n" + "\n".join(wrong)
