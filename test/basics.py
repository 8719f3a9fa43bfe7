#!/usr/bin/env python3
# Tries the built program on real files: a plain run, modes and links, and a few refusals.
import os
import stat

from program import PULSE, PULSE_OPTIONS, STEADIED, read_file, run, steady, write_file


def expect_refusal(arguments, code, words=b""):
    ended = run(arguments)
    assert ended.returncode == code and words in ended.stderr, ended


write_file("scan", PULSE)
film, report = steady("out", PULSE_OPTIONS)
assert film == STEADIED and report.startswith("3 frames in 1 scene\n"), (film, report)

# A file keeps its mode, and a link stays a link.
os.chmod("out", 0o640)
assert steady("out", "--width 2 --height 1 -r 0")[0] == PULSE
assert stat.S_IMODE(os.stat("out").st_mode) == 0o640
os.symlink("out", "link")
steady("link", PULSE_OPTIONS)
assert os.path.islink("link") and read_file("out") == STEADIED

# A run that fails leaves nothing behind.
os.mkdir("empty")
expect_refusal("scan empty/out --width 1 --height 1 --depth 9", 1)
expect_refusal(f"scan empty/out/ {PULSE_OPTIONS}", 3)
assert os.listdir("empty") == []

os.mkfifo("pipe")
expect_refusal(f"pipe out {PULSE_OPTIONS}", 2, b"regular file")
expect_refusal(f"missing out {PULSE_OPTIONS}", 2, b"no such file or folder")

ended = run("--help")
assert ended.returncode == 0 and b"usage" in ended.stdout, ended
