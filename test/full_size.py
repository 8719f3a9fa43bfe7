#!/usr/bin/env python3
# Checks the rules on frames that are large enough to be read in many strips, and to fill the tables
# of counts. It works from README.md alone.
import array
import os
import random
import subprocess

WIDTH, HEIGHT = 1283, 821


def make_frame(depth, gain):
    """A grainy ramp, with a flat black bar down its left side."""
    top = (1 << depth) - 1
    return [
        0 if x < 40 else int(top * gain * (0.6 * x / WIDTH + 0.3 * y / HEIGHT + 0.1 * random.random()))
        for y in range(HEIGHT)
        for x in range(WIDTH)
    ]


def surroundings(frame):
    across = []
    for y in range(HEIGHT):
        row = frame[y * WIDTH:(y + 1) * WIDTH]
        across += map(sum, zip(row[:1] + row[:-1], row, row[1:] + row[-1:]))
    above, below = across[:WIDTH] + across[:-WIDTH], across[WIDTH:] + across[-WIDTH:]
    return [a + b + c - own for a, b, c, own in zip(above, across, below, frame)]


def check(depth):
    frames = [make_frame(depth, gain) for gain in (1.0, 0.7, 0.9)]
    frames[0] = [max(level, random.randrange(9)) for level in frames[0]]  # This divides the bar.
    kind = "B" if depth == 8 else "H"
    with open("scan", "wb") as scan:
        for frame in frames:
            array.array(kind, frame).tofile(scan)

    options = f"--width {WIDTH} --height {HEIGHT} --depth {depth} --radius 1".split()
    report = subprocess.check_output([os.environ["PROGRAM"], "scan", "out", *options], text=True)
    assert report.startswith("3 frames in 1 scene\n"), report
    with open("out", "rb") as out:
        film = array.array(kind, out.read())
    assert len(film) == 3 * WIDTH * HEIGHT

    # In order of level and then surroundings, the middle frame's pixels are the target's, in order.
    target = [(a + 2 * b + c + 2) // 4 for a, b, c in zip(*map(sorted, frames))]
    dealt = film[WIDTH * HEIGHT:2 * WIDTH * HEIGHT]
    pixels = zip(frames[1], surroundings(frames[1]), dealt)
    ranked = sorted(level << 40 | around << 16 | new for level, around, new in pixels)
    assert [pixel & 0xFFFF for pixel in ranked] == target, f"wrong levels at depth {depth}"

    # A stream, which is written in order, gets the same frames, and so does a run on one core.
    command = [os.environ["PROGRAM"], "scan", "-", *options]
    for cores in ("1", "4"):
        env = {**os.environ, "STET_CORES": cores}
        printed = subprocess.run(command, capture_output=True, check=True, env=env).stdout
        assert printed == film.tobytes(), f"wrong stream at depth {depth}"

    # Frame 1 has been surveyed once frame 0 begins to come, and isn't dealt until that has gone.
    with subprocess.Popen(command, stdout=subprocess.PIPE, stderr=subprocess.PIPE) as run:
        run.stdout.read(1)
        with open("scan", "r+b") as scan:
            scan.seek(film.itemsize * (WIDTH * HEIGHT + 5))
            scan.write(b"\1")
        run.stdout.read()
        assert run.stderr.read() == b"steady: frame 1 changed while the scan was being read\n"
    assert run.returncode == 1


random.seed(1)
for depth in (8, 12, 16):
    check(depth)
