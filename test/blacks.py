#!/usr/bin/env python3
# Fades a large picture in, inside a black border. A run with --black is compared with one without,
# pixel for pixel, and its report with the changes that it made.
import array
import itertools
import os
import random
import subprocess

WIDTH, HEIGHT, BORDER = 811, 547, 24
PIXELS = WIDTH * HEIGHT

# The first picture is darker than the border, and would pull the second's shadows below it.
EXPOSURES = [(0.0, 0), (0.2, 10), (0.5, 10), (0.6, 0)]


def make_frame(scale, gain, lift):
    """A grainy ramp from level 0, or from `lift`, in a border at levels 8 and 9."""
    return [
        int(scale * (lift + gain * (240 * (x - BORDER) / WIDTH + 10 * random.random())))
        if BORDER <= x < WIDTH - BORDER and BORDER <= y < HEIGHT - BORDER
        else int(scale * (8 + 2 * random.random()))
        for y in range(HEIGHT)
        for x in range(WIDTH)
    ]


def steady(out, options, cores="4"):
    """Returns the film and the report."""
    command = [os.environ["PROGRAM"], "scan", out, *options.split()]
    env = {**os.environ, "STET_CORES": cores}
    run = subprocess.run(command, capture_output=True, check=True, env=env)
    if out == "-":
        return run.stdout, run.stderr.decode()
    with open(out, "rb") as file:
        return file.read(), run.stdout.decode()


def check(depth):
    scale, kind = 1 << depth - 8, "B" if depth == 8 else "H"
    black = 10 * scale - 1
    frames = [make_frame(scale, *exposure) for exposure in EXPOSURES]
    with open("scan", "wb") as scan:
        array.array(kind, itertools.chain(*frames)).tofile(scan)

    options = f"--width {WIDTH} --height {HEIGHT} --depth {depth} -r 2 --cut-threshold 100"
    usual = array.array(kind, steady("out", options)[0])
    expected, rows, pulses, stops = array.array(kind), [], 0, 0
    for number, frame in enumerate(frames):
        pairs = list(zip(frame, usual[number * PIXELS:]))
        floor = max(level for level in frame if level <= black)
        pulses += sum(old <= black < new for old, new in pairs)
        stops += sum(old > black and new < floor for old, new in pairs)
        kept = [old if old <= black else max(new, floor) for old, new in pairs]
        expected.extend(kept)
        moves = [new - old for old, new in zip(frame, kept)]
        rows.append((-sum(map(abs, moves)), number, sum(moves), max(map(abs, moves))))

    assert pulses > 1000 and stops > 1000, "the film has to need both parts of the rule"
    lines = [
        f"{number:9} {-total / PIXELS:9.2f} {net / PIXELS:+9.2f} {peak:9}"
        for total, number, net, peak in sorted(rows)
        if total != 0
    ]
    for out, cores in itertools.product(("out", "-"), ("1", "4")):
        case = f"depth {depth}, {cores} cores, to {out}"
        film, report = steady(out, f"{options} --black {black}", cores)
        assert film == expected.tobytes(), f"{case}: wrong pixels"
        assert report.splitlines()[3:] == lines, f"{case}: expected {lines}, got {report}"


random.seed(1)
for depth in (8, 10, 16):
    check(depth)
