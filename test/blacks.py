#!/usr/bin/env python3
# Fades a large picture in, inside a black border. A run with --black is compared with one without,
# pixel for pixel, and its report with the changes that it made.
import itertools
import random

import plain
from program import decode, encode, steady, write_file

WIDTH, HEIGHT, BORDER = 811, 547, 24
PIXELS = WIDTH * HEIGHT

# The first picture is darker than the border, and would pull the second's shadows below it.
EXPOSURES = [(0.0, 0), (0.2, 10), (0.5, 10), (0.6, 0)]


def make_frame(scale, gain, lift):
    """A grainy ramp from level 0, or from `lift`, in a border at levels 8 and 9."""
    return [
        int(scale * (lift + gain * (240 * (x - BORDER) / WIDTH + 10 * random.random())))
        if BORDER <= x < WIDTH - BORDER and BORDER <= y < HEIGHT - BORDER
        else int(scale * (8 + 2 * random.random()))
        for y in range(HEIGHT)
        for x in range(WIDTH)
    ]


def check(depth):
    scale = 1 << depth - 8
    black = 10 * scale - 1
    frames = [make_frame(scale, *exposure) for exposure in EXPOSURES]
    write_file("scan", encode(depth, frames))

    options = f"--width {WIDTH} --height {HEIGHT} --depth {depth} -r 2 --cut-threshold 100"
    usual = decode(depth, steady("out", options, cores=4)[0])
    kept, pulses, stops = [], 0, 0
    for number, frame in enumerate(frames):
        pairs = list(zip(frame, usual[number * PIXELS:]))
        floor = max(level for level in frame if level <= black)
        pulses += sum(old <= black < new for old, new in pairs)
        stops += sum(old > black and new < floor for old, new in pairs)
        kept.append([old if old <= black else max(new, floor) for old, new in pairs])

    assert pulses > 1000 and stops > 1000, "the film has to need both parts of the rule"
    expected = encode(depth, kept)
    report = "4 frames in 1 scene\n" + plain.list_corrections(frames, kept)
    for out, cores in itertools.product(("out", "-"), (1, 4)):
        case = f"depth {depth}, {cores} cores, to {out}"
        written, printed = steady(out, f"{options} --black {black}", cores)
        assert written == expected, f"{case}: wrong pixels"
        assert printed == report, f"{case}: expected {report!r}, got {printed!r}"


random.seed(1)
for depth in (8, 10, 16):
    check(depth)
