#!/usr/bin/env python3
# Checks the rules on frames that are large enough to be read in many strips, and to fill the tables
# of counts. It works from README.md alone.
import random

import plain
from program import decode, encode, steady, write_file

WIDTH, HEIGHT = 1283, 821


def make_frame(depth, gain):
    """A grainy ramp, with a flat black bar down its left side."""
    top = (1 << depth) - 1
    return [
        0 if x < 40 else int(top * gain * (0.6 * x / WIDTH + 0.3 * y / HEIGHT + 0.1 * random.random()))
        for y in range(HEIGHT)
        for x in range(WIDTH)
    ]


def check(depth):
    frames = [make_frame(depth, gain) for gain in (1.0, 0.7, 0.9)]
    frames[0] = [max(level, random.randrange(9)) for level in frames[0]]  # This divides the bar.
    write_file("scan", encode(depth, frames))

    options = f"--width {WIDTH} --height {HEIGHT} --depth {depth} --radius 1"
    written, report = steady("out", options)
    assert report.startswith("3 frames in 1 scene\n"), report
    film = decode(depth, written)
    assert len(film) == 3 * WIDTH * HEIGHT

    # In order of level and then surroundings, the middle frame's pixels are the target's, in order.
    target = [(a + 2 * b + c + 2) // 4 for a, b, c in zip(*map(sorted, frames))]
    dealt = film[WIDTH * HEIGHT:2 * WIDTH * HEIGHT]
    pixels = zip(frames[1], plain.surroundings(frames[1], WIDTH), dealt)
    ranked = sorted(level << 40 | around << 16 | new for level, around, new in pixels)
    assert [pixel & 0xFFFF for pixel in ranked] == target, f"wrong levels at depth {depth}"

    # A stream, which is written in order, gets the same frames, and so does a run on one core.
    for cores in (1, 4):
        assert steady("-", options, cores)[0] == written, f"wrong stream at depth {depth}"


random.seed(1)
for depth in (8, 12, 16):
    check(depth)
