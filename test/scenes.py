#!/usr/bin/env python3
# Compares every pixel and the report with a plain version, on large frames that have clipped
# highlights and shadows, cuts and marks. It calls none of the program's code.
import itertools
import math
import random

import plain
from program import encode, steady, write_file

WIDTH, HEIGHT = 811, 547
PIXELS = WIDTH * HEIGHT

# The picture changes at frame 3, which has to be detected. Only its mark shows the cut at frame 5.
SHOTS = [(1, 1.3), (1, 1.1), (1, 1.2), (2, 1.1), (2, 1.3), (2, 1.2)]
SCENES = [range(0, 3), range(3, 5), range(5, 6)]
CUTS = "6 frames in 3 scenes\ncut at frame 3 (detected)\ncut at frame 5 (marked)\n"

# At the wider radius, no tally is kept until its frame's turn, so each frame is counted again.
# A run also has its bad frames, and its held ones. Frame 5 has nothing to be repaired from.
PLAIN_RUNS = [(1, (), ()), (65535, (), ())]
MARKED_RUN = (2, (1, 5), (3,))


def make_frame(depth, picture, gain):
    """Grainy waves. The gain decides how much of them is clipped to white, and to black."""
    top = (1 << depth) - 1
    across = [math.sin(picture * (1 + 7 * x / WIDTH)) for x in range(WIDTH)]
    down = [math.cos(picture * 5 * y / HEIGHT) for y in range(HEIGHT)]
    light = (0.5 + 0.3 * gain * (a + d) + 0.04 * random.random() for d in down for a in across)
    frame = [0 if value < 0 else top if value > 1 else int(top * value) for value in light]
    assert min(frame.count(0), frame.count(top)) > PIXELS // 50
    return frame


def mix(x):
    x = (x ^ x >> 16) * 0x7FEB352D % 2**32
    x = (x ^ x >> 15) * 0x846CA68B % 2**32
    return x ^ x >> 16


ORDERS = [sorted(range(16), key=lambda card: mix(16 * pick + card)) for pick in range(256)]


def shuffled(count, key):
    seed, hand_count, numbers = mix(mix(count) ^ key), (count + 15) // 16, []
    bits = (hand_count - 1).bit_length()
    for step in range(1 << bits):
        hand = step
        for shift in (0, 8, 16):
            hand = (hand + (seed >> shift)) * 0x9E3779B5 % (1 << bits)
            hand ^= hand >> bits // 2 + 1
        if hand < hand_count:
            mixed = mix(step + 1 ^ seed)
            numbers += [hand + (card ^ mixed >> 28) * hand_count for card in ORDERS[mixed % 256]]
    return [number for number in numbers if number < count]


def rank_pixels(frame, targets):
    """Returns each pixel's rank, by level and then surroundings, with ties dithered."""
    keys = [own << 20 | around for own, around in zip(frame, plain.surroundings(frame, WIDTH))]

    ranks, first = [0] * PIXELS, 0
    order = sorted(range(PIXELS), key=keys.__getitem__)
    for _, group in itertools.groupby(order, keys.__getitem__):
        tie = list(group)
        turns, last = range(len(tie)), first + len(tie) - 1

        # Shuffling is slow, and makes no difference to a tie that gets a single level.
        if last > first and any(target[first] < target[last] for target in targets):
            turns = shuffled(len(tie), first)
        for at, turn in zip(tie, turns):
            ranks[at] = first + turn
        first += len(tie)
    return ranks


def blend(in_order, number, radius, bad, held):
    scene = next(scene for scene in SCENES if number in scene)
    sums, total = [0] * PIXELS, 0
    for other in scene:
        weight = 0 if other in bad else max(radius + 1 - abs(other - number), 0)
        sums = [so_far + weight * level for so_far, level in zip(sums, in_order[other])]
        total += weight
    if number in held or total == 0:
        return in_order[number]
    return [(2 * weighted + total) // (2 * total) for weighted in sums]


def check(depth, runs):
    frames = [make_frame(depth, picture, gain) for picture, gain in SHOTS]
    write_file("scan", encode(depth, frames))

    in_order, numbers = list(map(sorted, frames)), range(len(frames))
    blends = [[blend(in_order, number, *run) for number in numbers] for run in runs]
    ranks = list(map(rank_pixels, frames, zip(*blends)))
    for (radius, bad, held), targets in zip(runs, blends):
        dealt = [[target[rank] for rank in own] for target, own in zip(targets, ranks)]
        expected = encode(depth, dealt)
        unrepaired = "not repaired: 5\n" if 5 in bad else ""
        report = CUTS + unrepaired + plain.list_corrections(frames, dealt)

        options = f"--width {WIDTH} --height {HEIGHT} --depth {depth} -r {radius} --cut 5"
        options += "".join(f" --bad={frame}" for frame in bad)
        options += "".join(f" --hold={frame}" for frame in held)
        for out, cores in itertools.product(("out", "-"), (1, 4)):
            case = f"depth {depth}, radius {radius}, {cores} cores, to {out}"
            written, printed = steady(out, options, cores)
            assert printed == report, f"{case}: expected {report!r}, got {printed!r}"
            assert written == expected, f"{case}: wrong pixels"


random.seed(1)
for depth in (8, 10, 13, 16):
    check(depth, PLAIN_RUNS + [MARKED_RUN] if depth in (8, 16) else PLAIN_RUNS)
