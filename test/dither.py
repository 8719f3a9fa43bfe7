#!/usr/bin/env python3
# Looks for patterns in the built program's dithering. It only measures the frames that come out,
# and knows nothing of how tied pixels are ordered.
import array
import itertools
import random

from program import decode, encode, steady, write_file

REACH, BLOCK = 8, 32

# An offset upward pairs the same pixels as its opposite.
OFFSETS = [(x, y) for y in range(REACH + 1) for x in range(-REACH, REACH + 1) if (y, x) > (0, 0)]


def steady_first(first, second, width, depth):
    """Returns the rows of the first of two frames, which moves a third of the way to the second."""
    write_file("scan", encode(depth, [first, second]))
    options = f"--width {width} --height {len(first) // width} --depth {depth} --cut-threshold 100"
    film = decode(depth, steady("-", f"{options} -r 1")[0])
    return [film[at:at + width] for at in range(0, len(first), width)]


def find_streaks(lights, width):
    """`lights` has a byte for each pixel, which is 1 if it's one of the lighter ones."""
    height = len(lights) // width
    bits = int(lights.translate(bytes.maketrans(b"\0\1", b"01"))[::-1], 2)
    row_starts = int("1".rjust(width, "0") * height, 2)

    # Of halves, 40% of the pairs have to differ. That's four fifths of what chance would give.
    share = lights.count(1) / len(lights)
    least_unlike = 0.8 * 2 * share * (1 - share)
    for x, y in OFFSETS:
        paired = ((row_starts << width - max(x, 0)) - (row_starts << max(-x, 0))) >> y * width
        unlike = ((bits ^ bits >> y * width + x) & paired).bit_count() / paired.bit_count()
        if unlike < least_unlike:
            return f"{1 - unlike:.0%} of the pairs at ({x}, {y}) are alike"


def find_patches(lights, width):
    """Counts the block at every position at once, in a number that has 16 bits for each."""
    wide = bytearray(2 * len(lights))
    wide[::2] = lights
    sums = int.from_bytes(wide, "little")
    for step in (1, 2, 4, 8, 16):
        sums += sums >> 16 * step
        sums += sums >> 16 * step * width

    counts = array.array("H", sums.to_bytes(len(wide), "little"))
    for y in range(len(lights) // width - BLOCK + 1):
        row = counts[y * width:(y + 1) * width - BLOCK + 1]
        for count in (min(row), max(row)):
            if not 0.4 <= count / BLOCK**2 <= 0.6:
                return f"the block at ({row.index(count)}, {y}) is {count / BLOCK**2:.0%} light"


def find_bands(lights):
    size = len(lights) // 4
    for quarter in range(4):
        share = lights[quarter * size:][:size].count(1) / lights.count(1)
        if not 0.15 <= share <= 0.35:
            return f"quarter {quarter} has {share:.0%} of the lightest pixels"


def check_gray_card(width, height):
    half = width * height // 2
    rows = steady_first([65] * 2 * half, [65] * half + [68] * half, width, 8)
    lights = bytes(level - 65 for row in rows for level in row)
    assert lights.count(0) == lights.count(1) == half
    return find_streaks(lights, width) or find_patches(lights, width)


def lights_from(steps, lowest):
    return steps.translate(bytes(step >= lowest for step in range(256)))


def check_areas(width, depth, level_count, area_count, margin):
    """Flat areas of different levels, one below another, with a margin of grain around each."""
    height = 128 + 2 * random.randrange(4)
    across, down = width + 2 * margin, margin + area_count * (height + margin)
    first = [byte % 32 for byte in random.randbytes(across * down)]

    # Next to the grain, each has a rim whose darker surroundings keep it out of the tie.
    rim, areas = min(margin, 1), []
    for number in range(area_count):
        level = (1 << depth) - 72 * (number + 1)
        top = margin + number * (height + margin)
        for y in range(top - rim, top + height + rim):
            start = y * across + margin - rim
            first[start:start + width + 2 * rim] = [level] * (width + 2 * rim)
        areas.append((top, level))

    second = first.copy()
    for (top, level), y in itertools.product(areas, range(height)):
        start = (top + y) * across + margin
        second[start:start + width] = [level + 3 * (y * level_count // height)] * width

    rows = steady_first(first, second, across, depth)
    for top, level in areas:
        steps = bytes(new - level for row in rows[top:top + height] for new in row[margin:][:width])
        halves = lights_from(steps, level_count // 2)
        assert halves.count(1) == width * height // 2
        fault = find_streaks(halves, width) or find_patches(halves, width)

        # A level that few pixels get mustn't draw a pattern either.
        lightest = lights_from(steps, level_count - 1)
        if fault := fault or find_streaks(lightest, width) or find_bands(lightest):
            return fault


def check_ramp(width, is_upright):
    """Each column or each row is a tie of its own, and they mustn't line up."""
    first = [4 * (x if is_upright else y) for y in range(width) for x in range(width)]
    second = [level + 3 * (rank % 2) for rank, level in enumerate(sorted(first))]
    lights = bytes(level % 4 for row in steady_first(first, second, width, 16) for level in row)
    assert lights.count(0) == lights.count(1) == len(first) // 2
    return find_streaks(lights, width) or find_patches(lights, width)


random.seed(1)
cases = [(check_gray_card, *size) for size in ((720, 576), (610, 576), (1920, 1080))]

# An area fills the frame, or lies in a picture, alone or as one of several.
KINDS = [(count, *layout) for count in (2, 24) for layout in ((1, 0), (1, 11), (3, 3))]
for depth, kind in itertools.product(range(8, 17), KINDS):
    cases.append((check_areas, random.randrange(128, 300), depth, *kind))

USUAL_WIDTHS = (256, 512, 640, 720, 768, 1024, 1280, 1440, 1920, 1998, 2048, 3840, 4096)
widths = [*range(128, 256), *random.sample(range(256, 2000), 20), *USUAL_WIDTHS]
cases += [(check_areas, width, random.randint(8, 16), *random.choice(KINDS)) for width in widths]
cases.append((check_gray_card, 65_535, 128))
cases += itertools.product([check_ramp], (128, 250), (False, True))

wrong = [f"{check.__name__}{args}: {fault}" for check, *args in cases if (fault := check(*args))]
assert not wrong, f"{len(wrong)} of {len(cases)} cases:\n" + "\n".join(wrong)
