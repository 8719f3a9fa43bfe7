#!/usr/bin/env python3
# Looks for patterns in the built program's dithering. It only measures the frames that come out,
# and knows nothing of how tied pixels are ordered.
import array
import os
import subprocess

REACH, BLOCK = 8, 32

# An offset upward pairs the same pixels as its opposite.
OFFSETS = [(x, y) for y in range(REACH + 1) for x in range(-REACH, REACH + 1) if (y, x) > (0, 0)]


def steady_first(first, second, width, depth):
    """Returns the rows of the first of two frames, which moves a third of the way to the second."""
    kind = "B" if depth == 8 else "H"
    with open("scan", "wb") as scan:
        array.array(kind, first + second).tofile(scan)

    options = f"--width {width} --height {len(first) // width} --depth {depth} --cut-threshold 100"
    command = [os.environ["PROGRAM"], "scan", "-", "-r", "1", *options.split()]
    film = array.array(kind, subprocess.run(command, capture_output=True, check=True).stdout)
    return [film[at:at + width] for at in range(0, len(first), width)]


def find_streaks(marks, width):
    """`marks` has a byte for each pixel, which is 1 if it's one of the lighter ones."""
    height = len(marks) // width
    bits = int(marks.translate(bytes.maketrans(b"\0\1", b"01"))[::-1], 2)
    row_starts = int("1".rjust(width, "0") * height, 2)
    for x, y in OFFSETS:
        paired = ((row_starts << width - max(x, 0)) - (row_starts << max(-x, 0))) >> y * width
        unlike = ((bits ^ bits >> y * width + x) & paired).bit_count() / paired.bit_count()
        if unlike < 0.4:
            return f"{1 - unlike:.0%} of the pairs at ({x}, {y}) are alike"


def find_patches(marks, width):
    """Counts the block at every position at once, in a number that has 16 bits for each."""
    wide = bytearray(2 * len(marks))
    wide[::2] = marks
    sums = int.from_bytes(wide, "little")
    for step in (1, 2, 4, 8, 16):
        sums += sums >> 16 * step
        sums += sums >> 16 * step * width

    counts = array.array("H", sums.to_bytes(len(wide), "little"))
    for y in range(len(marks) // width - BLOCK + 1):
        row = counts[y * width:(y + 1) * width - BLOCK + 1]
        for count in (min(row), max(row)):
            if not 0.4 <= count / BLOCK**2 <= 0.6:
                return f"the block at ({row.index(count)}, {y}) is {count / BLOCK**2:.0%} light"


def check_gray_card(width, height):
    half = width * height // 2
    rows = steady_first([65] * 2 * half, [65] * half + [68] * half, width, 8)
    marks = bytes(level - 65 for row in rows for level in row)
    assert marks.count(0) == marks.count(1) == half
    return find_streaks(marks, width) or find_patches(marks, width)


cases = [(check_gray_card, *size) for size in ((720, 576), (610, 576), (1920, 1080))]
wrong = [f"{check.__name__}{args}: {fault}" for check, *args in cases if (fault := check(*args))]
assert not wrong, f"{len(wrong)} of {len(cases)} cases:\n" + "\n".join(wrong)
