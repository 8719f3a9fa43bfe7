#!/usr/bin/env python3
# Measures the peak memory of $PROGRAM as the film, the frame and the radius grow, and holds it to
# rule 7 in NOTES.md. Run it by hand on Linux, in an empty folder with 10 GB free. It takes about
# ten minutes, and the numbers depend a little on the machine. None of its files needs the rule's
# extra 4 MB, so they aren't given it.
import math
import os
import random
import subprocess
import time

MB = 1 << 20

# How much two runs of the same size may differ, as the cores drift apart.
NOISE = {8: 4 * MB, 9: 4 * MB, 10: 4 * MB, 16: 16 * MB}

# This includes the mark's line in the list, and any line that it adds to the report.
PER_MARK = 64

# A cut or a correction in the report.
PER_LINE = 40


def frame_bytes(width, height, depth):
    return width * height * (1 if depth == 8 else 2)


def write_film(width, height, depth, length):
    """Grain over the whole range, in which no two nearby frames have the same histogram."""
    size = frame_bytes(width, height, depth)
    grain = bytearray(random.randbytes(size + 2 * length))
    if depth > 8:
        grain[1::2] = grain[1::2].translate(bytes(high % (1 << depth - 8) for high in range(256)))
    with open("scan", "wb") as scan:
        for number in range(length):
            dark = size // 200 * (number % 3) * 2
            scan.write(bytes(dark) + grain[2 * number + dark:2 * number + size])


def write_widened(width, height, depth, length):
    """A grainy, flickering scan of 8 bits that's been widened to 16. Nearly every level of a target
    divides a tie, so a frame's plan is about as large as one can be."""
    picture = bytes(
        int(120 + 70 * math.sin(9 * x / width) * math.cos(7 * y / height))
        for y in range(height) for x in range(width)
    )
    size = len(picture)
    grain = random.randbytes(size + length).translate(bytes(level % 24 for level in range(256)))
    frame = bytearray(frame_bytes(width, height, depth))
    with open("scan", "wb") as scan:
        for number in range(length):
            gain = random.uniform(0.8, 1.2)
            lit = picture.translate(bytes(min(int(level * gain), 230) for level in range(256)))

            # No byte's sum carries into the next.
            total = int.from_bytes(lit, "big") + int.from_bytes(grain[number:number + size], "big")
            frame[::2] = frame[1::2] = total.to_bytes(size, "big")
            scan.write(frame)


def for_radius(depth, radius):
    """Two histograms for each step, and a few hundred bytes that go with each."""
    return 2 * radius * ((4 << depth) + 512)


def limit(width, height, depth, radius, cores, out):
    tables = (16 + cores * (12 if depth > 10 else 4)) * MB
    for_stream = (24 + 8 * cores) * MB if out == "-" and depth > 10 else 0
    return frame_bytes(width, height, depth) + for_radius(depth, radius) + tables + for_stream


def peak(
    width, height, depth, length, radius=5, cores=4, out="out", is_black=False, marks=(),
    threshold=100, top=10, write=write_film,
):
    if is_black:
        with open("scan", "wb") as scan:
            scan.truncate(length * frame_bytes(width, height, depth))
    else:
        write(width, height, depth, length)

    options = f"--width {width} --height {height} --depth {depth} -r {radius}"
    options += f" --cut-threshold {threshold} --top {top}"
    with open("marks", "w") as file:
        file.writelines(f"{mark}\n" for mark in marks)
    options += " --cuts marks"
    command = [os.environ["PROGRAM"], "scan", out, *options.split()]
    env = {**os.environ, "STET_CORES": str(cores)}

    # The reader of a stream starts late, so that any work which could pile up does.
    reader = subprocess.Popen("sleep 2; cat > /dev/null", shell=True, stdin=subprocess.PIPE)
    run = subprocess.Popen(command, stdout=reader.stdin, stderr=reader.stdin, env=env)
    with reader, run:
        most = 0
        while run.poll() is None:
            # The count that wait4 gives would include this script's own memory.
            with open(f"/proc/{run.pid}/status") as status:
                most = max([most] + [int(row.split()[1]) << 10 for row in status if "VmHWM" in row])
            time.sleep(0.001)

    lines = min(top, length) + (length if threshold < 100 else 0)
    allowed = limit(width, height, depth, radius, cores, out)
    allowed += PER_MARK * len(marks) + PER_LINE * lines
    print(
        f"{width}x{height}, {depth} bits, {length} frames, radius {radius}, {cores} cores,",
        f"{len(marks)} marks, {lines} lines, to {out}: {most / MB:.1f} MB of {allowed / MB:.0f}",
    )
    assert run.returncode == 0 and 0 < most <= allowed
    return most


random.seed(1)

# A longer film takes no more.
assert peak(4, 4, 8, 1_000_000) <= peak(4, 4, 8, 10_000) + NOISE[8]
for depth in (8, 16):
    for out in ("out", "-"):
        short, long = (peak(640, 480, depth, length, out=out) for length in (100, 1500))
        assert long <= short + NOISE[depth]

# Nor does a long range, even if none of it can be repaired. Many marks take a little each.
ranges = ("bad 0-999999", "hold 0-99999", "join 0-999999")
assert peak(4, 4, 8, 1_000_000, marks=ranges) <= peak(4, 4, 8, 10_000) + NOISE[8]
peak(4, 4, 8, 1_000_000, radius=0, marks=[f"bad {frame}" for frame in range(0, 1_000_000, 2)])

# So does each line of the report, of either kind and on either stream. A list that doubles as it
# grows takes most just past a power of two.
for length, out in ((1_000_000, "out"), (1_100_000, "out"), (1_100_000, "-")):
    allowed = peak(1, 1, 8, length, out=out) + PER_LINE * length
    assert peak(1, 1, 8, length, out=out, top=length) <= allowed
    assert peak(1, 1, 8, length, out=out, threshold=0) <= allowed

# A larger frame takes no more than its own size, on any number of cores.
for depth in (8, 10, 16):
    for cores in (1, 8):
        peak(2048, 1556, depth, 30, cores=cores)
        peak(8192, 6224, depth, 8, cores=cores)
    peak(65_535, 100, depth, 12)

# A wider radius adds histograms, and no more than 16 MB of tallies. Those are largest for black
# frames. They just fit at each depth's first radius, and only their tables would at the next ones.
for depth, radii in (
    (8, (27, 28, 31)),
    (9, (170, 200, 512)),
    (10, (128, 145, 256)),
    (16, (15, 16, 100)),
):
    narrow = peak(2048, 1556, depth, 600, is_black=True)
    for radius in radii:
        wide = peak(2048, 1556, depth, 600, radius, is_black=True)
        assert wide <= narrow + for_radius(depth, radius) + 16 * MB + NOISE[depth]

# Plans wait for the one core that writes a stream, beside as many tallies as are ever kept.
for cores in (1, 4):
    peak(2048, 1556, 16, 200, 15, cores, "-", write=write_widened)

# Smaller frames are allowed less, though their plans are as large. Memory levels off after a few
# hundred of them, once the allocator has its spares.
for cores in (1, 2, 8):
    short, long = (
        peak(1025, 1025, 16, length, 31, cores, "-", write=write_widened) for length in (400, 1200)
    )
    assert long <= short + NOISE[16]
