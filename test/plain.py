# Plain versions of rules in README.md, which several scripts compare the program with. They share
# nothing with its code. A frame is a list of levels, row by row.

HEADING = "largest corrections, in levels:\n    frame      mean     shift      peak\n"


def surroundings(frame, width):
    """Returns the sum of the eight levels around each pixel."""
    across = []
    for start in range(0, len(frame), width):
        row = frame[start:start + width]
        across += map(sum, zip(row[:1] + row[:-1], row, row[1:] + row[-1:]))
    above, below = across[:width] + across[:-width], across[width:] + across[-width:]
    return [a + b + c - own for a, b, c, own in zip(above, across, below, frame)]


def list_corrections(before, after):
    """Returns the part of the report that compares the two films."""
    rows, pixels = [], len(before[0])
    for number, (old, new) in enumerate(zip(before, after)):
        moves = [b - a for a, b in zip(old, new)]
        rows.append((-sum(map(abs, moves)), number, sum(moves), max(map(abs, moves))))
    return HEADING + "".join(
        f"{number:9} {-total / pixels:9.2f} {net / pixels:+9.2f} {peak:9}\n"
        for total, number, net, peak in sorted(rows)
        if total != 0
    )
