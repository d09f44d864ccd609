#!/usr/bin/env python3
# Previews levels whose maps are nearly all empty. That should take about as long as the same rooms
# do in one line, since it prints about as much.
from helpers import HEADER, drawn, run_level

ARM = 5000
WIDTH, HEIGHT = 7, 5
DOORS = [("N", 0, -1), ("S", 0, 1), ("W", -1, 0), ("E", 1, 0)]


def time_preview(rooms, expected):
    run = run_level(HEADER + rooms)
    assert run.stdout == "".join(line + "\n" for line in expected)
    return run.seconds


# Puts a room at each (column, row), checks the preview, and returns the time that it took.
def preview(places, pin=(0, 0)):
    text, taken = [], set(places)
    expected = [[] for _ in range(HEIGHT * (max(row for _, row in places) + 1))]
    for column, row in sorted(places):
        text.append(f"room r{column}_{row}\n")
        if (column, row) == (0, 0) and pin != (0, 0):
            text.append(f"at {pin[0]} {pin[1]}\n")
        side = dict.fromkeys("NSWE", "#")
        for glyph, dx, dy in DOORS:
            if (column + dx, row + dy) in taken:
                side[glyph] = glyph
                text.append(f"door {glyph} d{2 * column + dx}_{2 * row + dy}\n")
        drawing = "###{N}### #.....# {W}.....{E} #.....# ###{S}###".format(**side).split()
        text.append(drawn(drawing))
        for y, line in enumerate(drawing):
            expected[row * HEIGHT + y].append(line)
    lines = [""] * pin[1] + [" " * pin[0] + "".join(line) for line in expected]
    return time_preview("".join(text), lines)


in_line = preview([(column, 0) for column in range(2 * ARM + 1)])

# One arm runs south, and the other runs east from its top, from its middle or from its bottom.
south = [(0, row) for row in range(ARM + 1)]
sprawling = {
    f"an arm at row {row}": (south + [(1 + column, row) for column in range(ARM)], (0, 0))
    for row in (0, ARM // 2, ARM)
}

# A pin makes rows with no square at all, and one room can sprawl by itself.
sprawling["a far pin"] = ([(column, 0) for column in range(2 * ARM + 1)], (9999, 9999))
times = {shape: preview(*level) for shape, level in sprawling.items()}
rows = ["#" * (ARM * WIDTH)] + ["#", ""] * (ARM * HEIGHT // 2) + ["#"]
times["one room"] = time_preview("room bent\n" + drawn(rows), rows)

slow = [f"{time:.2f} s with {shape}" for shape, time in times.items() if time >= 5 * in_line]
assert not slow, f"{', '.join(slow)}, but {in_line:.2f} s in a line"
