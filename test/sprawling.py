#!/usr/bin/env python3
# Previews levels whose maps are nearly all empty. That should take about as long as the same rooms
# do in one line, since it prints about as much.
import os
import resource
import subprocess

ARM = 5000
WIDTH, HEIGHT = 7, 5
HEADER = "legend\nwall #\nfloor .\ntile rock\n|???\n|?#?\n|???\n"
DOORS = [("N", 0, -1), ("S", 0, 1), ("W", -1, 0), ("E", 1, 0)]


def cpu_seconds():
    usage = resource.getrusage(resource.RUSAGE_CHILDREN)
    return usage.ru_utime + usage.ru_stime


# Puts a room at each (column, row), checks the preview, and returns the time that it took.
def preview(places):
    text, taken = [HEADER], set(places)
    expected = [[] for _ in range(HEIGHT * (max(row for _, row in places) + 1))]
    for column, row in sorted(places):
        text.append(f"room r{column}_{row}\n")
        side = dict.fromkeys("NSWE", "#")
        for glyph, dx, dy in DOORS:
            if (column + dx, row + dy) in taken:
                side[glyph] = glyph
                text.append(f"door {glyph} d{2 * column + dx}_{2 * row + dy}\n")
        drawing = "###{N}### #.....# {W}.....{E} #.....# ###{S}###".format(**side).split()
        for y, line in enumerate(drawing):
            text.append(f"|{line}\n")
            expected[row * HEIGHT + y].append(line)
    with open("level", "w") as level:
        level.writelines(text)
    start = cpu_seconds()
    printed = subprocess.check_output([os.environ["PROGRAM"], "level"], text=True)
    assert printed == "".join("".join(line) + "\n" for line in expected)
    return cpu_seconds() - start


in_line = preview([(column, 0) for column in range(2 * ARM + 1)])
bent = preview([(0, row) for row in range(ARM + 1)] + [(1 + column, 0) for column in range(ARM)])
assert bent < 5 * in_line, f"{bent:.2f} s for an L, {in_line:.2f} s in a line"
