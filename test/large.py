#!/usr/bin/env python3
# Cuts a large world into rooms, shuffles them, and checks that $PROGRAM puts it together again.
# An argument sets how many rooms there are on a side.
import json
import random
import sys

from helpers import HEADER, drawn, run_level

SIDE = int(sys.argv[1]) if len(sys.argv) > 1 else 100
WIDTH, HEIGHT = 16, 9


def doors(column, row, is_broken=False):
    every_door = [
        ("N", f"s{column}_{row - 1}", 3, 0, row > 0),
        ("S", f"s{column}_{row}", 3, HEIGHT - 1, row < SIDE - 1),
        ("W", f"e{column - 1}_{row}", 0, 5 if is_broken else 4, column > 0),
        ("E", f"e{column}_{row}", WIDTH - 1, 4, column < SIDE - 1),
    ]
    return [door[:4] for door in every_door if door[4]]


def drawing(column, row, is_broken=False):
    rows = [["#"] * WIDTH for _ in range(HEIGHT)]
    for y in range(1, HEIGHT - 1):
        rows[y][1:-1] = "." * (WIDTH - 2)
    rows[1 + row % 7][1 + column % 14] = "g"
    for glyph, _, x, y in doors(column, row, is_broken):
        rows[y][x] = glyph
    return ["".join(squares) for squares in rows]


def level(order, broken=None, pins={}):
    text = [HEADER]
    for room in order:
        text.append(f"room r{room[0]}_{room[1]}\n")
        if room in pins:
            text.append(f"at {pins[room][0]} {pins[room][1]}\n")
        text.extend(f"door {glyph} {name}\n" for glyph, name, _, _ in doors(*room))
        text.append(drawn(drawing(*room, room == broken)))
    return "".join(text)


order = [(column, row) for column in range(SIDE) for row in range(SIDE)]
random.Random(1).shuffle(order)
run_level(level(order), "--out", "out")

expected = [
    "".join(parts)
    for row in range(SIDE)
    for parts in zip(*(drawing(column, row) for column in range(SIDE)))
]
assert open("out/preview.txt").read().splitlines() == expected

world = json.load(open("out/world.json"))
assert (world["width"], world["height"]) == (SIDE * WIDTH, SIDE * HEIGHT)
assert world["rows"] == [[{"#": 3, ".": 1, "g": 1}.get(c, 2) for c in line] for line in expected]
assert [(r["x"], r["y"]) for r in world["rooms"]] == [(c * WIDTH, r * HEIGHT) for c, r in order]
assert len(world["doors"]) == 4 * SIDE * (SIDE - 1)
assert all(expected[d["y"]][d["x"]] == d["facing"][0].upper() for d in world["doors"])

creatures = json.load(open("out/creatures.json"))
assert len(creatures) == SIDE * SIDE and all(expected[c["y"]][c["x"]] == "g" for c in creatures)

# Every room may be pinned.
pins = {(column, row): (40 + column * WIDTH, 30 + row * HEIGHT) for column, row in order}
run_level(level(order, pins=pins), "--out", "out")
assert open("out/preview.txt").read().splitlines() == [""] * 30 + [" " * 40 + s for s in expected]
world = json.load(open("out/world.json"))
assert [(r["x"], r["y"]) for r in world["rooms"]] == [pins[room] for room in order]

# A misplaced door in the first room shifts much of the world, and breaks many long loops. The
# message still names just the four doors around it.
middle = (SIDE // 2, SIDE // 2)
broken = level([middle] + [room for room in order if room != middle], broken=middle)
run = run_level(broken, "--out", "out", exit_code=1)
assert run.stderr.count(" joins ") == 4, run.stderr
assert f"e{middle[0] - 1}_{middle[1]} joins" in run.stderr, run.stderr
