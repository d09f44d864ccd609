#!/usr/bin/env python3
# Compiles a field of a million floors, first without materials and then with a lake in it.
import itertools
import json

from helpers import ANY_WALL, drawn, run_level, tile

SIDE = 1000


def time_field(header, rows):
    room = "room field\nwall #\nfloor .\nfloor ~ water\n" + drawn(rows)
    return run_level(header + room, "--out", "out").seconds


# A large set of wall tiles doesn't slow the floors down.
wall_set = "".join(
    tile("rock", "".join(around[:4]) + "#" + "".join(around[4:]))
    for around in itertools.product("=-?", repeat=8)
)
field = ["#" + "." * SIDE] * SIDE
with_one, with_many = time_field(ANY_WALL, field), time_field(wall_set, field)
assert with_many < 5 * with_one, f"{with_many:.2f} s with many patterns, {with_one:.2f} s with one"

tiles = ANY_WALL + tile("moss for moss", "????.????") + tile("lake for water", "????.????")
tiles += tile("shore ( for water", "???x.????")
lake = ["#" + "." * (1 + y // 2) + "~" * (SIDE - y // 2) for y in range(SIDE)]
with_own = time_field("legend\nground moss\n" + tiles, lake)

# Nor do the floor tiles of other materials.
tiles += "".join(tile(f"t{n} for m{n}", "????.????") for n in range(5000))
with_others = time_field("legend\nground moss\n" + tiles, lake)
assert with_others < 5 * with_own, f"{with_others:.2f} s with other materials, {with_own:.2f} s without"
assert open("out/preview.txt").read().splitlines() == [row.replace(".~", ".(") for row in lake]

world = json.load(open("out/world.json"))
meant = {"#": ("wall", None), ".": ("floor", "moss"), "~": ("floor", "water")}
listed = list(zip(world["kinds"], world["materials"]))
assert [[listed[n] for n in row] for row in world["rows"]] == [[meant[c] for c in row] for row in lake]
