#!/usr/bin/env python3
# Compiles a field of a million floors, first without materials and then with a lake in it.
import itertools
import json
import os
import resource
import subprocess

SIDE = 1000


def cpu_seconds():
    usage = resource.getrusage(resource.RUSAGE_CHILDREN)
    return usage.ru_utime + usage.ru_stime


def tile(heading, symbols):
    return f"tile {heading}\n|{symbols[:3]}\n|{symbols[3:6]}\n|{symbols[6:]}\n"


def compile_field(header, rows):
    with open("level", "w") as level:
        level.write(header + "room field\nwall #\nfloor .\nfloor ~ water\n")
        level.writelines(f"|{row}\n" for row in rows)
    start = cpu_seconds()
    subprocess.run([os.environ["PROGRAM"], "level", "--out", "out"], check=True)
    return cpu_seconds() - start


# A large set of wall tiles doesn't slow the floors down.
rock = tile("rock", "????#????")
wall_set = "".join(
    tile("rock", "".join(around[:4]) + "#" + "".join(around[4:]))
    for around in itertools.product("=-?", repeat=8)
)
field = ["#" + "." * SIDE] * SIDE
with_one, with_many = compile_field(rock, field), compile_field(wall_set, field)
assert with_many < 5 * with_one, f"{with_many:.2f} s with many patterns, {with_one:.2f} s with one"

tiles = rock + tile("moss for moss", "????.????") + tile("lake for water", "????.????")
tiles += tile("shore ( for water", "???x.????")
lake = ["#" + "." * (1 + y // 2) + "~" * (SIDE - y // 2) for y in range(SIDE)]
with_own = compile_field("legend\nground moss\n" + tiles, lake)

# Nor do the floor tiles of other materials.
tiles += "".join(tile(f"t{n} for m{n}", "????.????") for n in range(5000))
with_others = compile_field("legend\nground moss\n" + tiles, lake)
assert with_others < 5 * with_own, f"{with_others:.2f} s with other materials, {with_own:.2f} s without"
assert open("out/preview.txt").read().splitlines() == [row.replace(".~", ".(") for row in lake]

world = json.load(open("out/world.json"))
drawn = {"#": ("wall", None), ".": ("floor", "moss"), "~": ("floor", "water")}
listed = list(zip(world["kinds"], world["materials"]))
assert [[listed[n] for n in row] for row in world["rows"]] == [[drawn[c] for c in row] for row in lake]
