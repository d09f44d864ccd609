#!/usr/bin/env python3
# Pins a room as far out as it can go, which makes a map of 100 million squares, and checks all
# that $PROGRAM writes. The other room follows it beyond 9999.
import json
import os

from helpers import LEGEND, run_level

run_level(LEGEND + "door A a\nroom near\nat 9999 9999\n|.A\nroom far\n|Ag\n", "--out", "out")
assert open("out/preview.txt").read() == "\n" * 9999 + " " * 9999 + ".AAg\n"
assert json.load(open("out/creatures.json")) == [
    {"name": "goblin", "room": "far", "x": 10002, "y": 9999}
]

# The empty rows are counted and not parsed, which would take far longer than writing them did.
empty_row = "    [" + ",".join("0" * 10003) + "],\n"
kept = [(i, line) for i, line in enumerate(open("out/world.json")) if line != empty_row]
os.remove("out/world.json")
assert [b - a for (a, _), (b, _) in zip(kept, kept[1:]) if b - a > 1] == [10000]
world = json.loads("".join(line for _, line in kept))
assert (world["width"], world["height"]) == (10003, 10000)
assert world["rows"] == [[0] * 9999 + [1, 2, 2, 1]]
assert [(room["x"], room["y"]) for room in world["rooms"]] == [(9999, 9999), (10001, 9999)]
