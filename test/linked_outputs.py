#!/usr/bin/env python3
# Puts each kind of symbolic link in the place of each output. $PROGRAM has to say so in one line,
# and write nothing.
import itertools
import os

from helpers import ANY_WALL, run_program, write

HERE = os.path.realpath(".")
NAMES = ["world.json", "creatures.json", "preview.txt"]


def compile_into(folder):
    return run_program("tiles", "out/rooms", "--out", folder, exit_code=None)


def snapshot():
    paths = [f"{folder}/{name}" for folder, subs, files in os.walk(".") for name in subs + files]
    return {path: (os.lstat(path).st_ino, os.lstat(path).st_size) for path in paths}


os.makedirs("out/sub")
os.mkdir("game")
write("tiles", ANY_WALL)
write("out/rooms", "room r\nwall #\n|#\n")
write("out/notes", "notes")
write("game/map", "map")
for at, target in [
    ("alias", "out"),
    ("out/to_game", "../game"),
    ("out/to_sub", "sub"),
    ("out/loop", "loop"),
    ("out/sub/to_rooms", "../rooms"),
    ("out/sub/to_map", f"{HERE}/game/map"),
]:
    os.symlink(target, at)

# The output folder itself may be a link.
assert compile_into("alias").returncode == 0 and open("out/preview.txt").read() == "#\n"

ELSEWHERE = [
    *("notes", "sub", ".", "nowhere", "nowhere/../..", "notes/x", "notes/../..", "loop", "x" * 300),
    *("..", "../game/map", "../nowhere", "../tiles", "../out/rooms", "to_game/map", "sub/to_map"),
    *("sub/../../tiles", "/", "/dev/null", "/dev/stdout", f"{HERE}/game/map", f"{HERE}/outer"),
    *(f"{HERE}/out", f"{HERE}/out/notes", f"{HERE}/out/../tiles", b"\xff", *NAMES),
]
TO_THE_LEVEL = ["rooms", "./rooms", "sub//../rooms", "to_sub/to_rooms", f"{HERE}/out/rooms"]
TO_THE_LEVEL.append(f"{HERE}//./out/rooms")

for folder, name, target in itertools.product(["out", "alias"], NAMES, ELSEWHERE + TO_THE_LEVEL):
    os.rename(f"out/{name}", "kept")
    os.symlink(target, f"out/{name}")
    before = snapshot()
    run = compile_into(folder)
    case = f"{folder}/{name} -> {target}: exit {run.returncode}: {run.stderr}"
    assert run.returncode == (2 if target in TO_THE_LEVEL else 3), case
    assert run.stdout == "" and run.stderr.count("\n") == 1, case
    assert f" {folder}/{name}: it's a symbolic link" in run.stderr, case
    assert snapshot() == before, case
    os.rename("kept", f"out/{name}")

# With two at once, one that leaves the folder is reported as soon as it's met, and one that stays
# in it only if nothing else is wrong.
for first, second, code, blamed in [
    ("../game/map", "rooms", 3, "world.json"),
    ("notes", "rooms", 2, "creatures.json"),
    ("notes", "../game/map", 3, "creatures.json"),
    ("notes", "notes", 3, "world.json"),
]:
    for name, target in ("world.json", first), ("creatures.json", second):
        os.remove(f"out/{name}")
        os.symlink(target, f"out/{name}")
    run = compile_into("out")
    assert run.returncode == code and f" out/{blamed}: " in run.stderr, (first, second, run.stderr)
