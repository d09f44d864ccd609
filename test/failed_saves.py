#!/usr/bin/env python3
# Makes $PROGRAM's saves of large files fail, and checks that the last good output is left alone.
import os
import subprocess

HEADER = "legend\nwall #\nfloor .\ncreature g goblin\ntile wall\n|???\n|?#?\n|???\nroom cell\n"
CELL = "|###\n|#g#\n|###\n"


def start_save(room, folder, **options):
    with open("level", "w") as level:
        level.write(HEADER + room)
    command = [os.environ["PROGRAM"], "level", "--out", folder]
    return subprocess.Popen(command, stderr=subprocess.PIPE, text=True, **options)


def contents(folder):
    return {e.name: open(e, "rb").read() if e.is_file() else None for e in os.scandir(folder)}


assert start_save(CELL, "out").wait() == 0
os.remove("out/preview.txt")
os.mkdir("out/preview.txt")
before = contents("out")
run = start_save("at 6000 6000\n" + CELL, "out")
assert "preview.txt" in run.communicate()[1] and run.returncode == 3
assert contents("out") == before, "a folder in the preview's place changed the other files"
