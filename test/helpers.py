# What the scripts share. With no #! line, it isn't run as a test.
import os
import resource
import subprocess

PROGRAM = os.environ["PROGRAM"]
LEGEND = "legend\nwall #\nfloor .\ncreature g goblin\n"


def tile(heading, symbols):
    return f"tile {heading}\n|{symbols[:3]}\n|{symbols[3:6]}\n|{symbols[6:]}\n"


ANY_WALL = tile("rock", "????#????")

# All that a level needs, apart from its rooms and their doors.
HEADER = LEGEND + ANY_WALL


def drawn(rows):
    return "".join(f"|{row}\n" for row in rows)


def write(path, text):
    with open(path, "w") as file:
        file.write(text)


def cpu_seconds():
    usage = resource.getrusage(resource.RUSAGE_CHILDREN)
    return usage.ru_utime + usage.ru_stime


# Runs the program, and checks its exit code unless that's None. The result has its `seconds` too.
def run_program(*args, exit_code=0):
    start = cpu_seconds()
    run = subprocess.run([PROGRAM, *args], capture_output=True, text=True)
    run.seconds = cpu_seconds() - start
    assert exit_code in (None, run.returncode), f"exit {run.returncode}: {run.stderr[:500]}"
    return run


# Runs the program on a level of one file.
def run_level(text, *args, exit_code=0):
    write("level", text)
    return run_program("level", *args, exit_code=exit_code)


# The same, but it returns the running process.
def start_level(text, *args, **options):
    write("level", text)
    return subprocess.Popen([PROGRAM, "level", *args], stderr=subprocess.PIPE, text=True, **options)
