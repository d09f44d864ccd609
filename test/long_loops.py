#!/usr/bin/env python3
# Two long rows of rooms are joined like a ladder. One misplaced door in the first room shifts a
# whole row, and so breaks every rung. Refusing that mustn't take much longer than compiling it.
import os
import resource
import subprocess

RUNGS = 10_000
HEADER = "legend\nwall #\nfloor .\ntile rock\n|???\n|?#?\n|???\n"


def room(column, row, is_broken):
    west = "W" if column > 0 else "#"
    east = "E" if column < RUNGS - 1 else "#"
    rung = "##R#" if is_broken else "#R##"
    top, bottom = ("####", rung) if row == 0 else (rung, "####")
    return (
        f"room r{column}_{row}\n"
        f"door R rung{column}\ndoor W e{column - 1}_{row}\ndoor E e{column}_{row}\n"
        f"|{top}\n|{west}..{east}\n|{bottom}\n"
    )


def cpu_seconds():
    usage = resource.getrusage(resource.RUSAGE_CHILDREN)
    return usage.ru_utime + usage.ru_stime


def compile_ladder(order, broken=None):
    with open("level", "w") as level:
        level.write(HEADER)
        level.writelines(room(*place, place == broken) for place in order)
    start = cpu_seconds()
    run = subprocess.run([os.environ["PROGRAM"], "level"], capture_output=True, text=True)
    return run, cpu_seconds() - start


first, *others = [(column, row) for row in (1, 0) for column in range(RUNGS)]
run, to_compile = compile_ladder([first] + others)
assert run.returncode == 0, run.stderr

# The loop around the misplaced door is found whether its rooms are written early or late.
for order in (others, others[::-1]):
    run, to_refuse = compile_ladder([first] + order, broken=first)
    assert run.returncode == 1 and run.stderr.count(" joins ") == 4, run.stderr[:500]
    assert "rung0 joins" in run.stderr, run.stderr
    assert to_refuse < 5 * to_compile, f"{to_refuse:.2f} s to refuse, {to_compile:.2f} s to compile"
