#!/usr/bin/env python3
# Two long rows of rooms are joined like a ladder. One misplaced door in the first room shifts a
# whole row, and so breaks every rung. Refusing that mustn't take much longer than compiling it.
from helpers import HEADER, run_level

RUNGS = 10_000


def room(column, row, is_broken):
    west = "W" if column > 0 else "#"
    east = "E" if column < RUNGS - 1 else "#"
    rung = "##R#" if is_broken else "#R##"
    top, bottom = ("####", rung) if row == 0 else (rung, "####")
    return (
        f"room r{column}_{row}\n"
        f"door R rung{column}\ndoor W e{column - 1}_{row}\ndoor E e{column}_{row}\n"
        f"|{top}\n|{west}..{east}\n|{bottom}\n"
    )


def ladder(order, broken=None):
    return HEADER + "".join(room(*place, place == broken) for place in order)


first, *others = [(column, row) for row in (1, 0) for column in range(RUNGS)]
to_compile = run_level(ladder([first] + others)).seconds

# The loop around the misplaced door is found whether its rooms are written early or late.
for order in (others, others[::-1]):
    run = run_level(ladder([first] + order, broken=first), exit_code=1)
    to_refuse = run.seconds
    assert run.stderr.count(" joins ") == 4, run.stderr[:500]
    assert "rung0 joins" in run.stderr, run.stderr
    assert to_refuse < 5 * to_compile, f"{to_refuse:.2f} s to refuse, {to_compile:.2f} s to compile"
