#!/usr/bin/env python3
# Makes $PROGRAM's saves of large files fail, and checks that the last good output is left alone.
import os
import resource
import shutil
import signal
import time

from helpers import HEADER, start_level

CELL = "|###\n|#g#\n|###\n"

# Each of the three files is over 64 MiB in at least one of these.
LARGE_ROOMS = {
    "map": "at 6000 6000\n" + CELL,
    "map and preview": "at 9999 0\n" + "|#g#\n" * 7000,
    "map and creatures": f"at 6000 6000\ncreature g {'g' * 100_000}\n|{'g' * 800}\n",
}


def start_save(room, folder, **options):
    return start_level(f"{HEADER}room cell\n{room}", "--out", folder, **options)


def contents(folder):
    return {e.name: open(e, "rb").read() if e.is_file() else None for e in os.scandir(folder)}


def sizes(folder):
    return {entry.name: entry.stat().st_size for entry in os.scandir(folder)}


def save_small():
    assert start_save(CELL, "out").wait() == 0
    assert sorted(os.listdir("out")) == ["creatures.json", "preview.txt", "world.json"]


def expect_failure(room, name, why, **options):
    before = contents("out")
    run = start_save(room, "out", **options)
    message = run.communicate()[1]
    assert run.returncode == 3 and name in message, f"{why}: {message}"
    assert contents("out") == before, f"{why} changed the last good output"


def limit_files_to(size):
    signal.signal(signal.SIGXFSZ, signal.SIG_IGN)
    resource.setrlimit(resource.RLIMIT_FSIZE, (size, size))


# Presses Ctrl-C once the folder holds `start` bytes. Returns false if it had all `total` by then.
def interrupt(room, start, total):
    run = start_save(room, "out", preexec_fn=lambda: signal.signal(signal.SIGINT, signal.SIG_DFL))
    while True:
        time.sleep(0.002)
        os.kill(run.pid, signal.SIGSTOP)
        state = os.waitid(os.P_PID, run.pid, os.WSTOPPED | os.WEXITED | os.WNOWAIT)
        written = sum(sizes("out").values())
        is_due = written >= start or state.si_code != os.CLD_STOPPED
        if is_due:
            os.kill(run.pid, signal.SIGINT)
        os.kill(run.pid, signal.SIGCONT)
        if is_due:
            return run.wait() == -signal.SIGINT and written < total


for large, room in LARGE_ROOMS.items():
    assert start_save(room, "whole").wait() == 0
    whole = sizes("whole")
    shutil.rmtree("whole")

    for name in whole:
        for obstacle, make in ("folder", os.mkdir), ("link", lambda at: os.symlink("nowhere", at)):
            save_small()
            os.remove(f"out/{name}")
            make(f"out/{name}")
            expect_failure(room, name, f"with a large {large}, a {obstacle} at {name}")
            shutil.rmtree("out")

    # There's space for all but the last byte of the largest file.
    save_small()
    name = max(whole, key=whole.get)
    limit = lambda: limit_files_to(whole[name] - 1)
    expect_failure(room, name, f"with a large {large}, no space", preexec_fn=limit)

    # Nine tenths of the way through. A try that comes too late shows nothing, and is made again.
    before, total = contents("out"), sum(whole.values())
    for tries_left in reversed(range(5)):
        if interrupt(room, total * 9 // 10, total):
            break
        assert tries_left, "the save was never interrupted in time"
        save_small()
    assert before.items() <= contents("out").items(), f"with a large {large}, Ctrl-C changed it"

    # The next run removes what that one left.
    save_small()
