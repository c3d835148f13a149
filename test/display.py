#!/usr/bin/env python3
"""Reads a saved map as a wall display does, while `map` replaces it and is killed."""
import itertools
import os
import random
import signal
import stat
import subprocess
import time

from scans import PROGRAM, Scan, run

SIDE = 500


def finished_in(picture):
    """Checks that a map has all its rows and their own legend, and counts its finished tiles."""
    tiles, _, legend = picture.partition("\n\n")
    assert [len(row) for row in tiles.split("\n")] == [SIDE] * SIDE, len(picture)
    empty, begun, finished = (tiles.count(symbol) for symbol in ".o#")
    assert empty + begun + finished == SIDE * SIDE
    counts = f". {empty} empty   o {begun} unfinished   # {finished} complete   R 0 rescanned\n"
    assert legend == counts, legend
    return finished


def displayed():
    with open("wall.txt") as wall:
        return finished_in(wall.read())


def follow(stdout):
    command = [PROGRAM, "map", "scan", "--follow", "--save", "wall.txt"]
    return subprocess.Popen(command, stdout=stdout, text=True)


def add_tile():
    row, column = divmod(next(numbers), SIDE)
    scan.tile(column, row)


def expect_refused(target, *options, stdin=None):
    command = [PROGRAM, "map", "scan", "--save", target, *options]
    outcome = subprocess.run(command, stdin=stdin, capture_output=True, text=True, timeout=60)
    assert outcome.returncode == 1 and outcome.stdout == "" and target in outcome.stderr, outcome


scan, numbers = Scan("scan", SIDE, SIDE, 100), itertools.count()

# A display that runs as another user can read a new file, and an old one keeps its permissions.
os.umask(0o022)
run("map", "scan", "--save", "wall.txt")
assert stat.S_IMODE(os.stat("wall.txt").st_mode) == 0o644
os.chmod("wall.txt", 0o640)

# A display that's partway through a map gets the rest of that one.
os.symlink("wall.txt", "link")
with open("wall.txt") as slow_display:
    start = slow_display.read(10)
    add_tile()
    run("map", "scan", "--save", "link")
    assert finished_in(start + slow_display.read()) == 0 and displayed() == 1
assert os.path.islink("link") and stat.S_IMODE(os.stat("wall.txt").st_mode) == 0o640

# The file holds a map by the time that its first character is printed.
add_tile()
with follow(subprocess.PIPE) as process:
    try:
        assert process.stdout.read(1) == "#" and displayed() == 2
    finally:
        process.kill()

latest, chance = 2, random.Random(1)
for _ in range(20):
    process = follow(subprocess.DEVNULL)
    try:
        saves_left, deadline = chance.randint(1, 4), time.monotonic() + 60
        while saves_left:
            assert time.monotonic() < deadline, f"stuck at {latest}"
            add_tile()
            previous, latest = latest, displayed()
            assert latest >= previous
            saves_left -= latest > previous

        # Try to kill it in the middle of a save, which is while it has a hidden file.
        add_tile()
        deadline = time.monotonic() + 0.2
        while time.monotonic() < deadline and not any(name[0] == "." for name in os.listdir()):
            pass
    finally:
        process.kill()
    assert process.wait() == -signal.SIGKILL and displayed() >= latest

# The next save clears up after one that was killed.
run("map", "scan", "--save", "wall.txt")
assert sorted(os.listdir()) == ["link", "scan", "wall.txt"], os.listdir()

os.link("scan", "hard")
os.symlink("scan", "soft")
os.symlink(".", "here")
os.mkfifo("pipe")
for target in ["scan", "hard", "soft", "here/scan", "pipe", "/dev/null", "/dev/stdout"]:
    expect_refused(target)

other = Scan("other", 2, 1, 100, scan_id=78)
os.symlink("other", "to-other")
for target in ["other", "to-other"]:
    expect_refused(target)
assert os.path.getsize("other") == other.size

plan = ("#" * SIDE + "\n") * SIDE
with open("plan", "w") as file:
    file.write(plan)
os.link("plan", "hard-plan")
os.symlink("plan", "soft-plan")
for target in ["plan", "hard-plan", "soft-plan", "here/plan"]:
    for source in ["plan", "soft-plan", "/dev/stdin"]:
        with open("plan") as file:
            expect_refused(target, "--plan", source, stdin=file)
        with open(target) as file:
            assert file.read() == plan

command = [PROGRAM, "map", "scan", "--plan", "/dev/stdin", "--save", "piped.txt"]
assert subprocess.run(command, input=plan, capture_output=True, text=True).returncode == 0
assert os.path.samefile("scan", "hard") and finished_in(run("map", "scan")[0]) == displayed()
