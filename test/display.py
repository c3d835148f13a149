#!/usr/bin/env python3
"""Reads a saved map as a wall display does, while `map` replaces it and is killed."""
import os
import random
import signal
import subprocess
import time

from rules import check_each
from scans import PROGRAM, Scan, run

SIDE = 500


class GrowingScan(Scan):
    """A scan whose tiles are finished one at a time, row by row."""

    def __init__(self):
        super().__init__("scan", SIDE, SIDE, 100)
        self.finished = 0

    def add_tile(self):
        row, column = divmod(self.finished, SIDE)
        self.tile(column, row)
        self.finished += 1


def finished_in(picture):
    """Checks that a map has all its rows and their own legend, and counts its finished tiles."""
    tiles, _, legend = picture.partition("\n\n")
    assert [len(row) for row in tiles.split("\n")] == [SIDE] * SIDE, len(picture)
    empty, begun, finished = (tiles.count(symbol) for symbol in ".o#")
    assert empty + begun + finished == SIDE * SIDE
    counts = f". {empty} empty   o {begun} unfinished   # {finished} complete   R 0 rescanned\n"
    assert legend == counts, legend
    return finished


def displayed():
    with open("wall.txt") as wall:
        return finished_in(wall.read())


def save(target="wall.txt"):
    run("map", "scan", "--save", target)


def follow(stdout):
    command = [PROGRAM, "map", "scan", "--follow", "--save", "wall.txt"]
    return subprocess.Popen(command, stdout=stdout, text=True)


def slow_display():
    """A display that's partway through a map gets the rest of that one."""
    scan = GrowingScan()
    save()
    os.symlink("wall.txt", "link")
    for target in ["link", "wall.txt"]:
        with open("wall.txt") as wall:
            start = wall.read(10)
            scan.add_tile()
            save(target)
            assert finished_in(start + wall.read()) == scan.finished - 1, target
            assert displayed() == scan.finished, target


def saved_before_printed():
    """The file holds a map by the time that its first character is printed."""
    scan = GrowingScan()
    save()
    scan.add_tile()
    with follow(subprocess.PIPE) as process:
        try:
            assert process.stdout.read(1) == "#" and displayed() == 1
        finally:
            process.kill()


def read_through_saves(scan, saves, latest):
    """Adds tiles until the display has changed this many times, and returns its last count."""
    deadline = time.monotonic() + 60
    while saves:
        assert time.monotonic() < deadline, f"stuck at {latest}"
        scan.add_tile()
        previous, latest = latest, displayed()
        assert latest >= previous
        saves -= latest > previous
    return latest


def wait_for_hidden_file():
    """Tries to return in the middle of a save, which is while it has a hidden file."""
    deadline = time.monotonic() + 0.2
    while time.monotonic() < deadline and not any(name[0] == "." for name in os.listdir()):
        pass


def kills():
    """Through kills, the map stays whole and never goes back, and the next save clears up."""
    scan, chance, latest = GrowingScan(), random.Random(1), 0
    save()
    for _ in range(20):
        process = follow(subprocess.DEVNULL)
        try:
            latest = read_through_saves(scan, chance.randint(1, 4), latest)
            scan.add_tile()
            wait_for_hidden_file()
        finally:
            process.kill()
        assert process.wait() == -signal.SIGKILL and displayed() >= latest

    save()
    assert sorted(os.listdir()) == ["scan", "wall.txt"], os.listdir()
    assert displayed() == finished_in(run("map", "scan")[0]) == scan.finished


check_each(slow_display, saved_before_printed, kills)
