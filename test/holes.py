#!/usr/bin/env python3
"""The same tiles give the same results however the file is allocated, and holes save reads."""
import errno
import os
import random

from faults import environment_with
from scans import Scan, run

COLUMNS, ROWS = 24, 16


def scan_tiles(scan):
    """Scans the same tiles each time, and returns the map that they should give."""
    rng, picture = random.Random(1), ""
    for row in range(ROWS):
        for column in range(COLUMNS):
            kind = rng.choice("#bR" if row < 6 else "#bRorp....")
            if kind in "#bRr":
                scan.tile(column, row, is_black=kind == "b")
            if kind == "R":
                scan.tile(column, row, 2)
            if kind in "or":
                scan.begin(column, row, 2)
            if kind == "p":
                scan.paint(column, row)
            picture += {"b": "#", "r": "o", "p": "."}.get(kind, kind)
        picture += "\n"
    return picture


# This is how lseek fails on a system without SEEK_DATA.
refusing = environment_with(SEEK_ERROR=errno.EINVAL)

with open("plan", "w") as plan:
    plan.write(("#" * 4 + "." * (COLUMNS - 4) + "\n") * ROWS)

# With the second size, slots drift across the edges of blocks, and some stamps straddle one.
for pixel_bytes in [100, 3 * 4096 - 41, 65536]:
    feeds, planned_feeds = set(), set()
    for allocation in ["sparse", "reserved", "zeros", "junk"]:
        scan = Scan(f"{allocation}-{pixel_bytes}", COLUMNS, ROWS, pixel_bytes)
        if allocation == "reserved":
            scan.reserve()
        if allocation in ["zeros", "junk"]:
            scan.fill(0 if allocation == "zeros" else 0xFF)

        picture = scan_tiles(scan)
        for options, env in [([], None), (["--no-holes"], None), ([], refusing)]:
            assert run("map", scan.path, *options, env=env)[0].startswith(picture + "\n"), scan.path
            feeds.add(run("watch", scan.path, "--once", *options, env=env)[0])
            planned = ["--plan", "plan", "--region", "1", *options]
            planned_feeds.add(run("watch", scan.path, "--once", *planned, env=env)[0])
        os.remove(scan.path)

    assert len(feeds) == 1 and feeds.pop().count("release ") >= 6
    assert len(planned_feeds) == 1 and planned_feeds.pop().count(" skipped=") >= 6

scan = Scan("mostly-empty", 100, 100, 1 << 20)
scan.tile(40, 60, is_black=True)
picture, reads = run("map", scan.path)
assert "# 1 complete" in picture
for options, env in [(["--no-holes"], None), ([], refusing)]:
    same_picture, all_reads = run("map", scan.path, *options, env=env)
    assert same_picture == picture and all_reads >= 20_000, all_reads

if scan.reports_holes():
    assert reads < 100, reads
