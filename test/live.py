#!/usr/bin/env python3
"""Follows real files with real change events, while other threads write them."""
import mmap
import os
import random
import time
from concurrent.futures import ThreadPoolExecutor

from scans import Scan, Stitcher

LEFT, RIGHT = "0-1 0-0", "2-3 0-0"

# With an hour between polls, only a change event can bring these results.
with Stitcher("strip", "--region", "2", "--poll", "1h") as stitcher:
    time.sleep(0.3)  # The watcher starts before its file exists.
    scan = Scan("strip", 4, 1, 50_000)
    for column in [3, 1, 2]:
        scan.tile(column, 0, is_black=True)
    stitcher.wait_to_hold({RIGHT: 3})
    scan.tile(0, 0)
    stitcher.wait_to_hold({LEFT: 3, RIGHT: 3})
    scan.begin(3, 0, 2)
    stitcher.wait_to_hold({LEFT: 3})
    assert stitcher.withdrawals == [RIGHT]

    os.replace(Scan("other", 4, 1, 50_000).path, "strip")
    stitcher.wait_to_hold({})
    assert stitcher.process.wait(60) == 1

# A write through a mapping sends no event.
scan = Scan("mapped", 1, 1, 50_000)
scan.tile(0, 0)
with Stitcher("mapped", "--poll", "100ms") as stitcher, mmap.mmap(scan.file, 0) as memory:
    stitcher.wait_to_hold({"0-0 0-0": 1})
    memory[28:48] = scan.stamp(b"OPEN", 0, 0, 2)
    stitcher.wait_to_hold({})
    memory[-20:] = scan.stamp(b"DONE", 0, 0, 2)
    stitcher.wait_to_hold({"0-0 0-0": 2})

# Four cameras scan and rescan their shares of the tiles at once, under two watchers.
SIDE = 12
scan = Scan("busy", SIDE, SIDE, 20_000)
passes = {(column, row): 0 for column in range(SIDE) for row in range(SIDE)}


def camera(number):
    rng, share = random.Random(number), list(passes)[number::4]
    for tile in rng.sample(share, len(share)) + rng.choices(share, k=200):
        passes[tile] += 1
        scan.tile(*tile, passes[tile], is_black=rng.random() < 0.3)
        time.sleep(rng.random() / 200)


options = ["busy", "--region", "3", "--poll", "1h"]
with Stitcher(*options) as first, Stitcher(*options, "--no-holes") as second:
    with ThreadPoolExecutor(4) as pool:
        list(pool.map(camera, range(4)))

    expected = {
        f"{left}-{left + 2} {top}-{top + 2}": sum(
            number
            for (column, row), number in passes.items()
            if left - 1 <= column <= left + 3 and top - 1 <= row <= top + 3
        )
        for left in range(0, SIDE, 3)
        for top in range(0, SIDE, 3)
    }
    first.wait_to_hold(expected)
    second.wait_to_hold(expected)
