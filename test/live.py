#!/usr/bin/env python3
"""Follows real files with real change events, and a write that sends none."""
import mmap
import os
import time

from scans import Scan, Stitcher

LEFT, RIGHT = "0-1 0-0", "2-3 0-0"

# With an hour between polls, only a change event can bring these results.
with Stitcher("strip", "--region", "2", "--poll", "1h") as stitcher:
    time.sleep(0.3)  # The watcher starts before its file exists.
    scan = Scan("strip", 4, 1, 50_000)
    for column in [3, 1, 2]:
        scan.tile(column, 0, is_black=True)
    stitcher.wait_to_hold({RIGHT: 3})
    scan.tile(0, 0)
    stitcher.wait_to_hold({LEFT: 3, RIGHT: 3})
    scan.begin(3, 0, 2)
    stitcher.wait_to_hold({LEFT: 3})
    assert stitcher.withdrawals == [RIGHT]

    os.replace(Scan("other", 4, 1, 50_000).path, "strip")
    stitcher.wait_to_hold({})
    assert stitcher.process.wait(60) == 1

# A write through a mapping sends no event.
scan = Scan("mapped", 1, 1, 50_000)
scan.tile(0, 0)
with Stitcher("mapped", "--poll", "100ms") as stitcher, mmap.mmap(scan.file, 0) as memory:
    stitcher.wait_to_hold({"0-0 0-0": 1})
    memory[28:48] = scan.stamp(b"OPEN", 0, 0, 2)
    stitcher.wait_to_hold({})
    memory[-20:] = scan.stamp(b"DONE", 0, 0, 2)
    stitcher.wait_to_hold({"0-0 0-0": 2})
