#!/usr/bin/env python3
"""Watches a scan of a million tiles, in a file of a terabyte that's mostly holes."""
import os
import subprocess
import time

from scans import PROGRAM, Scan, Stitcher, run, skip

scan = Scan("large", 1000, 1000, 1 << 20)
if not scan.reports_holes():
    skip("this file system reports no holes")

for row in range(900, 1000):
    for column in range(900, 1000):
        scan.tile(column, row, is_black=True)

started = time.monotonic()
picture, reads = run("map", "large")
print(f"one look took {time.monotonic() - started:.2f} s and {reads} reads")
assert picture.endswith(". 990000 empty   o 0 unfinished   # 10000 complete   R 0 rescanned\n")
assert reads < 41_000, reads  # Each stamp of a finished tile is read twice.

assert run("map", "large", "--save", "wall.txt")[0] == picture
with open("wall.txt") as wall:
    assert wall.read() == picture

with Stitcher("large", "--poll", "1h") as stitcher:
    stitcher.wait_until(lambda: len(stitcher.held) == 24 * 24)
    scan.tile(999, 999, 2)
    stitcher.wait_until(lambda: stitcher.held.get("996-999 996-999") == 26)
    assert stitcher.withdrawals == ["996-999 996-999"]

# Skipped tiles that are in a hole cost no reads.
with open("plan", "w") as plan:
    plan.write(("." * 1000 + "\r\n") * 900 + ("." * 900 + "#" * 100 + "\r\n") * 100)
feed, reads = run("watch", "large", "--plan", "plan", "--until-done")
assert feed.endswith("\ndone finished=10000 skipped=990000\n") and feed.count("release") == 25 * 25
assert reads < 41_000, reads

# A scan that's given as the plan is refused, without reading its terabyte.
command = [PROGRAM, "map", "plan", "--plan", "large"]
swapped = subprocess.run(command, capture_output=True, timeout=10)
assert swapped.returncode == 1 and b"large: line 1 " in swapped.stderr, swapped

os.remove("large")
