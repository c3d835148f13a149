#!/usr/bin/env python3
"""Four cameras scan and rescan their shares of the tiles at once, under two watchers.

Each line that a watcher prints is checked, as it arrives, against what has been written so far.
A second scan has a plan, and its cameras go on to add the unplanned tiles.
"""
import math
import random
import threading
import time
from concurrent.futures import ThreadPoolExecutor

from scans import Scan, Stitcher

SIDE, CAMERAS, ROUNDS = 12, 4, 10
TILES = [(column, row) for column in range(SIDE) for row in range(SIDE)]
TILES_USED = {
    f"{left}-{left + 2} {top}-{top + 2}": [
        (column, row)
        for row in range(SIDE)
        for column in range(SIDE)
        if left - 1 <= column <= left + 3 and top - 1 <= row <= top + 3
    ]
    for left in range(0, SIDE, 3)
    for top in range(0, SIDE, 3)
}


def region_of(column, row):
    left, top = column - column % 3, row - row % 3
    return f"{left}-{left + 2} {top}-{top + 2}"


class RecordedScan(Scan):
    """Notes each stamp just before writing it, so that a watcher never knows more than this does.

    The lock puts the stamps in one order. Pixels are written outside it.
    """

    def __init__(self, path, planned):
        super().__init__(path, SIDE, SIDE, 20_000)
        self.planned = planned
        self.lock = threading.Lock()
        self.finished = {}  # The pass of each tile that's finished now.
        self.skipped = set(TILES) - planned
        self.ready = {}  # The version of each region that's ready now.
        self.ever_ready, self.ever_done = set(), []

    def begin(self, column, row, number):
        with self.lock:
            self.finished.pop((column, row), None)
            self.skipped.discard((column, row))
            self.note_regions()
            super().begin(column, row, number)

    def finish(self, column, row, number):
        with self.lock:
            self.finished[column, row] = number
            self.note_regions()
            super().finish(column, row, number)

    def note_regions(self):
        self.ready = {
            region: sum(self.finished.get(tile, 0) for tile in tiles)
            for region, tiles in TILES_USED.items()
            if all(tile in self.finished or tile in self.skipped for tile in tiles)
            and any(tile in self.finished and region_of(*tile) == region for tile in tiles)
        }
        for region, version in self.ready.items():
            skipped = ["%d:%d" % tile for tile in TILES_USED[region] if tile in self.skipped]
            self.ever_ready.add((region, version, ",".join(skipped)))
        if len(self.finished) + len(self.skipped) == len(TILES):
            self.ever_done.append((len(self.finished), len(self.skipped), self.ready))


class CheckingStitcher(Stitcher):
    def __init__(self, scan, *options):
        super().__init__(scan.path, "--region", "3", "--poll", "1h", *options)
        self.scan, self.latest = scan, {}

    def release(self, region, version):
        released = (region, version, self.skipped[region])
        with self.scan.lock:
            assert released in self.scan.ever_ready, f"{region} was released too early"
        assert version > self.latest.get(region, 0), f"the version of {region} didn't rise"
        self.latest[region] = version
        super().release(region, version)

    def withdraw(self, region):
        with self.scan.lock:
            assert self.scan.ready.get(region) != self.held[region], f"{region} hadn't changed"
        super().withdraw(region)

    def end(self, finished, skipped):
        with self.scan.lock:
            assert (finished, skipped, self.held) in self.scan.ever_done, "it was never done so"
        super().end(finished, skipped)


class Camera:
    def __init__(self, scan, number):
        self.scan, self.rng = scan, random.Random(number)
        self.share = TILES[number::CAMERAS]
        self.passes = dict.fromkeys(self.share, 0)
        self.open_tile = None

    def begin(self, tile):
        # Rescans skip numbers, so that a wrong mix of passes seldom adds up to a real version.
        self.passes[tile] += self.rng.randrange(1, 1 << 24) if self.passes[tile] else 1
        self.scan.begin(*tile, self.passes[tile])

    def expose(self, tile):
        self.begin(tile)
        if self.rng.random() < 0.2:  # It gives up on this pass, which is never finished.
            time.sleep(self.rng.random() / 100)
            self.begin(tile)
        if self.rng.random() < 0.7:  # The other tiles are black.
            self.scan.paint(*tile)
        self.scan.finish(*tile, self.passes[tile])
        time.sleep(self.rng.random() / 200)

    def scan_all_but_one(self):
        """One tile's first pass lacks just its closing stamp, while the others are finished."""
        self.open_tile, *others = self.rng.sample(self.share, len(self.share))
        self.begin(self.open_tile)
        self.scan.paint(*self.open_tile)
        for tile in others:
            self.expose(tile)

    def follow_plan(self):
        for tile in self.rng.sample(self.share, len(self.share)):
            if tile in self.scan.planned:
                self.expose(tile)

    def add_by_hand(self):
        """Scans a few more tiles, whether or not they're planned or have been scanned before."""
        for tile in self.rng.sample(self.share, 3):
            self.expose(tile)

    def rescan_and_stall(self):
        """Rescans some tiles, and stops in the middle of one more."""
        self.resume()
        for tile in self.rng.choices(self.share, k=20):
            self.expose(tile)
        self.open_tile = self.rng.choice(self.share)
        self.begin(self.open_tile)

    def resume(self):
        if self.open_tile:
            self.scan.finish(*self.open_tile, self.passes[self.open_tile])
        self.open_tile = None


def run_together(job, cameras, stitchers):
    """Has all the cameras do the job. Each stitcher then has to catch up with the file."""
    with ThreadPoolExecutor(CAMERAS) as pool:
        jobs = [pool.submit(job, camera) for camera in cameras]
        while not all(running.done() for running in jobs):
            for stitcher in stitchers:
                stitcher.read(0.001)

    for ended in jobs:
        ended.result()
    for stitcher in stitchers:
        stitcher.wait_to_hold(stitcher.scan.ready)


busy = RecordedScan("busy", planned=set(TILES))
all_cameras = [Camera(busy, number) for number in range(CAMERAS)]
with CheckingStitcher(busy) as first, CheckingStitcher(busy, "--no-holes") as second:
    for step in [Camera.scan_all_but_one, *[Camera.rescan_and_stall] * ROUNDS, Camera.resume]:
        run_together(step, all_cameras, [first, second])

    assert first.held.keys() == second.held.keys() == TILES_USED.keys()
    assert len(first.withdrawals) >= ROUNDS and len(second.withdrawals) >= ROUNDS
    assert first.done is None and second.done is None

# The plan is a disk, which leaves the regions at the corners with no planned tile.
disk = RecordedScan("disk", planned={tile for tile in TILES if math.dist(tile, (5.5, 5.5)) < 4})
with open("plan", "w") as plan:
    for row in range(SIDE):
        marks = ["#" if (column, row) in disk.planned else "." for column in range(SIDE)]
        plan.write("".join(marks) + "\n")

all_cameras = [Camera(disk, number) for number in range(CAMERAS)]
with CheckingStitcher(disk, "--plan", "plan") as first:
    with CheckingStitcher(disk, "--plan", "plan", "--no-holes") as second:
        for step in [Camera.follow_plan, *[Camera.add_by_hand] * ROUNDS]:
            run_together(step, all_cameras, [first, second])
            totals = (len(disk.finished), len(disk.skipped))
            first.wait_until(lambda: first.done == totals)
            second.wait_until(lambda: second.done == totals)
