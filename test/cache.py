#!/usr/bin/env python3
"""Looking at a scan of large tiles leaves most of it out of the page cache, whoever has read it."""
import ctypes
import itertools
import mmap
import os
import random
import time

from scans import Scan, Stitcher, run, skip

libc = ctypes.CDLL(None)


def cached_bytes(scan):
    pages = ctypes.create_string_buffer(-(-scan.size // mmap.PAGESIZE))
    with mmap.mmap(scan.file, scan.size) as mapping:
        start = ctypes.c_void_p(ctypes.addressof(ctypes.c_char.from_buffer(mapping)))
        assert libc.mincore(start, ctypes.c_size_t(scan.size), pages) == 0
    return (len(pages) - pages.raw.count(0)) * mmap.PAGESIZE


def drop_from_cache(scan):
    os.fsync(scan.file)
    os.posix_fadvise(scan.file, 0, 0, os.POSIX_FADV_DONTNEED)


def make_scan(side, pixel_bytes, tiles, is_reserved):
    """The tiles are black, to spare the disk. Their pixels take as much cache as any others."""
    scan = Scan("scan", side, side, pixel_bytes)
    if is_reserved:
        scan.reserve()
    for number in tiles:
        scan.tile(number % side, number // side, is_black=True)
    return scan


def discard(scan):
    os.close(scan.file)
    os.remove(scan.path)


def stitch(scan, first, count):
    """Reads these tiles in order, as a stitcher would."""
    with open(scan.path, "rb", buffering=0) as file:
        file.seek(scan.slot(first, 0))
        for _ in range(count):
            file.read(scan.pixel_bytes + 40)


scan = make_scan(1, 1 << 20, [0], is_reserved=False)
drop_from_cache(scan)
if cached_bytes(scan):
    skip("this file system keeps its files in memory")
discard(scan)

cases = [(3600, False, []), (8, True, []), (8, False, ["--no-holes"])]
for finished, is_reserved, options in cases:
    scan = make_scan(60, 1 << 20, range(finished), is_reserved)
    for command in [["map", "scan"], ["watch", "scan", "--once"]]:
        drop_from_cache(scan)
        cold_output = run(*command, *options)[0]
        drop_from_cache(scan)
        stitch(scan, 0, 8)
        assert run(*command, *options)[0] == cold_output
        cached = cached_bytes(scan)
        assert cached < scan.size / 10, (command, finished, options, f"{cached >> 20} MiB cached")
    discard(scan)

# Whatever the scan is like, and wherever others have read, looks add little to the cache, however
# many there are, and find what they would with nothing cached.
chance = random.Random(1)
sizes = [(128, 1 << 17), (64, 500_000), (45, (1 << 20) - 40), (23, 1 << 22), (16, 1 << 23)]
for (side, pixel_bytes), is_reserved, options in itertools.product(
    sizes, [False, True], [[], ["--no-holes"]]
):
    # The microscope has scanned from the first tile and from another, and the stitcher follows it.
    count = side * side
    starts = [0, chance.randrange(count // 4, count // 2)]
    length = chance.choice([8, 30, count // 2])
    tiles = {start + step for start in starts for step in range(length)}
    scan = make_scan(side, pixel_bytes, tiles, is_reserved)
    if chance.random() < 0.5:
        with open("plan", "w") as plan:
            plan.write(("#" + "." * (side - 1) + "\n") * side)
        options = [*options, "--plan", "plan"]

    drop_from_cache(scan)
    cold_map = run("map", "scan", *options)[0]
    drop_from_cache(scan)
    for start in starts:
        stitch(scan, start, chance.randint(2, 8))
    before = cached_bytes(scan)

    assert run("map", "scan", *options)[0] == cold_map
    with Stitcher("scan", "--poll", "1ms", *options) as stitcher:
        assert stitcher.read(60)
        time.sleep(0.3)
    added = cached_bytes(scan) - before
    case = (pixel_bytes, length, is_reserved, options)
    assert added < scan.size / 10, (case, f"{added >> 20} MiB added")
    discard(scan)

# Reserved space counts as data once it's cached, but looks don't read ever further into it.
scan = make_scan(60, 1 << 20, range(8), is_reserved=True)
drop_from_cache(scan)
if scan.reports_holes():
    stitch(scan, 0, 8)
    reads = [run("map", "scan")[1] for _ in range(30)]
    assert reads[-1] - reads[9] < 10 and reads[-1] < 3600, reads
discard(scan)
