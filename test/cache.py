#!/usr/bin/env python3
"""Looking at a scan of large tiles leaves most of it out of the page cache, whoever has read it."""
import ctypes
import mmap
import os

from scans import Scan, run

libc = ctypes.CDLL(None)


def cached_bytes(scan):
    pages = ctypes.create_string_buffer(-(-scan.size // mmap.PAGESIZE))
    with mmap.mmap(scan.file, scan.size) as mapping:
        start = ctypes.c_void_p(ctypes.addressof(ctypes.c_char.from_buffer(mapping)))
        assert libc.mincore(start, ctypes.c_size_t(scan.size), pages) == 0
    return (len(pages) - pages.raw.count(0)) * mmap.PAGESIZE


def drop_from_cache(scan):
    os.fsync(scan.file)
    os.posix_fadvise(scan.file, 0, 0, os.POSIX_FADV_DONTNEED)


def make_scan(side, pixel_bytes, tiles, is_reserved):
    """The tiles are black, to spare the disk. Their pixels take as much cache as any others."""
    scan = Scan("scan", side, side, pixel_bytes)
    if is_reserved:
        os.posix_fallocate(scan.file, 0, scan.size)
    for number in tiles:
        scan.tile(number % side, number // side, is_black=True)
    return scan


def discard(scan):
    os.close(scan.file)
    os.remove(scan.path)


def stitch(scan, first, count):
    """Reads these tiles in order, as a stitcher would."""
    with open(scan.path, "rb", buffering=0) as file:
        file.seek(scan.slot(first, 0))
        for _ in range(count):
            file.read(scan.pixel_bytes + 40)


scan = make_scan(1, 1 << 20, [0], is_reserved=False)
drop_from_cache(scan)
if cached_bytes(scan):
    with open(os.environ["SKIP_FILE"], "w") as reason:
        reason.write("this file system keeps its files in memory")
    raise SystemExit
discard(scan)

cases = [(3600, False, []), (8, True, []), (8, False, ["--no-holes"])]
for finished, is_reserved, options in cases:
    scan = make_scan(60, 1 << 20, range(finished), is_reserved)
    for command in [["map", "scan"], ["watch", "scan", "--once"]]:
        drop_from_cache(scan)
        cold_output = run(*command, *options)[0]
        drop_from_cache(scan)
        stitch(scan, 0, 8)
        assert run(*command, *options)[0] == cold_output
        cached = cached_bytes(scan)
        assert cached < scan.size / 10, (command, finished, options, f"{cached >> 20} MiB cached")
    discard(scan)
