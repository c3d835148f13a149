#!/usr/bin/env python3
"""Watching leaves a real scan's bytes, allocation and times of change as they were."""
import hashlib
import os
import time

from scans import Scan, Stitcher, run

# Reading may move the time of last access, so that's left out.
STATUS = "ino mode nlink size blocks mtime_ns ctime_ns".split()


def snapshot(scan):
    # Both of these come first. A late write-back can change the count of blocks, and reserved space
    # may count as data once it has been read.
    os.fsync(scan.file)
    contents = os.pread(scan.file, scan.size, 0)

    status = os.stat(scan.path)
    return {
        "bytes": hashlib.sha256(contents).hexdigest(),
        "holes": [os.lseek(scan.file, at, os.SEEK_HOLE) for at in range(0, scan.size, 4096)],
        "folder": sorted(os.listdir(os.path.dirname(scan.path))),
        **{name: getattr(status, f"st_{name}") for name in STATUS},
    }


def expect_unchanged(scan, before):
    changed = [name for name, value in snapshot(scan).items() if value != before[name]]
    assert not changed, (scan.path, changed)


def access_modes(process, path):
    """Returns the access mode of each descriptor that the process has for the file."""
    modes = []
    for entry in os.scandir(f"/proc/{process.pid}/fd"):
        try:
            with open(f"/proc/{process.pid}/fdinfo/{entry.name}") as details:
                flags = next(line for line in details if line.startswith("flags:"))
            if os.path.samefile(entry.path, path):
                modes.append(int(flags.split()[1], 8) & os.O_ACCMODE)
        except FileNotFoundError:  # It was closed after the listing.
            pass
    return modes


os.mkdir("scans")
for allocation in ["sparse", "reserved", "zeros"]:
    scan = Scan(f"scans/{allocation}", 6, 2, 50_000)
    if allocation == "reserved":
        scan.reserve()
    if allocation == "zeros":
        scan.fill(0)

    for column in range(3):
        scan.tile(column, 0)
        scan.tile(column, 1, 2, is_black=True)
    scan.begin(3, 0)

    # A change within the same tick of the file system's clock wouldn't show in its times.
    os.utime(scan.path, (1_000_000_000, 1_000_000_000))
    before = snapshot(scan)
    time.sleep(0.05)

    for options in [[], ["--no-holes"]]:
        assert run("map", scan.path, *options)[0].startswith("###o..\nRRR...\n")
        run("map", scan.path, "--save", "wall.txt", *options)
        assert "release" in run("watch", scan.path, "--region", "2", "--once", *options)[0]
        expect_unchanged(scan, before)

        with Stitcher(scan.path, "--region", "2", "--poll", "10ms", *options) as stitcher:
            stitcher.wait_to_hold({"0-1 0-1": 9})
            time.sleep(0.1)  # It looks several more times.
            assert set(access_modes(stitcher.process, scan.path)) == {os.O_RDONLY}
        expect_unchanged(scan, before)
