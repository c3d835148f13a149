#!/usr/bin/env python3
"""A saved map has the permissions that a display needs, even if it runs as another user."""
import os
import stat

from rules import check_each
from scans import Scan, run


def mode_of(path):
    return stat.S_IMODE(os.stat(path).st_mode)


def new_file():
    """A new file has the permissions that the umask gives."""
    Scan("scan", 2, 1, 100)
    run("map", "scan", "--save", "wall.txt")
    assert mode_of("wall.txt") == 0o644


def old_file():
    """A file that's replaced keeps its permissions, and a link that leads to it stays."""
    scan = Scan("scan", 2, 1, 100)
    run("map", "scan", "--save", "wall.txt")
    os.chmod("wall.txt", 0o640)
    os.symlink("wall.txt", "link")
    for column, target in enumerate(["link", "wall.txt"]):
        scan.tile(column, 0)
        picture = run("map", "scan", "--save", target)[0]
        with open("wall.txt") as wall:
            assert wall.read() == picture, target
        assert os.path.islink("link") and mode_of("wall.txt") == 0o640, target


os.umask(0o022)
check_each(new_file, old_file)
