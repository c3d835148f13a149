#!/usr/bin/env python3
"""If the probe for holes can't open the scan, or opens another file, every stamp is read."""
import errno
import os

from faults import environment_with
from scans import Scan, run

SIDE = 20
STAMPS = 2 * SIDE * SIDE


def look(**faults):
    """Returns the map and the stitcher's lines, and the number of reads that the map took."""
    env = environment_with(**faults)
    picture, reads = run("map", "scan", env=env)
    return picture + run("watch", "scan", "--once", env=env)[0], reads


scan = Scan("scan", SIDE, SIDE, 1 << 16)
for row in range(15, SIDE):
    for column in range(15, SIDE):
        scan.tile(column, row, is_black=True)

# This has the same header and size, but its holes would hide every tile.
Scan("blank", SIDE, SIDE, 1 << 16)
os.mkfifo("pipe")

expected, reads = look()
assert "# 25 complete" in expected
assert expected.endswith("release columns=16-19 rows=16-19 version=25\n")
if scan.reports_holes():
    assert reads < STAMPS, reads

for faults in [
    dict(OPEN_ERROR=errno.EACCES),
    dict(OPEN_ERROR=errno.EMFILE),
    dict(OPEN_INSTEAD="missing"),
    dict(OPEN_INSTEAD="blank"),
    dict(OPEN_INSTEAD="blank", CLAIM_INODE=os.stat("scan").st_ino),
    dict(OPEN_INSTEAD="blank", STAT_ERROR=errno.EIO),
    dict(OPEN_INSTEAD="pipe"),  # Opening this mustn't wait for a writer.
]:
    output, reads = look(**faults)
    assert output == expected, (faults, output)
    assert reads >= STAMPS, (faults, reads)
