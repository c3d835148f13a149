#!/usr/bin/env python3
"""On a real file system, `map --save` refuses the files that it mustn't replace."""
import os
import subprocess
from pathlib import Path

from rules import check_each
from scans import PROGRAM, Scan

# The plan is larger than a pipe holds.
SIDE = 500
PLAN = ("#" * SIDE + "\n") * SIDE


def make_scan():
    Scan("scan", SIDE, SIDE, 100).tile(0, 0)


def names_for(path):
    """Makes other ways to reach the file, and returns them with its own name."""
    os.link(path, "hard")
    os.symlink(path, "soft")
    os.symlink(".", "here")
    return [path, "hard", "soft", f"here/{path}"]


def expect_refused(target, *options, stdin=None):
    command = [PROGRAM, "map", "scan", "--save", target, *options]
    scan = Path("scan").read_bytes()
    outcome = subprocess.run(command, stdin=stdin, capture_output=True, text=True, timeout=60)
    assert outcome.returncode == 1 and outcome.stdout == "" and target in outcome.stderr, outcome
    assert Path("scan").read_bytes() == scan, target


def expect_spared(path):
    """Checks that the file is refused under each of its names, and stays as it was."""
    contents = Path(path).read_bytes()
    for target in names_for(path):
        expect_refused(target)
        assert os.path.samefile(path, "hard") and Path(target).read_bytes() == contents, target


def this_scan():
    """The map isn't saved over the scan that's being read, under any name."""
    make_scan()
    expect_spared("scan")


def other_scan():
    """The map isn't saved over another scan, under any name."""
    make_scan()
    Scan("other", 2, 1, 100, scan_id=78)
    expect_spared("other")


def pipes_and_devices():
    """The map isn't saved to a pipe or a device."""
    make_scan()
    os.mkfifo("pipe")
    for target in ["pipe", "/dev/null", "/dev/stdout"]:
        expect_refused(target)


def plan():
    """The map isn't saved over the plan, whichever names it's read and saved by."""
    make_scan()
    Path("plan").write_text(PLAN)
    for target in names_for("plan"):
        for source in ["plan", "soft", "/dev/stdin"]:
            with open("plan") as file:
                expect_refused(target, "--plan", source, stdin=file)
            assert Path(target).read_text() == PLAN, (target, source)


def piped_plan():
    """A plan that comes from a pipe doesn't get in the way of a save."""
    make_scan()
    scan = Path("scan").read_bytes()
    command = [PROGRAM, "map", "scan", "--plan", "/dev/stdin", "--save", "wall.txt"]
    outcome = subprocess.run(command, input=PLAN, capture_output=True, text=True, timeout=60)
    assert outcome.returncode == 0, outcome.stderr
    assert Path("wall.txt").read_text() == outcome.stdout and Path("scan").read_bytes() == scan


check_each(this_scan, other_scan, pipes_and_devices, plan, piped_plan)
