#!/usr/bin/env python3
"""A later save removes the hidden files of killed saves, however many were under way at once."""
import os
import signal
import subprocess

from scans import PROGRAM, Scan, run


def hidden_files():
    """Lists those that have been written to, so that their saves are well under way."""
    names = set()
    for entry in os.scandir():
        try:
            if entry.name.startswith(".") and entry.stat().st_size:
                names.add(entry.name)
        except FileNotFoundError:  # Its save has ended.
            pass
    return names


def paused_save(target):
    """Starts a save, and pauses it while it has a hidden file."""
    before = hidden_files()
    for _ in range(100):
        command = [PROGRAM, "map", "scan", "--save", target]
        process = subprocess.Popen(command, stdout=subprocess.DEVNULL)
        started.append(process)
        while process.poll() is None and not hidden_files() - before:
            pass
        if process.returncode is None:
            os.kill(process.pid, signal.SIGSTOP)
            os.waitid(os.P_PID, process.pid, os.WSTOPPED | os.WEXITED | os.WNOWAIT)
            if hidden_files() - before:
                return process
        finish(process)
    raise AssertionError("every save ended before it could be paused")


def finish(process):
    process.send_signal(signal.SIGCONT)
    assert process.wait(60) == 0


def kill(process):
    process.kill()
    process.wait()


Scan("scan", 3000, 3000, 0)
started = []
try:
    first = paused_save("wall.txt")
    kill(paused_save("wall.txt"))
    finish(first)
    assert len(hidden_files()) == 1

    run("map", "scan", "--save", "wall.txt")
    assert sorted(os.listdir()) == ["scan", "wall.txt"], os.listdir()
finally:
    for process in started:
        kill(process)
