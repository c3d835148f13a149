"""Helps the scripts in this folder write real scans, by README.md's format, and watch them."""
import os
import select
import struct
import subprocess
import time
import zlib

PROGRAM = os.environ["PROGRAM"]


def skip(reason):
    """Ends a script that can't run on this machine."""
    with open(os.environ["SKIP_FILE"], "w") as file:
        file.write(reason)
    raise SystemExit


class Scan:
    def __init__(self, path, columns, rows, pixel_bytes, scan_id=77):
        self.path, self.columns, self.rows = path, columns, rows
        self.pixel_bytes, self.scan_id = pixel_bytes, scan_id
        self.size = self.slot(0, rows)
        self.file = os.open(path, os.O_RDWR | os.O_CREAT | os.O_EXCL)
        os.ftruncate(self.file, self.size)
        header = b"TILESCN1" + struct.pack("<QHHI", scan_id, columns, rows, pixel_bytes)
        self.write(0, header + struct.pack("<I", zlib.crc32(header)))

    def write(self, at, data):
        assert os.pwrite(self.file, data, at) == len(data)

    def reserve(self):
        """Allocates the whole file, without writing to it."""
        os.posix_fallocate(self.file, 0, self.size)

    def fill(self, byte):
        """Allocates the whole file, by writing this byte over all the slots."""
        self.write(28, bytes([byte]) * (self.size - 28))

    def reports_holes(self):
        """Whether the file system reports a hole in this file, which some never do."""
        return os.lseek(self.file, 0, os.SEEK_HOLE) < self.size

    def slot(self, column, row):
        return 28 + (row * self.columns + column) * (self.pixel_bytes + 40)

    def stamp(self, mark, column, row, number):
        return mark + struct.pack("<IQHH", number, self.scan_id, column, row)

    def begin(self, column, row, number=1):
        self.write(self.slot(column, row), self.stamp(b"OPEN", column, row, number))

    def paint(self, column, row):
        self.write(self.slot(column, row) + 20, b"\xab" * self.pixel_bytes)

    def finish(self, column, row, number=1):
        at = self.slot(column, row) + 20 + self.pixel_bytes
        self.write(at, self.stamp(b"DONE", column, row, number))

    def tile(self, column, row, number=1, is_black=False):
        self.begin(column, row, number)
        if not is_black:
            self.paint(column, row)
        self.finish(column, row, number)


def run(*arguments, env=None):
    """Returns what the program prints, and the number of reads that it made."""
    process = subprocess.Popen([PROGRAM, *arguments], stdout=subprocess.PIPE, text=True, env=env)
    if not select.select([process.stdout], [], [], 60)[0]:
        process.kill()
        raise TimeoutError(arguments)
    output = process.stdout.read()
    os.waitid(os.P_PID, process.pid, os.WEXITED | os.WNOWAIT)
    with open(f"/proc/{process.pid}/io") as counters:
        reads = int(dict(line.split(": ") for line in counters)["syscr"])
    assert process.wait() == 0, arguments
    return output, reads


class Stitcher:
    """Runs `watch`, and keeps the version of each region that stands released."""

    def __init__(self, *arguments):
        command = [PROGRAM, "watch", *arguments]
        self.process = subprocess.Popen(command, stdout=subprocess.PIPE, bufsize=0)
        self.held, self.withdrawals, self.unread = {}, [], b""
        self.skipped = {}  # The skipped tiles that each region's latest release listed.
        self.done = None  # The numbers of finished and skipped tiles, while `done` stands.

    def __enter__(self):
        return self

    def __exit__(self, *_):
        self.process.kill()
        self.process.wait()

    def take(self, line):
        verb, *words = line.split()
        fields = dict(word.split("=") for word in words)
        assert (verb == "resumed") == (self.done is not None), line
        if verb == "resumed":
            self.done = None
            return
        if verb == "done":
            self.end(int(fields["finished"]), int(fields["skipped"]))
            return

        region = f"{fields['columns']} {fields['rows']}"
        if verb == "release":
            self.skipped[region] = fields.get("skipped", "")
            self.release(region, int(fields["version"]))
        elif verb == "withdraw":
            self.withdraw(region)

    def release(self, region, version):
        assert region not in self.held, f"{region} was released twice"
        self.held[region] = version

    def withdraw(self, region):
        del self.held[region]
        self.withdrawals.append(region)

    def end(self, finished, skipped):
        self.done = (finished, skipped)

    def read(self, seconds):
        """Takes the next lines, or returns False if nothing is printed in that time."""
        if not select.select([self.process.stdout], [], [], seconds)[0]:
            return False
        chunk = self.process.stdout.read(1 << 16)
        assert chunk, f"the watcher ended at {self.held}"
        *lines, self.unread = (self.unread + chunk).split(b"\n")
        for line in lines:
            self.take(line.decode())
        return True

    def wait_until(self, condition):
        deadline = time.monotonic() + 60
        while not condition():
            assert self.read(max(deadline - time.monotonic(), 0)), f"stuck at {self.held}"

    def wait_to_hold(self, regions):
        self.wait_until(lambda: self.held == regions)
