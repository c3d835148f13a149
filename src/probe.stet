// A probe asks the file system where a file's holes are, and advises the page cache of what will be
// read. probe.c answers the port, since std has no lseek or posix_fadvise.
import glue
import grants
import io

// The bytes from `start` up to, but not including, `end`.
pub data Extent { start: Int, end: Int }

// A second, read-only descriptor for the scan file.
pub foreign type Probe

pub port HolesAndCache {
  // Fails unless the path leads to the file that has this device and inode.
  Probe.open(file: grants.Readable, device: Int, inode: Int) readonly -> Probe
    fails glue.LibraryError

  // Returns the first run of data at or after `from`, or none if the rest of the file is a hole.
  Probe.next_data(self, from: Int) readonly -> Extent? fails glue.LibraryError

  // Asks for just the pages that have these bytes to be cached, and doesn't wait for them.
  Probe.prefetch(self, at: Int, size: Size) readonly
}

// Returns none if the file can't be probed. That costs time and cache, but changes no result.
pub fn open_probe(path: Path, file: io.Stat) -> Probe? {
  Probe.open(grants.readable(path), file.device, file.inode) catch _ { none }
}
