// Asks the file system where a file's data is. holes.c answers the port, since std has no lseek.
import glue
import grants
import io

// The bytes from `start` up to, but not including, `end`.
pub data Extent { start: Int, end: Int }

// A second, read-only descriptor for the scan file.
pub foreign type Probe

pub port Holes {
  // Fails unless the path leads to the file that has this device and inode.
  Probe.open(file: grants.Readable, device: Int, inode: Int) readonly -> Probe
    fails glue.LibraryError

  // Returns the first run of data at or after `from`, or none if the rest of the file is a hole.
  Probe.next_data(self, from: Int) readonly -> Extent? fails glue.LibraryError
}

// Returns none if the file can't be probed. That only costs time, as every stamp is then read.
pub fn open_probe(path: Path, file: io.Stat) -> Probe? {
  Probe.open(grants.readable(path), file.device, file.inode) catch _ { none }
}

// Where the file system can't say, everything may be data.
pub fn next_data(probe: Probe?, from: Int) -> Extent? {
  everything = Extent { start: from, end: Int.max_value() }
  opened = probe else return everything
  opened.next_data(from) catch _ { everything }
}

// The file system's latest answer: a hole, and the run of data that follows it. A hole can be
// filled at any time, so a Cursor mustn't be kept from one look to the next.
pub type Cursor { hole_start: Int = 0, data_start: Int = 0, data_end: Int = 0 }

pub fn Cursor.new() -> Cursor { Cursor {} }

// Whether all of these bytes are in a hole, and so are zeros. It calls `ask`, which answers as
// `next_data` does, only if the last answer doesn't cover them.
pub fn Cursor.is_hole(edit self, at: Int, size: Size, ask: fn(Int) -> Extent?) -> Bool {
  if not (@hole_start <= at < @data_end) {
    found = ask(at) else Extent { start: Int.max_value(), end: Int.max_value() }
    self = Cursor { hole_start: at, data_start: found.start, data_end: found.end }
  }

  at + size <= @data_start
}
