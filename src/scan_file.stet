// Reads the state of each tile from a scan file that a microscope may be writing.
import file_details
import io
import ./grid { Grid }
import ./holes { Cursor, Extent, Probe }
import ./layout { HeaderProblem, Layout, Position, header_size, stamp_size }
import ./stamps { End, Owner, Pass }

pub type ScanFile {
  pub readonly path: Path,
  file: io.File,
  probe: Probe?,
  pub readonly layout: Layout,
}

// The path no longer leads to the scan that was opened.
pub data ScanGone {}

// Whether these contents have that stamp at the place where README.md puts it.
spec fn has_stamp(contents: [u8], layout: Layout, tile: Position, end: End, pass: Pass) -> Bool {
  slot = 28 + (tile.row * layout.columns + tile.column) * (layout.pixel_bytes + 40)
  at = if end is :opening { slot } else { slot + 20 + layout.pixel_bytes }
  0 <= at
    and at + 20 <= contents.size
    and stamps.is_stamp(contents[at..at + 20], end, Owner { scan_id: layout.scan_id, tile }, pass)
}

// Whether each tile that the grid calls finished has both stamps of that pass.
spec fn is_backed_by(grid: Grid, contents: [u8], layout: Layout) -> Bool {
  every row in 0..grid.rows {
    every column in 0..grid.columns {
      if grid.at(column, row) is :finished(pass) {
        has_stamp(contents, layout, Position { column, row }, :opening, pass)
          and has_stamp(contents, layout, Position { column, row }, :closing, pass)
      }
    }
  }
}

pub fn ScanFile.open(path: Path, uses_holes: Bool) -> ScanFile {
  file = file_details.open_regular_file(path)
  layout = read_layout(file)
  probe = if uses_holes { holes.open_probe(path, file.stat()) } else { none }
  ScanFile { path, file, probe, layout }
}

fn read_layout(file: io.File) -> Layout {
  var header = [u8(0); header_size]
  size = file.read_at(0, edit header)
  Layout.parse(header[..size], file.size())
}

pub fn ScanFile.look(self) -> Grid {
  claim never uses files except [files.read, holes.Holes]
  claim every contents: List<u8> {
    if succeeds and io.holds(@file.name, contents) { is_backed_by(result, contents, @layout) }
  }

  @look_with(from => holes.next_data(@probe, from))
}

fn ScanFile.look_with(self, next_data: fn(Int) -> Extent?) -> Grid {
  var grid = @survey(next_data)
  @confirm(edit grid)

  // This comes last, so that it also catches a file that was swapped during the survey.
  if not @is_still_there() { fail ScanGone {} }
  grid
}

fn ScanFile.is_still_there(self) -> Bool {
  named = io.stat(@path) else return false
  layout = read_layout(@file) catch HeaderProblem(_) { return false }
  named.is_same_file(@file.stat()) and layout == @layout
}

// Holes only save reads: a stamp that's in one would have read as zeros. Whether the pixels are
// allocated is never asked, since a black tile's needn't be, and an unfinished tile's may be.
fn ScanFile.survey(self, next_data: fn(Int) -> Extent?) -> Grid {
  claim every contents: List<u8> {
    if succeeds and io.holds(@file.name, contents) { is_backed_by(result, contents, @layout) }
  }

  var grid = Grid.empty(@layout.columns, @layout.rows), cursor = Cursor.new()
  for row in 0..@layout.rows {
    invariant every contents: List<u8> {
      if io.holds(@file.name, contents) { is_backed_by(grid, contents, @layout) }
    }

    for column in 0..@layout.columns {
      invariant every contents: List<u8> {
        if io.holds(@file.name, contents) { is_backed_by(grid, contents, @layout) }
      }

      tile = Position { column, row }
      opening = @find_stamp(tile, :opening, edit cursor, next_data)
      closing = @find_stamp(tile, :closing, edit cursor, next_data)
      grid.set(tile, stamps.judge(opening, closing))
    }
  }

  grid
}

// A survey takes time, so it can find one tile finished before a rescan of it begins, and its
// neighbor finished only after. Reading the opening stamps again rules that out: the tiles that are
// still in the same pass were all finished at once, when the survey ended.
fn ScanFile.confirm(self, edit grid: Grid) {
  claim every contents: List<u8> {
    if is_backed_by(old grid, contents, @layout) { is_backed_by(grid, contents, @layout) }
  }

  for row in 0..@layout.rows {
    for column in 0..@layout.columns {
      tile = Position { column, row }
      :finished(pass) = grid.at(column, row) else continue
      if @read_stamp(tile, :opening) != pass { grid.set(tile, :unfinished) }
    }
  }
}

fn ScanFile.find_stamp(
  self,
  tile: Position,
  end: End,
  edit cursor: Cursor,
  next_data: fn(Int) -> Extent?,
) -> Pass? {
  if cursor.is_hole(@stamp_offset(tile, end), stamp_size, next_data) { return none }
  @read_stamp(tile, end)
}

fn ScanFile.read_stamp(self, tile: Position, end: End) -> Pass? {
  claim every contents: List<u8> {
    if succeeds and io.holds(@file.name, contents) {
      every pass: Pass {
        (result == some(pass)) == has_stamp(contents, @layout, tile, end, pass)
      }
    }
  }

  var stamp = [u8(0); stamp_size]
  size = @file.read_at(@stamp_offset(tile, end), edit stamp)
  if size < stamp_size { fail ScanGone {} }
  stamps.decode(stamp, end, Owner { scan_id: @layout.scan_id, tile })
}

fn ScanFile.stamp_offset(self, tile: Position, end: End) -> Int {
  match end {
    :opening => @layout.opening_offset(tile)
    :closing => @layout.closing_offset(tile)
  }
}
