// Reads the state of each tile from a scan file that a microscope may be writing.
import file_details
import io
import ./grid { Grid }
import ./layout { HeaderProblem, Layout, Position, header_size, stamp_size }
import ./stamps { End, Owner, Pass }

pub type ScanFile { path: Path, file: io.File, pub readonly layout: Layout }

// The path no longer leads to the scan that was opened.
pub data ScanGone {}

pub fn ScanFile.open(path: Path) -> ScanFile {
  file = file_details.open_regular_file(path)
  layout = read_layout(file)
  ScanFile { path, file, layout }
}

fn read_layout(file: io.File) -> Layout {
  var header = [u8(0); header_size]
  size = file.read_at(0, edit header)
  Layout.parse(header[..size], file.size())
}

pub fn ScanFile.look(self) -> Grid {
  grid = @survey()

  // This comes last, so that it also catches a file that was swapped during the survey.
  if not @is_still_there() { fail ScanGone {} }
  grid
}

fn ScanFile.is_still_there(self) -> Bool {
  named = io.stat(@path) else return false
  layout = read_layout(@file) catch HeaderProblem(_) { return false }
  named.is_same_file(@file.stat()) and layout == @layout
}

fn ScanFile.survey(self) -> Grid {
  var grid = Grid.empty(@layout.columns, @layout.rows)
  for row in 0..@layout.rows {
    for column in 0..@layout.columns {
      tile = Position { column, row }
      opening = @read_stamp(tile, :opening)
      closing = @read_stamp(tile, :closing)
      grid.set(tile, stamps.judge(opening, closing))
    }
  }

  grid
}

fn ScanFile.read_stamp(self, tile: Position, end: End) -> Pass? {
  var stamp = [u8(0); stamp_size]
  size = @file.read_at(@stamp_offset(tile, end), edit stamp)
  if size < stamp_size { fail ScanGone {} }
  stamps.decode(stamp, end, Owner { scan_id: @layout.scan_id, tile })
}

fn ScanFile.stamp_offset(self, tile: Position, end: End) -> Int {
  match end {
    :opening => @layout.opening_offset(tile)
    :closing => @layout.closing_offset(tile)
  }
}
