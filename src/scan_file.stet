// Reads the state of each tile from a scan file that a microscope may be writing.
import file_details
import io
import ./grid { Grid }
import ./layout { HeaderProblem, Layout, Position, header_size, stamp_size }
import ./stamps { End, Owner, Pass }

pub fn open(path: Path) -> io.File { file_details.open_regular_file(path) }

pub fn read_layout(file: io.File) -> Layout {
  var header = [u8(0); header_size]
  size = file.read_at(0, edit header)
  Layout.parse(header[..size], file.size())
}

pub fn survey(file: io.File, layout: Layout) -> Grid {
  var grid = Grid.empty(layout.columns, layout.rows)
  for row in 0..layout.rows {
    for column in 0..layout.columns {
      tile = Position { column, row }
      opening = read_stamp(file, layout, tile, :opening)
      closing = read_stamp(file, layout, tile, :closing)
      grid.set(tile, stamps.judge(opening, closing))
    }
  }

  grid
}

fn read_stamp(file: io.File, layout: Layout, tile: Position, end: End) -> Pass? {
  var stamp = [u8(0); stamp_size]
  size = file.read_at(stamp_offset(layout, tile, end), edit stamp)
  if size < stamp_size { fail HeaderProblem.not_full_size }
  stamps.decode(stamp, end, Owner { scan_id: layout.scan_id, tile })
}

fn stamp_offset(layout: Layout, tile: Position, end: End) -> Int {
  match end {
    :opening => layout.opening_offset(tile)
    :closing => layout.closing_offset(tile)
  }
}
