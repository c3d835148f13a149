// Reads the state of each tile from a scan file that a microscope may be writing.
import file_details
import io
import ./grid { Grid }
import ./holes { Cursor, Extent, Probe }
import ./layout { HeaderProblem, Layout, Position, header_size, stamp_size }
import ./plans { Plan }
import ./prefetch
import ./stamps { End, Owner, Pass, Tile }

pub type ScanFile {
  pub readonly path: Path,
  file: io.File,
  probe: Probe?,
  uses_holes: Bool,
  pub readonly layout: Layout,
  plan: Plan? = none,
}
  claim if @plan is some(plan) {
    plan.columns == @layout.columns and plan.rows == @layout.rows
  }

// The path no longer leads to the scan that was opened.
pub data ScanGone {}

// Whether these contents have that stamp at the place where README.md puts it.
spec fn has_stamp(contents: [u8], layout: Layout, tile: Position, end: End, pass: Pass) -> Bool {
  slot = 28 + (tile.row * layout.columns + tile.column) * (layout.pixel_bytes + 40)
  at = if end is :opening { slot } else { slot + 20 + layout.pixel_bytes }
  0 <= at
    and at + 20 <= contents.size
    and stamps.is_stamp(contents[at..at + 20], end, Owner { scan_id: layout.scan_id, tile }, pass)
}

// Whether each tile that the grid calls finished has both stamps of that pass.
spec fn is_backed_by(grid: Grid, contents: [u8], layout: Layout) -> Bool {
  every row in 0..grid.rows {
    every column in 0..grid.columns {
      if grid.at(column, row) is :finished(pass) {
        has_stamp(contents, layout, Position { column, row }, :opening, pass)
          and has_stamp(contents, layout, Position { column, row }, :closing, pass)
      }
    }
  }
}

// Whether `found` is the pass of the tile's stamp at that end, or none if there's no such stamp.
spec fn is_pass_of(found: Pass?, contents: [u8], layout: Layout, tile: Position, end: End) -> Bool {
  every pass: Pass {
    (found == some(pass)) == has_stamp(contents, layout, tile, end, pass)
  }
}

spec fn has_no_stamp(contents: [u8], layout: Layout, tile: Position) -> Bool {
  every pass: Pass {
    not has_stamp(contents, layout, tile, :opening, pass)
      and not has_stamp(contents, layout, tile, :closing, pass)
  }
}

// Whether README.md's table gives the tile this state. Its pixels play no part, and
// `agrees_with_plan` says which of the tiles with no stamp are skipped.
spec fn is_state_of(state: Tile, contents: [u8], layout: Layout, tile: Position) -> Bool {
  (state is :empty | :skipped) == has_no_stamp(contents, layout, tile) and every pass: Pass {
    (state == :finished(pass))
      == (has_stamp(contents, layout, tile, :opening, pass)
        and has_stamp(contents, layout, tile, :closing, pass))
  }
}

// Whether the grid has the right state for every tile of the scan.
spec fn describes(grid: Grid, contents: [u8], layout: Layout) -> Bool {
  grid.columns == layout.columns and grid.rows == layout.rows and every row in 0..grid.rows {
    every column in 0..grid.columns {
      is_state_of(grid.at(column, row), contents, layout, Position { column, row })
    }
  }
}

// With no plan, every tile counts as planned.
spec fn is_unplanned(plan: Plan?, column: Int, row: Int) -> Bool {
  plan is some(given)
    and 0 <= column < given.columns
    and 0 <= row < given.rows
    and not given.visits(column, row)
}

// Whether the grid calls no planned tile skipped, and no unplanned tile empty.
spec fn agrees_with_plan(grid: Grid, plan: Plan?) -> Bool {
  every row in 0..grid.rows {
    every column in 0..grid.columns {
      grid.at(column, row)
        != if is_unplanned(plan, column, row) { Tile.empty } else { Tile.skipped }
    }
  }
}

pub fn ScanFile.open(path: Path, uses_holes: Bool) -> ScanFile {
  file = file_details.open_regular_file(path)
  layout = read_layout(file)
  needs_probe = uses_holes or prefetch.is_needed(layout)
  probe = if needs_probe { holes.open_probe(path, file.stat()) } else { none }
  ScanFile { path, file, probe, uses_holes, layout }
}

// From now on, looks find the unplanned tiles that have no stamp skipped.
pub fn ScanFile.set_plan(edit self, take plan: Plan) {
  claim fails == (plan.columns != @layout.columns or plan.rows != @layout.rows)

  plan.check_fit(@layout)
  @plan = plan
}

// Whether the path leads to this scan, or to a file that has taken its name since the last look.
pub fn ScanFile.is_at(self, path: Path) -> Bool {
  named = io.stat(path) else return false
  named.is_same_file(@file.stat()) or io.is_same_file(path, @path)
}

fn read_layout(file: io.File) -> Layout {
  var header = [u8(0); header_size]
  size = file.read_at(0, edit header)
  Layout.parse(header[..size], file.size())
}

pub fn ScanFile.look(self) -> Grid {
  claim never uses files except [files.read, holes.Holes]

  // The cursor is never told of a hole that the file system didn't report.
  claim every contents: List<u8> {
    not holes.were_truthful(contents) or holes.answers_fit(contents)
  }

  // In a file that stays the same, a tile that's found finished has both its stamps, even if the
  // file system lies about its holes.
  claim every contents: List<u8> {
    if succeeds and io.holds(@file.name, contents) { is_backed_by(result, contents, @layout) }
  }

  // If it doesn't lie, every tile is found in the state that its stamps give it.
  claim every contents: List<u8> {
    if succeeds and io.holds(@file.name, contents) and holes.were_truthful(contents) {
      describes(result, contents, @layout)
    }
  }

  // Whatever is written meanwhile, a planned tile is never found skipped.
  claim if succeeds { agrees_with_plan(result, @plan) }

  prefetch.all_stamps(@probe, @layout, from => @next_data(from))
  @look_with(from => {
    found = @next_data(from)
    if found is some(run) { prefetch.stamps_after(run, @probe, @layout) }
    found
  })
}

fn ScanFile.next_data(self, from: Int) -> Extent? {
  if @uses_holes { holes.next_data(@probe, from) } else { holes.next_data(none, from) }
}

// Only one grid describes a file, so looks that get truthful answers about holes, or none, agree.
pub proof fn looks_agree(a: Grid, b: Grid, contents: [u8], layout: Layout, plan: Plan?) {
  require describes(a, contents, layout) and describes(b, contents, layout)
  require agrees_with_plan(a, plan) and agrees_with_plan(b, plan)

  claim every row in 0..layout.rows {
    every column in 0..layout.columns { a.at(column, row) == b.at(column, row) }
  }
}

fn ScanFile.look_with(self, next_data: fn(Int) -> Extent?) -> Grid {
  claim every contents: List<u8> {
    if succeeds and io.holds(@file.name, contents) and holes.answers_fit(contents) {
      describes(result, contents, @layout)
    }
  }

  claim every contents: List<u8> {
    if succeeds and io.holds(@file.name, contents) { is_backed_by(result, contents, @layout) }
  }

  // No survey's findings are returned without being confirmed.
  claim if succeeds {
    ScanFile.confirm returned _ and ScanFile.recheck_unplanned returned _
  }

  claim if succeeds { agrees_with_plan(result, @plan) }

  var grid = @survey(next_data)
  @confirm(edit grid)
  @recheck_unplanned(edit grid, next_data)

  // This comes last, so that it also catches a file that was swapped during the survey.
  if not @is_still_there() { fail ScanGone {} }
  grid
}

fn ScanFile.is_still_there(self) -> Bool {
  named = io.stat(@path) else return false
  layout = read_layout(@file) catch HeaderProblem(_) { return false }
  named.is_same_file(@file.stat()) and layout == @layout
}

// Holes only save reads: a stamp that's in one would have read as zeros. Whether the pixels are
// allocated is never asked, since a black tile's needn't be, and an unfinished tile's may be.
fn ScanFile.survey(self, next_data: fn(Int) -> Extent?) -> Grid {
  claim every contents: List<u8> {
    if succeeds and io.holds(@file.name, contents) { is_backed_by(result, contents, @layout) }
  }

  claim every contents: List<u8> {
    if succeeds and io.holds(@file.name, contents) and holes.answers_fit(contents) {
      describes(result, contents, @layout)
    }
  }

  claim if succeeds { agrees_with_plan(result, none) }

  var grid = Grid.empty(@layout.columns, @layout.rows), cursor = Cursor.new()
  for row in 0..@layout.rows {
    invariant every contents: List<u8> {
      if io.holds(@file.name, contents) { is_backed_by(grid, contents, @layout) }
    }

    invariant every contents: List<u8> {
      if io.holds(@file.name, contents) and holes.answers_fit(contents) {
        cursor.fits(contents) and describes_up_to(grid, contents, @layout, 0, row)
      }
    }

    for column in 0..@layout.columns {
      invariant every contents: List<u8> {
        if io.holds(@file.name, contents) and holes.answers_fit(contents) {
          cursor.fits(contents) and describes_up_to(grid, contents, @layout, column, row)
        }
      }

      invariant every contents: List<u8> {
        if io.holds(@file.name, contents) { is_backed_by(grid, contents, @layout) }
      }

      tile = Position { column, row }
      opening = @find_stamp(tile, :opening, edit cursor, next_data)
      closing = @find_stamp(tile, :closing, edit cursor, next_data)
      grid.set(tile, stamps.judge(opening, closing))
    }
  }

  grid
}

// Whether the grid is right about the tiles that a survey visits before this one.
spec fn describes_up_to(
  grid: Grid,
  contents: [u8],
  layout: Layout,
  next_column: Int,
  next_row: Int,
) -> Bool {
  every row in 0..grid.rows {
    every column in 0..grid.columns {
      if row < next_row or (row == next_row and column < next_column) {
        is_state_of(grid.at(column, row), contents, layout, Position { column, row })
      }
    }
  }
}

// A survey takes time, so it can find one tile finished before it's rescanned or wiped, and its
// neighbor finished only after. Reading the stamps again rules that out: the tiles that still have
// the same two were all finished at once, when the survey ended.
fn ScanFile.confirm(self, edit grid: Grid) {
  require grid.columns == @layout.columns and grid.rows == @layout.rows

  // Whatever the survey saw, a tile stays finished only if it has both its stamps now.
  claim every contents: List<u8> {
    if succeeds and io.holds(@file.name, contents) { is_backed_by(grid, contents, @layout) }
  }

  claim every contents: List<u8> {
    if is_backed_by(old grid, contents, @layout) { is_backed_by(grid, contents, @layout) }
  }

  claim every contents: List<u8> {
    if succeeds and io.holds(@file.name, contents) and is_backed_by(old grid, contents, @layout) {
      identical(grid, old grid)
    }
  }

  claim if agrees_with_plan(old grid, none) { agrees_with_plan(grid, none) }

  for row in 0..@layout.rows {
    for column in 0..@layout.columns {
      tile = Position { column, row }
      :finished(pass) = grid.at(column, row) else continue
      if @read_stamp(tile, :opening) != pass or @read_stamp(tile, :closing) != pass {
        grid.set(tile, :unfinished)
      }
    }
  }
}

// A survey can also find an unplanned tile empty just before it's begun, and its neighbor finished
// only after. So a tile is skipped only if it still has no stamp now. Unless it was wiped, it then
// had none when the survey ended, which is when the finished tiles were all finished.
fn ScanFile.recheck_unplanned(self, edit grid: Grid, next_data: fn(Int) -> Extent?) {
  require grid.columns == @layout.columns and grid.rows == @layout.rows

  // It changes just the unplanned tiles that were empty, and finds none of them finished.
  claim if succeeds { is_rechecked_up_to(grid, old grid, @plan, 0, grid.rows) }

  // Whatever the survey saw, such a tile is skipped if it has no stamp now, and only then.
  claim every contents: List<u8> {
    if succeeds and io.holds(@file.name, contents) and holes.answers_fit(contents) {
      rechecks_fit(grid, old grid, contents, @layout)
    }
  }

  plan = @plan else return
  var cursor = Cursor.new()  // The holes that the survey found may have been filled since.
  for row in 0..@layout.rows {
    invariant is_rechecked_up_to(grid, old grid, @plan, 0, row)
    invariant every contents: List<u8> {
      if io.holds(@file.name, contents) and holes.answers_fit(contents) {
        cursor.fits(contents) and rechecks_fit(grid, old grid, contents, @layout)
      }
    }

    for column in 0..@layout.columns {
      invariant is_rechecked_up_to(grid, old grid, @plan, column, row)
      invariant every contents: List<u8> {
        if io.holds(@file.name, contents) and holes.answers_fit(contents) {
          cursor.fits(contents) and rechecks_fit(grid, old grid, contents, @layout)
        }
      }

      if grid.at(column, row) is :empty and not plan.visits(column, row) {
        tile = Position { column, row }
        opening = @find_stamp(tile, :opening, edit cursor, next_data)
        closing = @find_stamp(tile, :closing, edit cursor, next_data)

        // Even with both its stamps, the tile may not have been finished when the survey ended.
        grid.set(tile, if opening is none and closing is none { :skipped } else { :unfinished })
      }
    }
  }
}

// Whether the grid is as it was surveyed, except that the unplanned empty tiles before this one are
// now skipped or unfinished.
spec fn is_rechecked_up_to(
  grid: Grid,
  surveyed: Grid,
  plan: Plan?,
  next_column: Int,
  next_row: Int,
) -> Bool {
  grid.columns == surveyed.columns and grid.rows == surveyed.rows and every row in 0..grid.rows {
    every column in 0..grid.columns {
      is_earlier = row < next_row or (row == next_row and column < next_column)
      if is_earlier and surveyed.at(column, row) is :empty and is_unplanned(plan, column, row) {
        grid.at(column, row) is :skipped | :unfinished
      } else {
        grid.at(column, row) == surveyed.at(column, row)
      }
    }
  }
}

// Whether each tile that has changed since the survey is skipped exactly if it has no stamp.
spec fn rechecks_fit(grid: Grid, surveyed: Grid, contents: [u8], layout: Layout) -> Bool {
  grid.columns == surveyed.columns and grid.rows == surveyed.rows and every row in 0..grid.rows {
    every column in 0..grid.columns {
      if grid.at(column, row) != surveyed.at(column, row) {
        (grid.at(column, row) is :skipped)
          == has_no_stamp(contents, layout, Position { column, row })
      }
    }
  }
}

// Unless this is inlined, a look at a scan that's mostly holes takes twice as long.
inline fn ScanFile.find_stamp(
  self,
  tile: Position,
  end: End,
  edit cursor: Cursor,
  next_data: fn(Int) -> Extent?,
) -> Pass? {
  claim every contents: List<u8> {
    if succeeds
        and io.holds(@file.name, contents)
        and holes.answers_fit(contents)
        and (old cursor).fits(contents) {
      cursor.fits(contents) and is_pass_of(result, contents, @layout, tile, end)
    }
  }

  if cursor.is_hole(@stamp_offset(tile, end), stamp_size, next_data) { return none }
  @read_stamp(tile, end)
}

fn ScanFile.read_stamp(self, tile: Position, end: End) -> Pass? {
  claim every contents: List<u8> {
    if succeeds and io.holds(@file.name, contents) {
      is_pass_of(result, contents, @layout, tile, end)
    }
  }

  var stamp = [u8(0); stamp_size]
  size = @file.read_at(@stamp_offset(tile, end), edit stamp)
  if size < stamp_size { fail ScanGone {} }
  stamps.decode(stamp, end, Owner { scan_id: @layout.scan_id, tile })
}

fn ScanFile.stamp_offset(self, tile: Position, end: End) -> Int {
  match end {
    :opening => @layout.opening_offset(tile)
    :closing => @layout.closing_offset(tile)
  }
}
