// The three passes that a look makes over the tiles, in order, and how they read a stamp.
part of scan_file

// Holes only save reads: a stamp that's in one would have read as zeros. Whether the pixels are
// allocated is never asked, since a black tile's needn't be, and an unfinished tile's may be.
fn ScanFile.survey(self, next_data: fn(Int) -> Extent?) -> Grid {
  claim every contents: List<u8> {
    if succeeds and io.holds(@file.name, contents) { is_backed_by(result, contents, @layout) }
  }

  claim every contents: List<u8> {
    if succeeds and io.holds(@file.name, contents) and holes.answers_fit(contents) {
      describes(result, contents, @layout)
    }
  }

  claim if succeeds { agrees_with_plan(result, none) }

  var grid = Grid.empty(@layout.columns, @layout.rows), cursor = Cursor.new()
  for row in 0..@layout.rows {
    invariant every contents: List<u8> {
      if io.holds(@file.name, contents) { is_backed_by(grid, contents, @layout) }
    }

    invariant every contents: List<u8> {
      if io.holds(@file.name, contents) and holes.answers_fit(contents) {
        cursor.fits(contents) and describes_up_to(grid, contents, @layout, 0, row)
      }
    }

    for column in 0..@layout.columns {
      invariant every contents: List<u8> {
        if io.holds(@file.name, contents) and holes.answers_fit(contents) {
          cursor.fits(contents) and describes_up_to(grid, contents, @layout, column, row)
        }
      }

      invariant every contents: List<u8> {
        if io.holds(@file.name, contents) { is_backed_by(grid, contents, @layout) }
      }

      tile = Position { column, row }
      opening = @find_stamp(tile, :opening, edit cursor, next_data)
      closing = @find_stamp(tile, :closing, edit cursor, next_data)
      grid.set(tile, stamps.judge(opening, closing))
    }
  }

  grid
}

// A survey takes time, so it can find one tile finished before it's rescanned or wiped, and its
// neighbor finished only after. Reading the stamps again rules that out: the tiles that still have
// the same two were all finished at once, when the survey ended.
fn ScanFile.confirm(self, edit grid: Grid) {
  require grid.columns == @layout.columns and grid.rows == @layout.rows

  // Whatever the survey saw, a tile stays finished only if it has both its stamps now.
  claim every contents: List<u8> {
    if succeeds and io.holds(@file.name, contents) { is_backed_by(grid, contents, @layout) }
  }

  claim every contents: List<u8> {
    if is_backed_by(old grid, contents, @layout) { is_backed_by(grid, contents, @layout) }
  }

  claim every contents: List<u8> {
    if succeeds and io.holds(@file.name, contents) and is_backed_by(old grid, contents, @layout) {
      identical(grid, old grid)
    }
  }

  claim if agrees_with_plan(old grid, none) { agrees_with_plan(grid, none) }

  for row in 0..@layout.rows {
    for column in 0..@layout.columns {
      tile = Position { column, row }
      :finished(pass) = grid.at(column, row) else continue
      if @read_stamp(tile, :opening) != pass or @read_stamp(tile, :closing) != pass {
        grid.set(tile, :unfinished)
      }
    }
  }
}

// A survey can also find an unplanned tile empty just before it's begun, and its neighbor finished
// only after. So a tile is skipped only if it still has no stamp now. Unless it was wiped, it then
// had none when the survey ended, which is when the finished tiles were all finished.
fn ScanFile.recheck_unplanned(self, edit grid: Grid, next_data: fn(Int) -> Extent?) {
  require grid.columns == @layout.columns and grid.rows == @layout.rows

  // It changes just the unplanned tiles that were empty, and finds none of them finished.
  claim if succeeds { is_rechecked_up_to(grid, old grid, @plan, 0, grid.rows) }

  // Whatever the survey saw, such a tile is skipped if it has no stamp now, and only then.
  claim every contents: List<u8> {
    if succeeds and io.holds(@file.name, contents) and holes.answers_fit(contents) {
      rechecks_fit(grid, old grid, contents, @layout)
    }
  }

  plan = @plan else return
  var cursor = Cursor.new()  // The holes that the survey found may have been filled since.
  for row in 0..@layout.rows {
    invariant is_rechecked_up_to(grid, old grid, @plan, 0, row)
    invariant every contents: List<u8> {
      if io.holds(@file.name, contents) and holes.answers_fit(contents) {
        cursor.fits(contents) and rechecks_fit(grid, old grid, contents, @layout)
      }
    }

    for column in 0..@layout.columns {
      invariant is_rechecked_up_to(grid, old grid, @plan, column, row)
      invariant every contents: List<u8> {
        if io.holds(@file.name, contents) and holes.answers_fit(contents) {
          cursor.fits(contents) and rechecks_fit(grid, old grid, contents, @layout)
        }
      }

      if grid.at(column, row) is :empty and not plan.visits(column, row) {
        tile = Position { column, row }
        opening = @find_stamp(tile, :opening, edit cursor, next_data)
        closing = @find_stamp(tile, :closing, edit cursor, next_data)

        // Even with both its stamps, the tile may not have been finished when the survey ended.
        grid.set(tile, if opening is none and closing is none { :skipped } else { :unfinished })
      }
    }
  }
}

// Unless this is inlined, a look at a scan that's mostly holes takes twice as long.
inline fn ScanFile.find_stamp(
  self,
  tile: Position,
  end: End,
  edit cursor: Cursor,
  next_data: fn(Int) -> Extent?,
) -> Pass? {
  claim every contents: List<u8> {
    if succeeds
        and io.holds(@file.name, contents)
        and holes.answers_fit(contents)
        and (old cursor).fits(contents) {
      cursor.fits(contents) and is_pass_of(result, contents, @layout, tile, end)
    }
  }

  at = @stamp_offset(tile, end)
  if cursor.is_hole(at, stamp_size) { return none }
  if cursor.covers(at) { return @read_stamp(tile, end) }
  @seek_stamp(tile, end, edit cursor, next_data)
}

// Finds a stamp that's past the cursor's answer. That's rare, and doing it in `find_stamp` would
// slow the loops over the tiles.
fn ScanFile.seek_stamp(
  self,
  tile: Position,
  end: End,
  edit cursor: Cursor,
  next_data: fn(Int) -> Extent?,
) -> Pass? {
  at = @stamp_offset(tile, end)

  // Before a new run of data is read, read-ahead has to be kept from running on past it.
  if cursor.move_to(at, next_data) is some(new_run) { @prefetch_after(new_run) }
  if cursor.is_hole(at, stamp_size) { none } else { @read_stamp(tile, end) }
}

fn ScanFile.read_stamp(self, tile: Position, end: End) -> Pass? {
  claim every contents: List<u8> {
    if succeeds and io.holds(@file.name, contents) {
      is_pass_of(result, contents, @layout, tile, end)
    }
  }

  var stamp = [u8(0); stamp_size]
  size = @file.read_at(@stamp_offset(tile, end), edit stamp)
  if size < stamp_size { fail ScanGone {} }
  stamps.decode(stamp, end, Owner { scan_id: @layout.scan_id, tile })
}

fn ScanFile.stamp_offset(self, tile: Position, end: End) -> Int {
  match end {
    :opening => @layout.opening_offset(tile)
    :closing => @layout.closing_offset(tile)
  }
}
