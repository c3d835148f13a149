// The terms that a look's claims use. They restate README.md on purpose, so they mustn't be merged
// with the code that they check.
part of scan_file

// Whether these contents have that stamp at the place where README.md puts it.
spec fn has_stamp(contents: [u8], layout: Layout, tile: Position, end: End, pass: Pass) -> Bool {
  slot = 28 + (tile.row * layout.columns + tile.column) * (layout.pixel_bytes + 40)
  at = if end is :opening { slot } else { slot + 20 + layout.pixel_bytes }
  0 <= at
    and at + 20 <= contents.size
    and stamps.is_stamp(contents[at..at + 20], end, Owner { scan_id: layout.scan_id, tile }, pass)
}

// Whether each tile that the grid calls finished has both stamps of that pass.
spec fn is_backed_by(grid: Grid, contents: [u8], layout: Layout) -> Bool {
  every row in 0..grid.rows {
    every column in 0..grid.columns {
      if grid.at(column, row) is :finished(pass) {
        has_stamp(contents, layout, Position { column, row }, :opening, pass)
          and has_stamp(contents, layout, Position { column, row }, :closing, pass)
      }
    }
  }
}

// Whether `found` is the pass of the tile's stamp at that end, or none if there's no such stamp.
spec fn is_pass_of(found: Pass?, contents: [u8], layout: Layout, tile: Position, end: End) -> Bool {
  every pass: Pass {
    (found == some(pass)) == has_stamp(contents, layout, tile, end, pass)
  }
}

spec fn has_no_stamp(contents: [u8], layout: Layout, tile: Position) -> Bool {
  every pass: Pass {
    not has_stamp(contents, layout, tile, :opening, pass)
      and not has_stamp(contents, layout, tile, :closing, pass)
  }
}

// Whether README.md's table gives the tile this state. Its pixels play no part, and
// `agrees_with_plan` says which of the tiles with no stamp are skipped.
spec fn is_state_of(state: Tile, contents: [u8], layout: Layout, tile: Position) -> Bool {
  (state is :empty | :skipped) == has_no_stamp(contents, layout, tile) and every pass: Pass {
    (state == :finished(pass))
      == (has_stamp(contents, layout, tile, :opening, pass)
        and has_stamp(contents, layout, tile, :closing, pass))
  }
}

// Whether the grid has the right state for every tile of the scan.
spec fn describes(grid: Grid, contents: [u8], layout: Layout) -> Bool {
  grid.columns == layout.columns and grid.rows == layout.rows and every row in 0..grid.rows {
    every column in 0..grid.columns {
      is_state_of(grid.at(column, row), contents, layout, Position { column, row })
    }
  }
}

// With no plan, every tile counts as planned.
spec fn is_unplanned(plan: Plan?, column: Int, row: Int) -> Bool {
  plan is some(given)
    and 0 <= column < given.columns
    and 0 <= row < given.rows
    and not given.visits(column, row)
}

// Whether the grid calls no planned tile skipped, and no unplanned tile empty.
spec fn agrees_with_plan(grid: Grid, plan: Plan?) -> Bool {
  every row in 0..grid.rows {
    every column in 0..grid.columns {
      grid.at(column, row)
        != if is_unplanned(plan, column, row) { Tile.empty } else { Tile.skipped }
    }
  }
}

// Only one grid describes a file, so looks that get truthful answers about holes, or none, agree.
pub proof fn looks_agree(a: Grid, b: Grid, contents: [u8], layout: Layout, plan: Plan?) {
  require describes(a, contents, layout) and describes(b, contents, layout)
  require agrees_with_plan(a, plan) and agrees_with_plan(b, plan)

  claim every row in 0..layout.rows {
    every column in 0..layout.columns { a.at(column, row) == b.at(column, row) }
  }
}

// The rest say how far a pass has got, and only look_passes.stet uses them.

// Whether the grid is right about the tiles that a survey visits before this one.
spec fn describes_up_to(
  grid: Grid,
  contents: [u8],
  layout: Layout,
  next_column: Int,
  next_row: Int,
) -> Bool {
  every row in 0..grid.rows {
    every column in 0..grid.columns {
      if row < next_row or (row == next_row and column < next_column) {
        is_state_of(grid.at(column, row), contents, layout, Position { column, row })
      }
    }
  }
}

// Whether the grid is as it was surveyed, except that the unplanned empty tiles before this one are
// now skipped or unfinished.
spec fn is_rechecked_up_to(
  grid: Grid,
  surveyed: Grid,
  plan: Plan?,
  next_column: Int,
  next_row: Int,
) -> Bool {
  grid.columns == surveyed.columns and grid.rows == surveyed.rows and every row in 0..grid.rows {
    every column in 0..grid.columns {
      is_earlier = row < next_row or (row == next_row and column < next_column)
      if is_earlier and surveyed.at(column, row) is :empty and is_unplanned(plan, column, row) {
        grid.at(column, row) is :skipped | :unfinished
      } else {
        grid.at(column, row) == surveyed.at(column, row)
      }
    }
  }
}

// Whether each tile that has changed since the survey is skipped exactly if it has no stamp.
spec fn rechecks_fit(grid: Grid, surveyed: Grid, contents: [u8], layout: Layout) -> Bool {
  grid.columns == surveyed.columns and grid.rows == surveyed.rows and every row in 0..grid.rows {
    every column in 0..grid.columns {
      if grid.at(column, row) != surveyed.at(column, row) {
        (grid.at(column, row) is :skipped)
          == has_no_stamp(contents, layout, Position { column, row })
      }
    }
  }
}
