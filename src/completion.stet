// Whether a scan is done, and how that changes from one look at the file to the next.
import ./grid { Grid }
import ./layout { Position, Side }
import ./regions { Region }

pub data Totals { finished: Int, skipped: Int }

// What a look says of the whole scan: `resumed` before its regions, and `done` after them.
pub data Notices { resumed: Bool = false, done: Totals? = none }

pub spec fn all_settled(grid: Grid) -> Bool {
  every row in 0..grid.rows {
    every column in 0..grid.columns { grid.at(column, row) is :finished(_) | :skipped }
  }
}

// `done` stands exactly when the last look found the scan done, so there's no flag to keep.
pub fn notices(before: Grid, after: Grid) -> Notices {
  claim result.resumed == (all_settled(before) and before != after)
  claim (result.done is not none) == (all_settled(after) and before != after)

  // A stitcher that was right about whether the scan was done is still right.
  claim all_settled(after)
    == (result.done is not none or (all_settled(before) and not result.resumed))

  if before == after { return Notices {} }
  Notices { resumed: is_done(before), done: if is_done(after) { totals(after) } else { none } }
}

pub fn is_done(grid: Grid) -> Bool {
  claim result == all_settled(grid)

  for row in 0..grid.rows {
    for column in 0..grid.columns {
      if not grid.at(column, row).is_settled() { return false }
    }
  }

  true
}

// Once a scan is done, no finished tile is left out of the stitching.
pub proof fn done_covers_tile(grid: Grid, size: Side, tile: Position) {
  require tile.column < grid.columns and tile.row < grid.rows
  require all_settled(grid) and grid.at(tile.column, tile.row) is :finished(_)

  claim any region in regions.partition(grid.columns, grid.rows, size) {
    region.owns(tile.column, tile.row) and regions.may_stitch(region, grid)
  }

  squares = regions.partition(grid.columns, grid.rows, size)
  prove regions.owners(squares, tile.column, tile.row) == 1
}

// A tile that's still awaited holds back `done`, and every region that uses it.
pub proof fn awaited_tile_holds_back(before: Grid, after: Grid, tile: Position) {
  require before.columns == after.columns and before.rows == after.rows
  require tile.column < after.columns and tile.row < after.rows
  require after.at(tile.column, tile.row) is :empty | :unfinished

  claim notices(before, after).done is none
  claim every region: Region {
    if region.uses(tile.column, tile.row) { not regions.may_stitch(region, after) }
  }
}

fn totals(grid: Grid) -> Totals {
  var finished = 0, skipped = 0
  for row in 0..grid.rows {
    for column in 0..grid.columns {
      if grid.at(column, row) is :finished(_) { finished += 1 }
      if grid.at(column, row) is :skipped { skipped += 1 }
    }
  }

  Totals { finished, skipped }
}
