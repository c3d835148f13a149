// Which regions can be stitched, and how that changes from one look at the file to the next.
import ./grid { Grid }
import ./layout { Coordinate, Position, Side }

// A rectangle of tiles, which includes all four edges.
pub data Region { left: Coordinate, top: Coordinate, right: Coordinate, bottom: Coordinate }

// The number of regions that have this tile as one of their own.
pub spec fn owners(regions: [Region], column: Int, row: Int) -> Int {
  regions.count(region => region.owns(column, row))
}

pub spec fn Region.owns(self, column: Int, row: Int) -> Bool {
  @left <= column <= @right and @top <= row <= @bottom
}

// Whether a tile is at most one step from the region, in any of the eight directions.
pub spec fn Region.uses(self, column: Int, row: Int) -> Bool {
  @left - column <= 1 and column - @right <= 1 and @top - row <= 1 and row - @bottom <= 1
}

pub spec fn may_stitch(region: Region, grid: Grid) -> Bool {
  all_used_settled(region, grid) and any_own_finished(region, grid)
}

spec fn all_used_settled(region: Region, grid: Grid) -> Bool {
  every row in 0..grid.rows {
    every column in 0..grid.columns {
      if region.uses(column, row) { grid.at(column, row) is :finished(_) | :skipped }
    }
  }
}

spec fn any_own_finished(region: Region, grid: Grid) -> Bool {
  any row in 0..grid.rows {
    any column in 0..grid.columns {
      region.owns(column, row) and grid.at(column, row) is :finished(_)
    }
  }
}

spec fn all_used_same(region: Region, before: Grid, after: Grid) -> Bool {
  every row in 0..min(before.rows, after.rows) {
    every column in 0..min(before.columns, after.columns) {
      if region.uses(column, row) { before.at(column, row) == after.at(column, row) }
    }
  }
}

// Whether the region is a square of this size, counted from the top left tile, less any part of it
// that's past the scan's edge.
spec fn Region.is_square_of(self, columns: Int, rows: Int, size: Side) -> Bool {
  @left % size == 0
    and @top % size == 0
    and @left <= @right < columns
    and @top <= @bottom < rows
    and @right - @left + 1 == min(size, columns - @left)
    and @bottom - @top + 1 == min(size, rows - @top)
}

// Whether the regions go row by row, from left to right, with none twice.
spec fn are_in_order(regions: [Region]) -> Bool {
  every later in 0..regions.size {
    every earlier in 0..later {
      regions[earlier].starts_before(regions[later].left, regions[later].top)
    }
  }
}

spec fn Region.starts_before(self, column: Int, row: Int) -> Bool {
  @top < row or (@top == row and @left < column)
}

// A tile's pass, or 0 if it isn't finished or the region doesn't use it.
spec fn used_pass(region: Region, grid: Grid, column: Int, row: Int) -> Int {
  is_used = 0 <= column < grid.columns and 0 <= row < grid.rows and region.uses(column, row)
  if is_used and grid.at(column, row) is :finished(pass) { Int(pass) } else { 0 }
}

spec fn passes_in_row(region: Region, grid: Grid, row: Int) -> Int {
  range_list(0, grid.columns).sum(column => used_pass(region, grid, column, row))
}

// Cuts a scan into squares, row by row. Those at the right and bottom edges may be smaller.
pub fn partition(columns: Side, rows: Side, size: Side) -> List<Region> {
  // Each tile is in exactly one region.
  claim every row in 0..rows {
    every column in 0..columns { owners(result, column, row) == 1 }
  }

  claim every region in result { region.is_square_of(columns, rows, size) }
  claim are_in_order(result)

  var regions = List<Region>(), top = 0
  while top < rows {
    invariant top % size == 0

    var left = 0
    while left < columns {
      invariant left % size == 0
      invariant every row in 0..rows {
        every column in 0..columns {
          owners(regions, column, row)
            == if row < top or (row < top + size and column < left) { 1 } else { 0 }
        }
      }

      regions.push(Region {
        left,
        top,
        right: min(left + size, columns) - 1,
        bottom: min(top + size, rows) - 1,
      })

      left += size
    }

    top += size
  }

  regions
}

// Stitching a region uses its own tiles and those that touch it, even at a corner.
fn Region.with_border(self, grid: Grid) -> Region {
  Region {
    left: max(@left - 1, 0),
    top: max(@top - 1, 0),
    right: min(@right + 1, grid.columns - 1),
    bottom: min(@bottom + 1, grid.rows - 1),
  }
}

fn Region.is_ready(self, grid: Grid) -> Bool {
  claim result == may_stitch(self, grid)

  used = @with_border(grid)
  for row in used.top..used.bottom + 1 {
    for column in used.left..used.right + 1 {
      if not grid.at(column, row).is_settled() { return false }
    }
  }

  @has_finished_tile(grid)
}

fn Region.has_finished_tile(self, grid: Grid) -> Bool {
  for row in @top..@bottom + 1 {
    for column in @left..@right + 1 {
      if grid.at(column, row) is :finished(_) { return true }
    }
  }

  false
}

// The skipped tiles that a region uses, row by row.
pub fn Region.skipped_tiles(self, grid: Grid) -> List<Position> {
  claim every tile: Position {
    result.has(tile)
      == (tile.column < grid.columns
        and tile.row < grid.rows
        and @uses(tile.column, tile.row)
        and grid.at(tile.column, tile.row) is :skipped)
  }

  used = @with_border(grid)
  var tiles = List<Position>()
  for row in used.top..used.bottom + 1 {
    for column in used.left..used.right + 1 {
      if grid.at(column, row) is :skipped { tiles.push(Position { column, row }) }
    }
  }

  tiles
}

// This compares passes, so it also sees a rescan that began and ended between the two looks.
fn Region.has_changed(self, before: Grid, after: Grid) -> Bool {
  require before.columns == after.columns and before.rows == after.rows
  claim result == not all_used_same(self, before, after)

  used = @with_border(after)
  for row in used.top..used.bottom + 1 {
    for column in used.left..used.right + 1 {
      if before.at(column, row) != after.at(column, row) { return true }
    }
  }

  false
}

// The sum of the passes of the finished tiles that a region uses. Every rescan raises it, and it
// depends only on the file, so it stays the same when the watcher restarts.
pub fn Region.version(self, grid: Grid) -> Int {
  claim result == range_list(0, grid.rows).sum(row => passes_in_row(self, grid, row))

  used = @with_border(grid)
  var total = 0
  for row in used.top..used.bottom + 1 {
    invariant total == range_list(0, row).sum(above => passes_in_row(self, grid, above))

    spec in_rows_above = total
    for column in used.left..used.right + 1 {
      invariant total
        == in_rows_above + range_list(0, column).sum(earlier => used_pass(self, grid, earlier, row))

      if grid.at(column, row) is :finished(pass) { total += pass }
    }
  }

  total
}

// A region's version rises if a tile that it uses has gone on to a later pass, and none has gone
// back. A skipped tile counts as being in pass 0.
pub proof fn rescan_raises_version(region: Region, before: Grid, after: Grid, tile: Position) {
  require before.columns == after.columns and before.rows == after.rows
  require tile.column < after.columns
    and tile.row < after.rows
    and region.uses(tile.column, tile.row)
  require before.at(tile.column, tile.row) != after.at(tile.column, tile.row)
  require every row in 0..after.rows {
    every column in 0..after.columns {
      if region.uses(column, row) {
        (before.at(column, row) is :skipped and after.at(column, row) is :skipped | :finished(_))
          or (before.at(column, row) is :finished(was)
            and after.at(column, row) is :finished(now)
            and was <= now)
      }
    }
  }

  claim region.version(before) < region.version(after)

  sum_rises(
    after.columns,
    tile.column,
    column => used_pass(region, before, column, tile.row),
    column => used_pass(region, after, column, tile.row),
  )

  sum_rises(
    after.rows,
    tile.row,
    row => passes_in_row(region, before, row),
    row => passes_in_row(region, after, row),
  )
}

// A sum rises if one of its terms does, and none falls.
proof fn sum_rises(count: Int, risen: Int, before: fn(Int) -> Int, after: fn(Int) -> Int) {
  require 0 <= risen < count and before(risen) < after(risen)
  require every at in 0..count { before(at) <= after(at) }

  claim range_list(0, count).sum(before) < range_list(0, count).sum(after)

  sum_le(range_list(0, count).without(risen), before, after)
}

// Tiles that a region doesn't use have no effect on its version.
pub proof fn same_tiles_keep_version(region: Region, before: Grid, after: Grid) {
  require before.columns == after.columns and before.rows == after.rows
  require all_used_same(region, before, after)

  claim region.version(before) == region.version(after)
}

// A region can be in both lists, so the withdrawals have to be applied first.
pub data Changes { withdrawn: List<Region>, released: List<Region> }

// The regions that stand released are always those that were ready at the last look, so there's no
// list of them to keep. Before the first look, every tile counts as empty.
pub fn changes(regions: [Region], before: Grid, after: Grid) -> Changes {
  require before.columns == after.columns and before.rows == after.rows

  // A released region is withdrawn if a tile that it uses has changed, and only then.
  claim every region: Region {
    result.withdrawn.has(region)
      == (regions.has(region)
        and may_stitch(region, before)
        and not all_used_same(region, before, after))
  }

  // A stitcher that held the regions that were ready before now holds those that are ready after.
  claim every region in regions {
    may_stitch(region, after)
      == (result.released.has(region)
        or (may_stitch(region, before) and not result.withdrawn.has(region)))
  }

  // It's never handed a region that isn't ready, or one that it still holds.
  claim every region in result.released {
    regions.has(region)
      and may_stitch(region, after)
      and (result.withdrawn.has(region) or not may_stitch(region, before))
  }

  // Each list goes row by row, so no region is withdrawn twice or released twice.
  claim if are_in_order(regions) {
    are_in_order(result.withdrawn) and are_in_order(result.released)
  }

  changed = regions.filter(region => region.has_changed(before, after))
  Changes {
    withdrawn: changed.filter(region => region.is_ready(before)),
    released: changed.filter(region => region.is_ready(after)),
  }
}
