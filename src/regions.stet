// Which regions can be stitched, and how that changes from one look at the file to the next.
import ./grid { Grid }
import ./layout { Coordinate, Side }

// A rectangle of tiles, which includes all four edges.
pub data Region { left: Coordinate, top: Coordinate, right: Coordinate, bottom: Coordinate }

// Cuts a scan into squares, row by row. Those at the right and bottom edges may be smaller.
pub fn partition(columns: Side, rows: Side, size: Side) -> List<Region> {
  var regions = List<Region>()
  for top in 0..rows by size {
    for left in 0..columns by size {
      regions.push(Region {
        left,
        top,
        right: min(left + size, columns) - 1,
        bottom: min(top + size, rows) - 1,
      })
    }
  }

  regions
}

// Stitching a region uses its own tiles and those that touch it, even at a corner.
fn Region.with_border(self, grid: Grid) -> Region {
  Region {
    left: max(@left - 1, 0),
    top: max(@top - 1, 0),
    right: min(@right + 1, grid.columns - 1),
    bottom: min(@bottom + 1, grid.rows - 1),
  }
}

fn Region.is_ready(self, grid: Grid) -> Bool {
  used = @with_border(grid)
  for row in used.top..used.bottom + 1 {
    for column in used.left..used.right + 1 {
      if grid.at(column, row) is not :finished(_) { return false }
    }
  }

  true
}

// This compares passes, so it also sees a rescan that began and ended between the two looks.
fn Region.has_changed(self, before: Grid, after: Grid) -> Bool {
  require before.columns == after.columns and before.rows == after.rows

  used = @with_border(after)
  for row in used.top..used.bottom + 1 {
    for column in used.left..used.right + 1 {
      if before.at(column, row) != after.at(column, row) { return true }
    }
  }

  false
}

// The sum of the passes of the finished tiles that a region uses. Every rescan raises it, and it
// depends only on the file, so it stays the same when the watcher restarts.
pub fn Region.version(self, grid: Grid) -> Int {
  used = @with_border(grid)
  var total = 0
  for row in used.top..used.bottom + 1 {
    for column in used.left..used.right + 1 {
      if grid.at(column, row) is :finished(pass) { total += pass }
    }
  }

  total
}

// A region can be in both lists, so the withdrawals have to be applied first.
pub data Changes { withdrawn: List<Region>, released: List<Region> }

// The regions that stand released are always those that were ready at the last look, so there's no
// list of them to keep. Before the first look, every tile counts as empty.
pub fn changes(regions: [Region], before: Grid, after: Grid) -> Changes {
  require before.columns == after.columns and before.rows == after.rows

  changed = regions.filter(region => region.has_changed(before, after))
  Changes {
    withdrawn: changed.filter(region => region.is_ready(before)),
    released: changed.filter(region => region.is_ready(after)),
  }
}
