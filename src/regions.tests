import ./layout { Position }
import ./stamps { Tile }

fn finished_grid(columns: Side, rows: Side) -> Grid {
  var grid = Grid.empty(columns, rows)
  for row in 0..rows {
    for column in 0..columns { grid.set(Position { column, row }, :finished(1)) }
  }

  grid
}

fn corners(regions: [Region]) -> Text {
  regions.map(region => "{region.left},{region.top}").join(" ")
}

test "regions at the edges are cut short" {
  expect partition(3, 3, 2) == [
    Region { left: 0, top: 0, right: 1, bottom: 1 },
    Region { left: 2, top: 0, right: 2, bottom: 1 },
    Region { left: 0, top: 2, right: 1, bottom: 2 },
    Region { left: 2, top: 2, right: 2, bottom: 2 },
  ]
  expect partition(65_535, 1, 65_535) == [Region { left: 0, top: 0, right: 65_534, bottom: 0 }]
  expect partition(1, 1, 9) == [Region { left: 0, top: 0, right: 0, bottom: 0 }]
}

// Rescans one tile of a finished 8 by 8 scan, and returns the corners of the withdrawn regions.
fn withdrawn_by(column: Coordinate, row: Coordinate) -> Text {
  before = finished_grid(8, 8)
  var after = copy before
  after.set(Position { column, row }, :unfinished)
  corners(changes(partition(8, 8, 4), before, after).withdrawn)
}

test withdrawn_by {
  0, 0 => "0,0"
  2, 2 => "0,0"
  3, 2 => "0,0 4,0"
  2, 4 => "0,0 0,4"
  4, 4 => "0,0 4,0 0,4 4,4"
  5, 5 => "4,4"
  7, 7 => "4,4"
}

test "a rescan that's over before the next look withdraws its regions and releases them again" {
  before = finished_grid(4, 1)
  var after = copy before
  after.set(Position { column: 0, row: 0 }, :finished(2))
  found = changes(partition(4, 1, 1), before, after)
  expect corners(found.withdrawn) == "0,0 1,0" and found.released == found.withdrawn
  expect found.released[1].version(before) == 3 and found.released[1].version(after) == 4
}

test "a region whose own tiles are all skipped isn't released" {
  var after = finished_grid(3, 1)
  after.set(Position { column: 1, row: 0 }, :skipped)
  expect corners(changes(partition(3, 1, 1), Grid.empty(3, 1), after).released) == "0,0 2,0"
}

type Small = Int where 1 <= it <= 7
data Edit { column: u8, row: u8, tile: Tile }

fn tiles_used(region: Region, grid: Grid) -> List<Tile> { tiles_within(1, region, grid) }

// Lists the tiles that are at most this many steps from a tile of the region.
fn tiles_within(steps: Int, region: Region, grid: Grid) -> List<Tile> {
  var used = List<Tile>()
  for row in 0..grid.rows {
    for column in 0..grid.columns {
      var is_near = false
      for y in region.top..=region.bottom {
        for x in region.left..=region.right {
          if (x - column).abs() <= steps and (y - row).abs() <= steps { is_near = true }
        }
      }

      if is_near { used.push(grid.at(column, row)) }
    }
  }

  used
}

test "a stitcher holds just the regions that are ready, made from their latest tiles" (
  columns: Small,
  rows: Small,
  size: Small,
  looks: List<List<Edit>>,
) {
  regions = partition(columns, rows, size)
  var before = Grid.empty(columns, rows), after = finished_grid(columns, rows)
  var held = Map<Region, List<Tile>>()
  for edits in looks {
    for change in edits {
      position = Position { column: Int(change.column) % columns, row: Int(change.row) % rows }
      after.set(position, change.tile)
    }

    found = changes(regions, before, after)
    for region in found.withdrawn {
      expect held.swap_remove(region) is some(stitched) and stitched != tiles_used(region, after)
    }

    for region in found.released {
      expect not held.has(region)
      held[region] = tiles_used(region, after)
    }

    for region in regions {
      used = tiles_used(region, after)
      if used.all(tile => tile is :finished(_) | :skipped)
          and tiles_within(0, region, after).any(tile => tile is :finished(_)) {
        expect held[region] == used
      } else {
        expect not held.has(region)
      }
    }

    before = after
  }
}
