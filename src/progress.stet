// The progress map, which has one character for each tile.
import ./grid { Grid }
import ./stamps { Tile }

table Status | symbol: Str {
  empty      | "."
  unfinished | "o"
  complete   | "#"
  rescanned  | "R"
  skipped    | "-"
}

table status_of(tile: Tile) -> Status {
  :empty       => :empty
  :skipped     => :skipped
  :unfinished  => :unfinished
  :finished(1) => :complete
  :finished(_) => :rescanned
}

// Returns a line for each row, and then a legend with the number of tiles of each kind.
pub fn draw(grid: Grid, has_plan: Bool) -> Text {
  var picture = "", counts = List.filled(Status.all.size, 0)
  for row in 0..grid.rows {
    for column in 0..grid.columns {
      status = status_of(grid.at(column, row))
      picture.add(status.symbol)
      counts[Int(status)] += 1
    }

    picture.add("\n")
  }

  listed = Status.all.filter(status => has_plan or status is not :skipped)
  legend = listed.map(status => "{status.symbol} {counts[Int(status)]} {status.name}")
  "{picture}\n{legend.join("   ")}\n"
}
