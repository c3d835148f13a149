// Whether a scan is done, and how that changes from one look at the file to the next.
import ./grid { Grid }

pub data Totals { finished: Int, skipped: Int }

// What a look says of the whole scan: `resumed` before its regions, and `done` after them.
pub data Notices { resumed: Bool = false, done: Totals? = none }

// `done` stands exactly when the last look found the scan done, so there's no flag to keep.
pub fn notices(before: Grid, after: Grid) -> Notices {
  if before == after { return Notices {} }
  Notices { resumed: is_done(before), done: if is_done(after) { totals(after) } else { none } }
}

pub fn is_done(grid: Grid) -> Bool {
  for row in 0..grid.rows {
    for column in 0..grid.columns {
      if not grid.at(column, row).is_settled() { return false }
    }
  }

  true
}

fn totals(grid: Grid) -> Totals {
  var finished = 0, skipped = 0
  for row in 0..grid.rows {
    for column in 0..grid.columns {
      if grid.at(column, row) is :finished(_) { finished += 1 }
      if grid.at(column, row) is :skipped { skipped += 1 }
    }
  }

  Totals { finished, skipped }
}
