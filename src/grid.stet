// What one look at a scan file found in each tile.
import ./layout { Position, Side }
import ./stamps { Tile }

pub type Grid { pub readonly columns: Side, pub readonly rows: Side, cells: List<List<Tile>> }
  claim @cells.size == @rows and every row in @cells { row.size == @columns }

pub fn Grid.empty(columns: Side, rows: Side) -> Grid {
  claim result.columns == columns and result.rows == rows
  claim every row in 0..rows {
    every column in 0..columns { result.at(column, row) is :empty }
  }

  Grid { columns, rows, cells: List.filled(rows, List.filled(columns, Tile.empty)) }
}

pub fn Grid.at(self, column: Int, row: Int) -> Tile {
  require 0 <= column < @columns and 0 <= row < @rows

  @cells[row][column]
}

pub fn Grid.set(edit self, position: Position, tile: Tile) {
  require position.column < @columns and position.row < @rows

  // The other modules' claims read grids by `at`, so it has to give back just what was set.
  claim every row in 0..@rows {
    every column in 0..@columns {
      @at(column, row)
        == if column == position.column and row == position.row {
          tile
        } else {
          (old self).at(column, row)
        }
    }
  }

  @cells[position.row][position.column] = tile
}
