import system { FakeDisk }
import ./samples { Sample, Write, file_of }
import ./stamps { Tile }

with Fs, Disk, FileInfo, FileControl = FakeDisk.new()

table Kind  | symbol: Str | expected: Tile {
  untouched | "."         | :empty
  no_stamps | "p"         | :empty
  leftover  | "x"         | :empty
  begun     | "o"         | :unfinished
  in_rescan | "r"         | :unfinished
  black     | "b"         | :finished(1)
  complete  | "1"         | :finished(1)
  rescanned | "2"         | :finished(2)
}

type BlockSize = Int where 1 <= it <= 200

// Answers as a file system would if each block of zeros were a hole.
fn next_data_in(contents: [u8], block_size: BlockSize, from: Int) -> Extent? {
  blocks = contents.chunks(block_size).map(block => block.any(byte => byte != 0))
  var start = from
  while start < contents.size and not blocks[start / block_size] { start += 1 }
  if start >= contents.size { return none }

  var end = start
  while end < contents.size and blocks[end / block_size] { end += 1 }
  Extent { start, end }
}

fn open_scan(picture: Str) -> ScanFile {
  Fs.files["scan"] = file_of(picture)
  ScanFile.open("scan", false)
}

fn open_planned_scan(picture: Str, plan: Str) -> ScanFile {
  var scan = open_scan(picture)
  scan.set_plan(Plan.parse("plan", plan))
  scan
}

test "every kind of tile is found, with no holes or with holes of any size" (
  kinds: [[Kind; 4]; 3],
  block_size: BlockSize,
) {
  picture = kinds.map(row => row.map(kind => kind.symbol).join("")).join(" ")
  scan = open_scan(picture)
  contents = file_of(picture)
  grid = scan.look()
  for row in 0..3 {
    for column in 0..4 { expect grid.at(column, row) == kinds[row][column].expected }
  }

  expect scan.survey(from => next_data_in(contents, block_size, from)) == grid
}

test "a plan skips just the unplanned tiles that are empty, with or without holes" (
  kinds: [[Kind; 4]; 3],
  visits: [[Bool; 4]; 3],
  block_size: BlockSize,
) {
  // A plan needs a #, so the scan has a fourth row that's always planned.
  picture = kinds.map(row => row.map(kind => kind.symbol).join("")).join(" ") + " ...."
  plan = visits.map(row => row.map(is_visited => if is_visited { "#" } else { "." }).join(""))
  scan = open_planned_scan(picture, plan.join("\n") + "\n####")
  grid = scan.look()
  for row in 0..3 {
    for column in 0..4 {
      stamped = kinds[row][column].expected
      is_skipped = stamped is :empty and not visits[row][column]
      expect grid.at(column, row) == if is_skipped { :skipped } else { stamped }
    }
  }

  contents = file_of(picture)
  expect scan.look_with(from => next_data_in(contents, block_size, from)) == grid
}

test "a stamp that's in a hole isn't read" {
  picture = "........ ...b.... ........"
  scan = open_scan(picture)
  contents = file_of(picture)
  reads_before = Disk.read_at_yielding.calls.size
  grid = scan.survey(from => next_data_in(contents, 1, from))
  expect grid.at(3, 1) == :finished(1)
  expect Disk.read_at_yielding.calls.size == reads_before + 2
}

fn apply(write: Write) {
  for at, byte in write.bytes { Fs.files["scan"][write.at + at] = byte }
}

// Takes a look while the microscope writes. Each write's turn is the number of stamps that the
// survey has read by then.
fn look_during(scan: ScanFile, writes: [Write], turns: [Int]) -> Grid {
  var questions = 0
  grid = scan.look_with(from => {
    for index, write in writes {
      if turns[index] == questions { apply(write) }
    }

    questions += 1
    Extent { start: from, end: from + 1 }
  })

  expect questions == 2 * grid.columns * grid.rows
  grid
}

const pair = Sample { columns: 2, rows: 1 }

// The microscope makes three writes, which fall among the survey's four reads in every possible
// way.
test "two tiles that were never finished at the same time aren't both found finished" {
  (rescanned, other) = each((0, 1), (1, 0))
  scan = open_scan(if rescanned == 0 { "1." } else { ".1" })
  writes = [pair.opening(rescanned, 0, 2)] + pair.writes(other, 0, 'b')
  grid = look_during(scan, writes, [each(0..4), each(0..4), each(0..4)].sorted())
  expect grid.at(0, 0) is not :finished(_) or grid.at(1, 0) is not :finished(_)
}

test "a tile that loses its closing stamp before its neighbor is finished isn't found finished" {
  writes = [pair.closing(0, 0, 1).wiped()] + pair.writes(1, 0, 'b')
  grid = look_during(open_scan("1."), writes, [2, 2, 2])
  expect grid.at(0, 0) == :unfinished and grid.at(1, 0) == :finished(1)
}

type Action = begin | finish | wipe_opening | wipe_closing

// The passes of a tile's stamps, where 0 stands for no stamp.
data Stamps { opening: Int = 0, closing: Int = 0 }

// This tries any three writes to two tiles, at any points of the survey.
test "whatever is written during a look, the tiles found finished were all finished at once" {
  finished = each(0, 1)
  scan = open_scan(if finished == 0 { "1." } else { ".1" })
  var tiles = [Stamps {}; 2], passes = [1, 1]
  tiles[finished] = Stamps { opening: 1, closing: 1 }

  var moments = List.filled(1, tiles), writes = List<Write>(), turns = List<Int>()
  for _ in 0..3 {
    column = each(0, 1)
    match each(Action.all) {
      :begin => {
        passes[column] += 1
        tiles[column].opening = passes[column]
        writes.push(pair.opening(column, 0, passes[column]))
      }
      :finish => {
        tiles[column].closing = passes[column]
        writes.push(pair.closing(column, 0, passes[column]))
      }
      :wipe_opening => {
        tiles[column].opening = 0
        writes.push(pair.opening(column, 0, 1).wiped())
      }
      :wipe_closing => {
        tiles[column].closing = 0
        writes.push(pair.closing(column, 0, 1).wiped())
      }
    }

    moments.push(tiles)
    turns.push(each((turns.last() else 0)..4))
  }

  grid = look_during(scan, writes, turns)
  expect moments.any(moment => [0, 1].all(column => {
    :finished(pass) = grid.at(column, 0) else return true
    moment[column] == Stamps { opening: pass, closing: pass }
  }))
}

// Has the microscope finish the tile if it's unfinished, and otherwise begin its next pass.
fn advance(edit tile: Stamps, column: Int) {
  if tile.opening == tile.closing {
    tile.opening += 1
    apply(pair.opening(column, 0, tile.opening))
  } else {
    tile.closing = tile.opening
    apply(pair.closing(column, 0, tile.closing))
  }
}

// One of two tiles is unplanned. This tries up to four writes, each before any of the look's
// questions about holes, including those that come after the survey.
test "whatever is scanned during a look, its finished and skipped tiles were all so at once" {
  planned = each(0, 1)
  scan = open_planned_scan("..", if planned == 0 { "#." } else { ".#" })
  var tiles = [Stamps {}; 2]
  for _ in 0..each(0..=2) { advance(edit tiles[planned], planned) }

  reports_holes = each(false, true)
  var moments = List.filled(1, tiles)
  grid = scan.look_with(from => {
    while moments.size <= 4 and each(false, true) {
      column = each(0, 1)
      advance(edit tiles[column], column)
      moments.push(tiles)
    }

    if reports_holes { return next_data_in(Fs.files["scan"], 1, from) }
    Extent { start: from, end: from + 1 }
  })

  expect moments.any(moment => [0, 1].all(column => match grid.at(column, 0) {
    :finished(pass) => moment[column] == Stamps { opening: pass, closing: pass }
    :skipped => column != planned and moment[column] == Stamps {}
    :empty | :unfinished => true
  }))
}

test "an unplanned tile that has only its closing stamp isn't skipped" {
  scan = open_planned_scan("1.", "#.")
  apply(pair.closing(1, 0, 1))
  expect scan.look().at(1, 0) == :unfinished
}
