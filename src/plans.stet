// A plan says which tiles the stage will visit. README.md describes its file.
import io
import ./inputs { Input }
import ./layout { Layout }

const marks = ascii_set("#.")
const marks_and_endings = ascii_set("#.\r\n")

pub type Plan {
  path: Path,
  file: io.File? = none,
  pub readonly columns: Size,
  pub readonly rows: Size,
  lines: List<List<u8>>,
}
  claim @lines.size == @rows and every line in @lines { line.size == @columns }

pub data BadPlan { path: Path, problem: Problem }

pub type Problem =
  | other_character(line_number: Int)
  | other_length(line_number: Int)
  | nothing_planned
  | other_size(columns: Int, rows: Int, scan: Layout)

pub fn BadPlan.message(self) -> Text {
  reason = match @problem {
    :other_character(number) => "line {number} of the plan has a character other than # and ."
    :other_length(number) => "line {number} of the plan isn't the same length as the first"
    :nothing_planned => "the plan has no #"
    :other_size(columns, rows, scan) =>
      "the plan is {columns} by {rows} tiles, but the scan is {scan.columns} by {scan.rows}"
  }

  "{@path.display()}: {reason}"
}

pub fn Plan.read(path: Path) -> Plan {
  var text = List<u8>()
  for chunk in io.reader(path) {
    text.extend(chunk)

    // This much is enough to refuse it. The rest could be huge, if a scan was named by mistake.
    if chunk.skip(0, marks_and_endings) < chunk.size { break }
  }

  Plan.parse(path, text)
}

// Also keeps the file open, so that it can still be recognized if it's renamed.
pub fn Plan.read_and_hold(path: Path) -> Plan {
  // A pipe isn't kept open, as its writer would notice.
  if io.stat(path)?.kind != :file { return Plan.read(path) }

  file = io.open(path)
  var plan = Plan.read(path)
  plan.file = file
  plan
}

pub fn Plan.input(self) -> Input { Input { role: :plan, path: @path, file: @file } }

spec fn is_sound(lines: [List<u8>]) -> Bool {
  lines.any(line => line.has('#')) and every line in lines {
    line.size == lines[0].size and every mark in line { mark == '#' or mark == '.' }
  }
}

// Whether the plan has a tile for each character, and visits just those that are a #.
spec fn Plan.is_drawn_by(self, lines: [List<u8>]) -> Bool {
  @rows == lines.size and every row, line in lines {
    @columns == line.size and every column, mark in line { @visits(column, row) == (mark == '#') }
  }
}

pub fn Plan.parse(path: Path, text: [u8]) -> Plan {
  claim succeeds == is_sound(text.line_list())
  claim if succeeds { result.is_drawn_by(text.line_list()) }

  lines = text.lines()
  for index, line in lines {
    if line.skip(0, marks) < line.size {
      fail BadPlan { path, problem: :other_character(index + 1) }
    }

    if line.size != lines[0].size { fail BadPlan { path, problem: :other_length(index + 1) } }
  }

  if not lines.any(line => line.has('#')) { fail BadPlan { path, problem: :nothing_planned } }
  Plan { path, columns: lines[0].size, rows: lines.size, lines: lines.map(line => copy line) }
}

pub fn Plan.check_fit(self, layout: Layout) {
  if @columns != layout.columns or @rows != layout.rows {
    fail BadPlan { path: @path, problem: :other_size(@columns, @rows, layout) }
  }
}

pub fn Plan.visits(self, column: Int, row: Int) -> Bool {
  require 0 <= column < @columns and 0 <= row < @rows

  @lines[row][column] == '#'
}
