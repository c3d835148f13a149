// microscope FILE
//
// A stand-in for a microscope, for trying the watcher out. It's a program of its own so that the
// watcher needs no permission to write.
import cli
import io
import random
import system
import tasks
import ./layout { Layout, Position, Side, stamp_size }
import ./plans { BadPlan, Plan }
import ./regions
import ./stamps { Owner, Pass }

// Creates a scan file, fills its tiles out of order, and then rescans a few.
data Options {
  file: cli.File,
  columns: Side = 24,
  rows: Side = 12,
  pixel_bytes: PixelBytes = 65_536,  // the size of a tile's pixels
  exposure: Duration = 30ms,         // the time that each tile takes
  rescans: Size = 3,                 // how many tiles to scan again at the end
  plan: cli.File?,                   // visit only the tiles that this plan marks with #
}

Options is cli.Cli { file as "FILE", plan as "--plan FILE" }

// This keeps the largest scan's offsets within what a write accepts.
type PixelBytes = Int where 0 <= it <= 1 << 29

const patch_size = 3

// The stage visits small patches of the slide in a random order.
fn stage_path(layout: Layout, edit rng: random.Rng) -> List<Position> {
  var patches = regions.partition(layout.columns, layout.rows, patch_size)
  rng.shuffle(edit patches)

  var path = List<Position>()
  for patch in patches {
    for row in patch.top..=patch.bottom {
      for column in patch.left..=patch.right { path.push(Position { column, row }) }
    }
  }

  path
}

// The specimen is an ellipse that touches the slide's edges, so the corners are black.
fn shows_specimen(layout: Layout, tile: Position) -> Bool {
  x = F64(2 * tile.column + 1) / F64(layout.columns) - 1.0
  y = F64(2 * tile.row + 1) / F64(layout.rows) - 1.0
  x * x + y * y <= 1.0
}

// A black tile's pixels are never written, so they stay a hole.
fn scan_tile(file: io.File, layout: Layout, tile: Position, pass: Pass, exposure: Duration) {
  owner = Owner { scan_id: layout.scan_id, tile }
  start = layout.opening_offset(tile)
  file.write_at(start, stamps.encode(:opening, owner, pass))
  _ = tasks.sleep(exposure)
  if shows_specimen(layout, tile) {
    file.write_at(start + stamp_size, List.filled(layout.pixel_bytes, u8(0x80)))
  }

  file.write_at(layout.closing_offset(tile), stamps.encode(:closing, owner, pass))
}

fn run(options: Options) {
  layout = Layout {
    scan_id: Random.bytes(8).load_le64(0),
    columns: options.columns,
    rows: options.rows,
    pixel_bytes: u32(options.pixel_bytes),
  }

  plan = options.plan.map(named => Plan.read(named.path()))
  if plan is some(planned) { planned.check_fit(layout) }

  file = io.create_new(options.file.path(), none)
  file.resize(Int(layout.file_size()))
  file.write_at(0, layout.header())

  var rng = random.new(layout.scan_id)
  var tiles = stage_path(layout, edit rng)
  if plan is some(planned) { tiles.retain(tile => planned.visits(tile.column, tile.row)) }
  for tile in tiles { scan_tile(file, layout, tile, 1, options.exposure) }

  rng.shuffle(edit tiles)
  for tile in tiles.first_items(options.rescans) {
    scan_tile(file, layout, tile, 2, options.exposure)
  }
}

fn main() -> u8 {
  options = cli.read<Options>("microscope") catch e { return cli.report(e) }
  run(options) catch e {
    return match e {
      BadPlan(refusal) => io.report(1, "microscope: {system.unquoted_line(refusal.message())}")
      io.Error(error) => io.report(1, "microscope: {error}")
    }
  }

  0
}
