// Opens a scan file that a microscope may be writing, and keeps track of which file it is.
// look.stet has what a look at it does and promises.
part look, look_passes, look_spec

import file_details
import io
import ./grid { Grid }
import ./holes { Cursor }
import ./inputs { Input, Inputs }
import ./layout { HeaderProblem, Layout, Position, header_size, stamp_size }
import ./plans { Plan }
import ./prefetch
import ./probe { Extent, HolesAndCache, Probe, open_probe }
import ./stamps { End, Owner, Pass, Tile }

pub type ScanFile {
  pub readonly path: Path,
  file: io.File,
  probe: Probe?,  // This is none if it couldn't be opened, or if neither of the next two needs it.
  uses_holes: Bool,
  prefetches: Bool,
  pub readonly layout: Layout,
  plan: Plan? = none,
}
  claim if @plan is some(plan) {
    plan.columns == @layout.columns and plan.rows == @layout.rows
  }

// The path no longer leads to the scan that was opened.
pub data ScanGone {}

pub fn ScanFile.open(path: Path, uses_holes: Bool) -> ScanFile {
  file = file_details.open_regular_file(path)
  layout = read_layout(file)
  prefetches = prefetch.is_needed(layout)
  probe = if uses_holes or prefetches { open_probe(path, file.stat()) } else { none }
  ScanFile { path, file, probe, uses_holes, prefetches, layout }
}

// From now on, looks find the unplanned tiles that have no stamp skipped.
pub fn ScanFile.set_plan(edit self, take plan: Plan) {
  claim fails == (plan.columns != @layout.columns or plan.rows != @layout.rows)

  plan.check_fit(@layout)
  @plan = plan
}

pub fn ScanFile.inputs(self) -> Inputs {
  Inputs { scan: Input { role: :scan, path: @path, file: @file }, plan: @plan?.input() }
}

fn read_layout(file: io.File) -> Layout {
  var header = [u8(0); header_size]
  size = file.read_at(0, edit header)
  Layout.parse(header[..size], file.size())
}

fn ScanFile.is_still_there(self) -> Bool {
  named = io.stat(@path) else return false
  layout = read_layout(@file) catch HeaderProblem(_) { return false }
  named.is_same_file(@file.stat()) and layout == @layout
}

fn ScanFile.next_data(self, from: Int) -> Extent? {
  if @uses_holes and @probe is some(probe) { return holes.next_data(probe, from) }
  holes.all_data(from)
}

fn ScanFile.prefetch_stamps(self) {
  if @prefetches and @probe is some(probe) {
    prefetch.all_stamps(probe, @layout, from => @next_data(from))
  }
}

fn ScanFile.prefetch_after(self, run: Extent) {
  if @prefetches and @probe is some(probe) { prefetch.stamps_after(probe, @layout, run) }
}
