// Keeps a look from pulling the pixels into the page cache.
//
// Linux marks a page among those that it reads ahead, and whoever reads that page sets off the next
// batch, which gets a mark of its own. So once a stitcher has left a mark, reading each stamp in
// turn can pull in the whole file, even under POSIX_FADV_RANDOM. But a batch only marks a page that
// it brings in, so the chain ends if the stamps' pages are there first.
import ./holes { Cursor }
import ./layout { Layout, header_size, stamp_size }
import ./probe { Extent, Probe }

// Stamps that are closer than this fill much of the file, and read-ahead is the quick way to them.
const min_slot_size = 64 * 1024

// One tile's closing stamp and the next one's opening stamp are side by side.
const pair_size = 2 * stamp_size

pub fn is_needed(layout: Layout) -> Bool { layout.slot_size() >= min_slot_size }

fn pair_offset(layout: Layout, index: Int) -> Int {
  header_size - stamp_size + index * layout.slot_size()
}

// Asks for every stamp that isn't in a hole. Call this before any is read.
pub fn all_stamps(probe: Probe, layout: Layout, next_data: fn(Int) -> Extent?) {
  var cursor = Cursor.new()
  for index in 0..=layout.columns * layout.rows {
    at = pair_offset(layout, index)
    _ = cursor.move_to(at, next_data)
    if not cursor.is_hole(at, pair_size) { probe.prefetch(at, pair_size) }
  }
}

// Reserved space counts as data once it's cached, so a batch that lands just after a run would lead
// the look on to its mark. A stitcher can add a run at any time, so call this as each is found.
pub fn stamps_after(probe: Probe, layout: Layout, run: Extent) {
  if run.end >= layout.file_size() { return }

  // The mark would be on the batch's first page, which may be as large as its offset is aligned.
  // Fetching any more would have each look read further into the reserved space.
  largest_page = run.end & -run.end
  at = pair_offset(layout, (run.end - pair_offset(layout, 0)).ceil_div(layout.slot_size()))
  if at - run.end < largest_page { probe.prefetch(at, pair_size) }
}
