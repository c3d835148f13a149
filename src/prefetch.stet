// Keeps a look from pulling the pixels into the page cache.
//
// Linux marks a page among those that it reads ahead, and whoever reads that page sets off the next
// batch, which gets a mark of its own. So once a stitcher has left a mark, reading each stamp in
// turn can pull in the whole file, even under POSIX_FADV_RANDOM. But a batch only marks a page that
// it brings in, so the chain ends if the stamps' pages are there first.
import ./holes { Cursor }
import ./layout { Layout, stamp_size }
import ./probe { Extent, Probe }

// Stamps that are closer than this fill much of the file, and read-ahead is the quick way to them.
const min_slot_size = 64 * 1024

// One tile's closing stamp and the next one's opening stamp are side by side.
const pair_size = 2 * stamp_size

pub fn is_needed(layout: Layout) -> Bool { layout.slot_size() >= min_slot_size }

// Where the pair is that ends with this slot's opening stamp.
fn pair_offset(layout: Layout, slot: Int) -> Int { layout.slot_offset(slot) - stamp_size }

// Asks for every stamp that isn't in a hole. Call this before any is read.
pub fn all_stamps(probe: Probe, layout: Layout, next_data: fn(Int) -> Extent?) {
  var cursor = Cursor.new()
  for slot in 0..=layout.columns * layout.rows {
    at = pair_offset(layout, slot)
    _ = cursor.move_to(at, next_data)
    if not cursor.is_hole(at, pair_size) { probe.prefetch(at, pair_size) }
  }
}

// Reserved space counts as data once it's cached, so a batch that lands just after a run would lead
// the look on to its mark. A stitcher can add a run at any time, so call this as each is found.
pub fn stamps_after(probe: Probe, layout: Layout, run: Extent) {
  if run.end >= layout.file_size() { return }

  // The mark would be on the batch's first page, so the next pair is needed only if it could be on
  // that page. Fetching any more would have each look read further into the reserved space.
  at = pair_offset(layout, layout.first_slot_from(run.end + stamp_size))
  if at - run.end < largest_page_at(run.end) { probe.prefetch(at, pair_size) }
}

// The cache's pages come in sizes that are powers of two, and each starts at a multiple of its own
// size. So none that starts at this offset is larger than the highest power of two that divides it.
fn largest_page_at(offset: Int) -> Int {
  // That's the offset's lowest 1 bit. Negating a number keeps that bit and flips those above it.
  offset & -offset
}
