import codec

const small = Layout { scan_id: 0x0102030405060708, columns: 3, rows: 2, pixel_bytes: 100 }

test "a header has the bytes that README.md gives" {
  expect codec.hex(small.header()) == "54494c4553434e31080706050403020103000200640000003f24b521"
}

test "a header reads back, unless the file is too short for it" (layout: Layout, size: Size) {
  if size >= layout.file_size() {
    expect Layout.parse(layout.header(), size) == layout
  } else {
    expect Layout.parse(layout.header(), size) fails :not_full_size
  }
}

test "slots follow the header row by row, and fill the file" {
  expect small.opening_offset(Position { column: 0, row: 0 }) == 28
  expect small.closing_offset(Position { column: 0, row: 0 }) == 148
  expect small.opening_offset(Position { column: 1, row: 0 }) == 168
  expect small.opening_offset(Position { column: 0, row: 1 }) == 448
  expect small.closing_offset(Position { column: 2, row: 1 }) == 848
  expect Layout.parse(small.header(), 868) == small
  expect Layout.parse(small.header(), 867) fails :not_full_size
}

test "the first slot from an offset is the one that starts there, or else the next" {
  slot = each(0..=6)
  start = 28 + 140 * slot
  expect small.slot_offset(slot) == start
  expect small.first_slot_from(start - 1) == slot and small.first_slot_from(start) == slot
  expect small.first_slot_from(start + 1) == slot + 1
}

test "a missing or partly written header isn't taken for another kind of file" {
  expect Layout.parse([], 0) fails :unwritten
  expect Layout.parse([0; 28], 868) fails :unwritten
  expect Layout.parse("GIF89a", 868) fails :not_a_scan

  var torn = small.header()
  torn.truncate(each(1..header_size))
  expect Layout.parse(torn, torn.size) fails :damaged
  torn.grow_to(header_size, 0)
  expect Layout.parse(torn, 868) fails :damaged
}

test "a header with any bit changed is refused" {
  var header = small.header()
  header[each(0..header_size)] ^= u8(1) << each(0..8)
  expect Layout.parse(header, 1 << 50) fails :damaged | :not_a_scan
}

test "a header that describes more than any file can hold is refused" {
  huge = Layout { scan_id: 1, columns: 65_535, rows: 65_535, pixel_bytes: 0xffff_ffff }
  expect Layout.parse(huge.header(), 1 << 56) fails :not_full_size
}
