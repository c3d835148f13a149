import codec

const owner = Owner { scan_id: 0x0102030405060708, tile: Position { column: 2, row: 1 } }

fn read_back(stamp: [u8], end: End, expected: Owner) -> Pass? {
  var bytes = [u8(0); stamp_size]
  for at, byte in stamp { bytes[at] = byte }
  decode(bytes, end, expected)
}

test "a stamp has the bytes that README.md gives" {
  expect encode(:opening, owner, 3)[..4] == "OPEN" and encode(:closing, owner, 3)[..4] == "DONE"
  expect codec.hex(encode(:opening, owner, 3)[4..]) == "03000000080706050403020102000100"
}

test "a stamp reads back" (end: End, any_owner: Owner, pass: Pass) {
  expect read_back(encode(end, any_owner, pass), end, any_owner) == pass
}

test "a stamp from another scan, tile or end doesn't count" {
  stamp = encode(:opening, owner, 1)
  expect read_back(stamp, :closing, owner) is none
  expect read_back(stamp, :opening, Owner { ..owner, scan_id: 9 }) is none
  expect read_back(stamp, :opening, Owner { ..owner, tile: Position { column: 1, row: 1 } }) is none
  expect read_back(stamp, :opening, Owner { ..owner, tile: Position { column: 2, row: 2 } }) is none
}

test "zeros aren't a stamp, even for the first tile of scan 0" {
  first = Owner { scan_id: 0, tile: Position { column: 0, row: 0 } }
  expect read_back([], each(End.all), first) is none
  expect read_back("OPEN", :opening, first) is none
}

test judge {
  none, none => :empty
  1, none    => :unfinished
  none, 1    => :unfinished
  2, 1       => :unfinished
  1, 2       => :unfinished
  1, 1       => :finished(1)
  2, 2       => :finished(2)
}
