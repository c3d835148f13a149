// The stamps on either side of a tile's pixels, and what a pair of them says about the tile.
import ./layout { Position, stamp_size }

// A tile's first scan is pass 1, and each rescan has a higher number than the last.
pub type Pass = u32 where it >= 1

// Each mark is four letters, read as a little-endian number.
pub table End | mark: u32 {
  opening     | 0x4e45_504f  // OPEN
  closing     | 0x454e_4f44  // DONE
}

// Where a stamp belongs. A stamp repeats all of this, so one that's left over from another scan or
// written in the wrong place doesn't count.
pub data Owner { scan_id: u64, tile: Position }

// A tile with no stamp is skipped if there's a plan that leaves it out, and otherwise empty.
pub type Tile = empty | skipped | unfinished | finished(Pass)

// Whether there's nothing more to wait for in this tile.
pub fn Tile.is_settled(self) -> Bool { self is :finished(_) | :skipped }

pub fn encode(end: End, owner: Owner, pass: Pass) -> List<u8> {
  var stamp = List<u8>()
  stamp.put_le32(end.mark)
  stamp.put_le32(pass)
  stamp.put_le64(owner.scan_id)
  stamp.put_le16(u16(owner.tile.column))
  stamp.put_le16(u16(owner.tile.row))
  stamp
}

// Returns the stamp's pass, or none if these bytes aren't the stamp that belongs here.
pub fn decode(stamp: [u8; stamp_size], end: End, owner: Owner) -> Pass? {
  claim every pass: Pass { (result == some(pass)) == is_stamp(stamp, end, owner, pass) }

  // Space that's only allocated reads as zeros, and so does a hole.
  claim if stamp.all(byte => byte == 0) { result is none }

  belongs = stamp.load_le32(0) == end.mark
    and stamp.load_le64(8) == owner.scan_id
    and stamp.load_le16(16) == owner.tile.column
    and stamp.load_le16(18) == owner.tile.row
  if belongs { Pass.of(stamp.load_le32(4)) } else { none }
}

pub spec fn is_stamp(stamp: [u8], end: End, owner: Owner, pass: Pass) -> Bool {
  stamp.le32(0) == some(end.mark)
    and stamp.le32(4) == some(pass)
    and stamp.le64(8) == some(owner.scan_id)
    and stamp.le16(16) == some(u16(owner.tile.column))
    and stamp.le16(18) == some(u16(owner.tile.row))
}

// During a rescan, the new opening stamp stands beside the closing stamp of the pass before it.
pub fn judge(opening: Pass?, closing: Pass?) -> Tile {
  claim every pass: Pass {
    (result == :finished(pass)) == (opening == some(pass) and closing == some(pass))
  }

  claim (result is :empty) == (opening is none and closing is none)
  claim result is not :skipped

  if opening != closing { return :unfinished }
  if opening is some(pass) { :finished(pass) } else { :empty }
}
