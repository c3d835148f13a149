// Builds scan files for tests. It follows README.md, and shares no code with the program.
import crc

pub const scan_id: u64 = 77
pub const pixel_bytes = 30
const slot_size = 20 + pixel_bytes + 20

// Bytes for a microscope to write at an offset.
pub data Write { at: Int, bytes: List<u8> }

// Returns a write of zeros over the same bytes.
pub fn Write.wiped(self) -> Write { Write { at: @at, bytes: List.filled(@bytes.size, 0) } }

pub data Sample { columns: Int, rows: Int, id: u64 = scan_id }

pub fn Sample.blank_file(self) -> List<u8> {
  var file = copy "TILESCN1".bytes
  file.put_le64(@id)
  file.put_le16(u16(@columns))
  file.put_le16(u16(@rows))
  file.put_le32(pixel_bytes)
  file.put_le32(crc.crc32(0, file))
  file.grow_by(@columns * @rows * slot_size, 0)
  file
}

fn Sample.slot(self, column: Int, row: Int) -> Int { 28 + (row * @columns + column) * slot_size }

fn Sample.stamp(self, mark: Str, column: Int, row: Int, pass: Int) -> List<u8> {
  var stamp = copy mark.bytes
  stamp.put_le32(u32(pass))
  stamp.put_le64(@id)
  stamp.put_le16(u16(column))
  stamp.put_le16(u16(row))
  stamp
}

pub fn Sample.opening(self, column: Int, row: Int, pass: Int) -> Write {
  Write { at: @slot(column, row), bytes: @stamp("OPEN", column, row, pass) }
}

pub fn Sample.pixels(self, column: Int, row: Int) -> Write {
  Write { at: @slot(column, row) + 20, bytes: List.filled(pixel_bytes, 0xab) }
}

pub fn Sample.closing(self, column: Int, row: Int, pass: Int) -> Write {
  Write { at: @slot(column, row) + 20 + pixel_bytes, bytes: @stamp("DONE", column, row, pass) }
}

// Returns the writes that scan one tile, which a character describes. A digit is a tile finished in
// that pass, b is a finished black tile, o is an unfinished one, r is being rescanned, p has pixels
// without stamps, x is left from another scan, and . is untouched.
pub fn Sample.writes(self, column: Int, row: Int, kind: u8) -> List<Write> {
  pixels = @pixels(column, row)
  match kind {
    '.' => []
    'b' => [@opening(column, row, 1), @closing(column, row, 1)]
    'o' => [@opening(column, row, 1), pixels]
    'r' => @writes(column, row, '1') + [@opening(column, row, 2)]
    'p' => [pixels]
    'x' => Sample { ..self, id: @id + 1 }.writes(column, row, '1')
    else => {
      pass = Int(kind - '0')
      [@opening(column, row, pass), pixels, @closing(column, row, pass)]
    }
  }
}

// Returns a file whose tiles are as the picture shows. Its rows have spaces between them.
pub fn file_of(picture: Str) -> List<u8> {
  rows = picture.words().list()
  sample = Sample { columns: rows[0].size, rows: rows.size }
  var file = sample.blank_file()
  for row, kinds in rows {
    for column, kind in kinds.bytes {
      for write in sample.writes(column, row, kind) {
        for at, byte in write.bytes { file[write.at + at] = byte }
      }
    }
  }

  file
}
