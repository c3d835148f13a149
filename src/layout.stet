// The scan file's header, and where that puts each tile. README.md describes the format.
import crc

pub const magic = "TILESCN1"
const checksum_at = 24
pub const header_size = 28
pub const stamp_size = 20

// The number of columns or rows in a scan, which the header keeps in 16 bits.
pub type Side = Int where 1 <= it <= 65_535
pub type Coordinate = Int where 0 <= it < 65_535

pub data Position { column: Coordinate, row: Coordinate }

pub data Layout { scan_id: u64, columns: Side, rows: Side, pixel_bytes: u32 }

// A problem may pass if a microscope that's still setting the file up could be the cause.
pub table HeaderProblem | may_pass: Bool | message: Str {
  not_a_scan            | false          | "it isn't a scan file"
  unwritten             | true           | "it has no header yet"
  damaged               | true           | "its header is incomplete or damaged"
  not_full_size         | true           | "it's shorter than its header says"
}

// Reads the first `header_size` bytes of a file, or all of a shorter one.
pub fn Layout.parse(header: [u8], file_size: Size) -> Layout {
  if header.all(byte => byte == 0) { fail HeaderProblem.unwritten }
  if not could_become_magic(header.first_items(magic.size)) { fail HeaderProblem.not_a_scan }

  layout = read_fields(header) else fail HeaderProblem.damaged
  if header != layout.header() { fail HeaderProblem.damaged }
  if layout.file_size() > file_size { fail HeaderProblem.not_full_size }
  layout
}

// A header can be read while it's being written, and then some of its bytes are still zero.
fn could_become_magic(start: [u8]) -> Bool {
  require start.size <= magic.size

  for at, byte in start {
    if byte != 0 and byte != magic[at] { return false }
  }

  true
}

fn read_fields(header: [u8]) -> Layout? {
  Layout {
    scan_id: try header.le64(8),
    columns: try Side.of(try header.le16(16)),
    rows: try Side.of(try header.le16(18)),
    pixel_bytes: try header.le32(20),
  }
}

pub fn Layout.header(self) -> List<u8> {
  var header = copy magic.bytes
  header.put_le64(@scan_id)
  header.put_le16(u16(@columns))
  header.put_le16(u16(@rows))
  header.put_le32(@pixel_bytes)
  header.put_le32(crc.crc32(0, header[..checksum_at]))
  header
}

// A slot holds one tile: its opening stamp, its pixels and its closing stamp.
pub fn Layout.slot_size(self) -> Int { Int(@pixel_bytes) + 2 * stamp_size }

// A header can describe a file that's too long for an Int.
pub fn Layout.file_size(self) -> i128 { i128(@columns * @rows) * @slot_size() + header_size }

// Slots are numbered from 0, row by row. The number after the last gives the end of the slots.
pub fn Layout.slot_offset(self, number: Int) -> Int { header_size + number * @slot_size() }

// The number of the first slot that starts at or after this offset.
pub fn Layout.first_slot_from(self, offset: Int) -> Int {
  (offset - header_size).ceil_div(@slot_size())
}

pub fn Layout.opening_offset(self, tile: Position) -> Int {
  require tile.column < @columns and tile.row < @rows

  @slot_offset(tile.row * @columns + tile.column)
}

pub fn Layout.closing_offset(self, tile: Position) -> Int {
  @opening_offset(tile) + stamp_size + @pixel_bytes
}

// No two tiles share a byte.
pub proof fn slots_are_apart(layout: Layout, a: Position, b: Position) {
  require a.column < layout.columns and a.row < layout.rows
  require b.column < layout.columns and b.row < layout.rows
  require a.row < b.row or (a.row == b.row and a.column < b.column)

  claim layout.closing_offset(a) + stamp_size <= layout.opening_offset(b)
}
