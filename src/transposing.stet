// Turns lines of text into planes with vector code, where the lines are all laid out alike.
import masks
import ./parity { Row }

// A tile is 8 groups of 64 lines, and each lane of a row works on one group.
pub const tile_lines = 512

// A tile of wider lines wouldn't stay in a core's cache, so those are packed a line at a time.
pub type Width = Size where 1 <= it <= 2048

pub data Layout { qubits: Width, has_cr: Bool }

// The layout of a text's first line. It's none if the line is unfinished, empty or too wide.
pub fn layout_of(text: [u8]) -> Layout? {
  end = try text.find('\n')
  has_cr = text[..end].ends_with("\r")
  Layout { qubits: try Width.of(end - Int(has_cr)), has_cr }
}

pub fn Layout.line_bytes(self) -> Size { @qubits + 1 + Int(@has_cr) }

pub fn Layout.tile_bytes(self) -> Size { tile_lines * @line_bytes() }

// The line of a shot in which every qubit reads 0.
pub fn Layout.blank_line(self) -> List<u8> {
  concat(["0".repeat(@qubits), if @has_cr { "\r\n" } else { "\n" }])
}

// `blank` is a group of blank lines, and `fixed` has the bits of it that every group has to share.
// The rows are scratch space.
pub type Transposer {
  pub readonly layout: Layout,
  blank: List<u8>,
  fixed: List<u8>,
  rows: List<Row>,
  spare: List<Row>,
}

pub fn Transposer.new(layout: Layout) -> Transposer {
  blank = List.filled(64, layout.blank_line()).flatten()
  fixed = blank.map(byte => if byte == '0' { u8(0xfe) } else { u8(0xff) })
  rows = List.filled(layout.line_bytes() + 1, [u64(0); 8])
  Transposer { layout, blank, fixed, rows, spare: rows }
}

// Adds a tile's shots to the planes. Returns false, and adds nothing, unless every line is a shot
// with this layout.
pub fn Transposer.append(edit self, tile: [u8], edit planes: [List<u8>]) -> Bool {
  require tile.size == @layout.tile_bytes(), planes.size == @layout.qubits

  if not gather_bits(tile, @blank, @fixed, edit @rows) { return false }
  separate_columns(edit @rows, edit @spare)
  append_rows(@rows, edit planes)
  true
}

// Puts the low bit of each byte of a group in that group's lane, 64 to a row.
simd fn gather_bits(tile: [u8], blank: [u8], fixed: [u8], edit rows: [Row]) -> Bool {
  require tile.size == 8 * blank.size, fixed.size == blank.size, blank.size / 64 <= rows.size

  var wrong = [u8(0); 64]
  for row in 0..blank.size / 64 {
    var differing = [u8(0); 64]
    for group in 0..8 {
      at = group * blank.size + row * 64
      var bytes = [u8(0); 64]
      for k in 0..64 { bytes[k] = tile[at + k] }
      for k in 0..64 { differing[k] |= bytes[k] ^ blank[row * 64 + k] }
      rows[row][group] = masks.bitmask_x64(k => bytes[k] == '1')
    }

    for k in 0..64 { wrong[k] |= differing[k] & fixed[row * 64 + k] }
  }

  masks.bitmask_x64(k => wrong[k] != 0) == 0
}

// Read down the rows, a lane starts as one stream of 64 lines. Each step cuts every stream in the
// middle, and sets its halves side by side at half the width. That ends with 64 streams of one
// line, each a bit wide, so row n has column n of every line.
simd fn separate_columns(edit rows: [Row], edit spare: [Row]) {
  require rows.size == spare.size, rows.size > 0

  halve_streams(rows, edit spare, 32, 0x0000_0000_ffff_ffff)
  halve_streams(spare, edit rows, 16, 0x0000_ffff_0000_ffff)
  halve_streams(rows, edit spare, 8, 0x00ff_00ff_00ff_00ff)
  halve_streams(spare, edit rows, 4, 0x0f0f_0f0f_0f0f_0f0f)
  halve_streams(rows, edit spare, 2, 0x3333_3333_3333_3333)
  halve_streams(spare, edit rows, 1, 0x5555_5555_5555_5555)
}

// `low` has the bits that the first halves go to. The last row is only room to overshoot in.
inline fn halve_streams(from: [Row], edit to: [Row], width: Int, low: u64) {
  length = from.size - 1
  middle = length / 2
  if length % 2 == 0 {
    for i in 0..middle {
      var even = [u64(0); 8], odd = [u64(0); 8]
      for k in 0..8 {
        even[k] = (from[i][k] & low) | ((from[middle + i][k] <<% width) & ~low)
        odd[k] = ((from[i][k] >> width) & low) | (from[middle + i][k] & ~low)
      }

      (to[2 * i], to[2 * i + 1]) = (even, odd)
    }
  } else {
    // The cut falls in the middle of a row.
    for i in 0..=middle {
      var even = [u64(0); 8], odd = [u64(0); 8]
      for k in 0..8 {
        even[k] = (from[i][k] & low) | (from[middle + i][k] & ~low)
        odd[k] = ((from[i][k] >> width) & low) | ((from[middle + i + 1][k] <<% width) & ~low)
      }

      (to[2 * i], to[2 * i + 1]) = (even, odd)
    }
  }
}

simd fn append_rows(rows: [Row], edit planes: [List<u8>]) {
  require planes.size <= rows.size

  for i, edit plane in planes {
    var bytes = [u8(0); 64]
    for k in 0..8 { bytes.store_le64(8 * k, rows[i][k]) }
    plane.extend(bytes)
  }
}
