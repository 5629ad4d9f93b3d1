// Turns lines of text into planes with vector code, where the lines are all laid out alike.
part proofs/transposing

import masks
import ./parity { Row }
import ./shot_by_shot { reads_one }

// A tile is 8 groups of 64 lines, and each lane of a row works on one group.
pub const tile_lines = 512

// A tile of wider lines wouldn't stay in a core's cache, so those are packed a line at a time.
pub type Width = Size where 1 <= it <= 2048

pub data Layout { qubits: Width, has_cr: Bool }

// The layout of a text's first line. It's none if the line is unfinished, empty or too wide.
pub fn layout_of(text: [u8]) -> Layout? {
  end = try text.find('\n')
  has_cr = text[..end].ends_with("\r")
  Layout { qubits: try Width.of(end - Int(has_cr)), has_cr }
}

pub fn Layout.line_bytes(self) -> Size { @qubits + 1 + Int(@has_cr) }

pub fn Layout.tile_bytes(self) -> Size { tile_lines * @line_bytes() }

pub spec fn Layout.stride(self) -> Int {
  @qubits + if @has_cr { 2 } else { 1 }
}

pub spec fn Layout.blank_byte(self, column: Int) -> u8 {
  if column < @qubits { '0' } else if column == @stride() - 1 { '\n' } else { '\r' }
}

pub spec fn may_replace(byte: u8, blank: u8) -> Bool {
  byte == blank or (byte == '1' and blank == '0')
}

// Every line has a 0 or a 1 for each qubit, and then this layout's ending.
pub spec fn Layout.fits(self, text: [u8]) -> Bool {
  every at, byte in text { may_replace(byte, @blank_byte(at % @stride())) }
}

// `plane` is `before` with one more bit for each line of the tile, which is that line's digit.
pub spec fn Layout.has_added(self, plane: [u8], before: [u8], tile: [u8], qubit: Int) -> Bool {
  plane.size == before.size + 64 and before.is_prefix_of(plane) and every line in 0..512 {
    reads_one(plane, 8 * before.size + line) == is_one_at(tile, line * @stride() + qubit)
  }
}

spec fn is_one_at(text: [u8], at: Int) -> Bool { 0 <= at < text.size and text[at] == '1' }

// The line of a shot in which every qubit reads 0.
pub fn Layout.blank_line(self) -> List<u8> {
  claim result.size == @stride() and every column, byte in result { byte == @blank_byte(column) }

  concat(["0".repeat(@qubits), if @has_cr { "\r\n" } else { "\n" }])
}

// `blank` is a group of blank lines, and `fixed` has the bits of it that every group has to share.
// The rows are scratch space.
pub type Transposer {
  pub readonly layout: Layout,
  blank: List<u8>,
  fixed: List<u8>,
  rows: List<Row>,
  spare: List<Row>,
}
  claim @rows.size == @layout.stride() + 1 and @spare.size == @rows.size
  claim @blank.size == 64 * @layout.stride() and are_fixed_bits(@fixed, @blank)
  claim every at, byte in @blank { byte == @layout.blank_byte(at % @layout.stride()) }

pub fn Transposer.new(layout: Layout) -> Transposer {
  claim result.layout == layout

  line = layout.blank_line()
  blank = List.filled_by(64 * line.size, at => line[at % line.size])
  fixed = blank.map(byte => if byte == '0' { u8(0xfe) } else { u8(0xff) })
  rows = List.filled(layout.line_bytes() + 1, [u64(0); 8])
  Transposer { layout, blank, fixed, rows, spare: rows }
}

// Adds a tile's shots to the planes. Returns false, and adds nothing, unless every line is a shot
// with this layout.
pub fn Transposer.append(edit self, tile: [u8], edit planes: [List<u8>]) -> Bool {
  require tile.size == @layout.tile_bytes(), planes.size == @layout.qubits
  claim @layout == old @layout and result == @layout.fits(tile)
  claim if result {
    every qubit, plane in planes { @layout.has_added(plane, (old planes)[qubit], tile, qubit) }
  } else {
    planes == old planes
  }

  proof groups_cover_tile(@layout, tile, @blank)
  if not gather_bits(tile, @blank, @fixed, edit @rows) { return false }
  separate_columns(edit @rows, edit @spare, proof_only(tile))
  append_rows(@rows, edit planes)
  prove every qubit, plane in planes {
    @layout.has_added(plane, (old planes)[qubit], tile, qubit)
  } by {
    row_is_column(@layout, plane, (old planes)[qubit], tile, @rows, qubit)
  }

  true
}

// Puts the low bit of each byte of a group in that group's lane, 64 to a row.
simd fn gather_bits(tile: [u8], blank: [u8], fixed: [u8], edit rows: [Row]) -> Bool {
  require tile.size == 8 * blank.size, fixed.size == blank.size, blank.size / 64 <= rows.size
  proved require blank.size == 64 * (rows.size - 1), are_fixed_bits(fixed, blank)
  claim has_streams(rows, tile, 64)
  claim result == rows_match(tile, blank, rows.size - 1)

  var wrong = [u8(0); 64]
  for row in 0..blank.size / 64 {
    invariant (every k in 0..64 { wrong[k] == 0 }) == rows_match(tile, blank, row)

    var differing = [u8(0); 64]
    for group in 0..8 {
      invariant every lane in 0..group {
        is_stream_word(rows[row][lane], tile, rows.size - 1, 64, row, lane)
      }

      invariant every k in 0..64 {
        differing[k] == differences(tile, blank, row * 64 + k, group)
      }

      at = group * blank.size + row * 64
      var bytes = [u8(0); 64]
      for k in 0..64 { bytes[k] = tile[at + k] }
      for k in 0..64 { differing[k] |= bytes[k] ^ blank[row * 64 + k] }
      rows[row][group] = masks.bitmask_x64(k => bytes[k] == '1')
    }

    spec was_wrong = wrong
    for k in 0..64 { wrong[k] |= differing[k] & fixed[row * 64 + k] }
    prove every k in 0..64 {
      (wrong[k] == 0) == (was_wrong[k] == 0 and groups_match(tile, blank, row * 64 + k, 8))
    } by {
      fixed_bits_show_mismatch(tile, blank, fixed, row * 64 + k, 8)
    }
  }

  masks.bitmask_x64(k => wrong[k] != 0) == 0
}

// Read down the rows, a lane starts as one stream of 64 lines. Each step cuts every stream in the
// middle, and sets its halves side by side at half the width. That ends with 64 streams of one
// line, each a bit wide, so row n has column n of every line.
simd fn separate_columns(edit rows: [Row], edit spare: [Row], tile: ProofOnly<List<u8>>) {
  require rows.size == spare.size, rows.size > 0
  proved require tile.size <= 1 << 48, has_streams(rows, tile, 64)
  claim has_streams(rows, tile, 1)

  halve_streams(rows, edit spare, 32, 0x0000_0000_ffff_ffff, tile)
  halve_streams(spare, edit rows, 16, 0x0000_ffff_0000_ffff, tile)
  halve_streams(rows, edit spare, 8, 0x00ff_00ff_00ff_00ff, tile)
  halve_streams(spare, edit rows, 4, 0x0f0f_0f0f_0f0f_0f0f, tile)
  halve_streams(rows, edit spare, 2, 0x3333_3333_3333_3333, tile)
  halve_streams(spare, edit rows, 1, 0x5555_5555_5555_5555, tile)
}

// `low` has the bits that the first halves go to. The last row is only room to overshoot in.
inline fn halve_streams(
  from: [Row],
  edit to: [Row],
  width: Int,
  low: u64,
  tile: ProofOnly<List<u8>>,
) {
  proved require is_low_mask(width, low), from.size == to.size, from.size > 0
  proved require tile.size <= 1 << 48, has_streams(from, tile, 2 * width)
  claim has_streams(to, tile, width)

  length = from.size - 1
  middle = length / 2
  if length % 2 == 0 {
    for i in 0..middle {
      invariant is_halved(to, from, width, low, 2 * i)

      var even = [u64(0); 8], odd = [u64(0); 8]
      for k in 0..8 {
        even[k] = (from[i][k] & low) | ((from[middle + i][k] <<% width) & ~low)
        odd[k] = ((from[i][k] >> width) & low) | (from[middle + i][k] & ~low)
      }

      (to[2 * i], to[2 * i + 1]) = (even, odd)
    }
  } else {
    // The cut falls in the middle of a row.
    for i in 0..=middle {
      invariant is_halved(to, from, width, low, 2 * i)

      var even = [u64(0); 8], odd = [u64(0); 8]
      for k in 0..8 {
        even[k] = (from[i][k] & low) | (from[middle + i][k] & ~low)
        odd[k] = ((from[i][k] >> width) & low) | ((from[middle + i + 1][k] <<% width) & ~low)
      }

      (to[2 * i], to[2 * i + 1]) = (even, odd)
    }
  }

  proof halving_keeps_streams(to, from, tile, width, low)
}

simd fn append_rows(rows: [Row], edit planes: [List<u8>]) {
  require planes.size <= rows.size
  claim every i, plane in planes { has_row_added(plane, (old planes)[i], rows[i]) }

  for i, edit plane in planes {
    var bytes = [u8(0); 64]
    for k in 0..8 {
      invariant every at in 0..8 * k { bytes[at] == byte_of(rows[i][at / 8], at % 8) }

      bytes.store_le64(8 * k, rows[i][k])
    }

    plane.extend(bytes)
  }
}
