// Why every byte of a tile is checked, and why halving its streams ends with a column in each row.
part of transposing

spec fn are_fixed_bits(fixed: [u8], blank: [u8]) -> Bool {
  fixed.size == blank.size and every at, byte in blank {
    fixed[at] == if byte == '0' { 0xfe } else { 0xff }
  }
}

spec fn byte_in_group(tile: [u8], blank: [u8], at: Int, group: Int) -> u8 {
  tile.get(group * blank.size + at) else 0
}

spec fn differences(tile: [u8], blank: [u8], at: Int, groups: Int) -> u8 {
  if groups <= 0 { return 0 }
  differences(tile, blank, at, groups - 1)
    | (byte_in_group(tile, blank, at, groups - 1) ^ (blank.get(at) else 0))
}

spec fn groups_match(tile: [u8], blank: [u8], at: Int, groups: Int) -> Bool {
  groups <= 0
    or (groups_match(tile, blank, at, groups - 1)
      and may_replace(byte_in_group(tile, blank, at, groups - 1), blank.get(at) else 0))
}

spec fn rows_match(tile: [u8], blank: [u8], rows: Int) -> Bool {
  rows <= 0
    or (rows_match(tile, blank, rows - 1)
      and every k in 0..64 { groups_match(tile, blank, (rows - 1) * 64 + k, 8) })
}

proof fn fixed_bits_of_byte(earlier: u8, byte: u8, blank: u8, fixed: u8) {
  require fixed == if blank == '0' { 0xfe } else { 0xff }
  claim ((earlier | (byte ^ blank)) & fixed == 0)
    == (earlier & fixed == 0 and may_replace(byte, blank)) by bits
}

proof fn fixed_bits_show_mismatch(tile: [u8], blank: [u8], fixed: [u8], at: Size, groups: Size) {
  require are_fixed_bits(fixed, blank), at < blank.size
  claim (differences(tile, blank, at, groups) & fixed[at] == 0)
    == groups_match(tile, blank, at, groups)

  if groups > 0 {
    fixed_bits_show_mismatch(tile, blank, fixed, at, groups - 1)
    fixed_bits_of_byte(
      differences(tile, blank, at, groups - 1),
      byte_in_group(tile, blank, at, groups - 1),
      blank[at],
      fixed[at],
    )
  }
}

proof fn every_group_matches(tile: [u8], blank: [u8], at: Int, groups: Size) {
  claim groups_match(tile, blank, at, groups) == every group in 0..groups {
    may_replace(byte_in_group(tile, blank, at, group), blank.get(at) else 0)
  }

  if groups > 0 { every_group_matches(tile, blank, at, groups - 1) }
}

proof fn every_place_matches(tile: [u8], blank: [u8], rows: Size) {
  claim rows_match(tile, blank, rows)
    == every at in 0..64 * rows { groups_match(tile, blank, at, 8) }

  if rows > 0 { every_place_matches(tile, blank, rows - 1) }
}

proof fn groups_cover_tile(layout: Layout, tile: [u8], blank: [u8]) {
  require blank.size == 64 * layout.stride(), tile.size == 8 * blank.size
  require every at, byte in blank { byte == layout.blank_byte(at % layout.stride()) }
  claim rows_match(tile, blank, layout.stride()) == layout.fits(tile)

  every_place_matches(tile, blank, layout.stride())
  if rows_match(tile, blank, layout.stride()) {
    prove every at, byte in tile { may_replace(byte, layout.blank_byte(at % layout.stride())) } by {
      (group, place) = (at / blank.size, at % blank.size)
      every_group_matches(tile, blank, place, 8)
      prove byte_in_group(tile, blank, place, group) == byte
    }
  }

  if layout.fits(tile) {
    prove every at in 0..blank.size { groups_match(tile, blank, at, 8) } by {
      every_group_matches(tile, blank, at, 8)
    }
  }
}

spec fn is_low_mask(width: Int, low: u64) -> Bool {
  (width == 32 and low == 0x0000_0000_ffff_ffff)
    or (width == 16 and low == 0x0000_ffff_0000_ffff)
    or (width == 8 and low == 0x00ff_00ff_00ff_00ff)
    or (width == 4 and low == 0x0f0f_0f0f_0f0f_0f0f)
    or (width == 2 and low == 0x3333_3333_3333_3333)
    or (width == 1 and low == 0x5555_5555_5555_5555)
}

// Which byte of its group a bit of a row stands for, when the streams are `width` bits wide.
spec fn place_in_group(stride: Int, width: Int, row: Int, bit: Int) -> Int {
  offset = if width > 0 { bit % width } else { 0 }
  (bit - offset) * stride + row * width + offset
}

spec fn is_stream_word(
  word: u64,
  tile: [u8],
  stride: Int,
  width: Int,
  row: Int,
  lane: Int,
) -> Bool {
  every bit in 0..64 {
    has_bit(word, bit)
      == is_one_at(tile, lane * 64 * stride + place_in_group(stride, width, row, bit))
  }
}

spec fn has_streams(rows: [Row], tile: [u8], width: Int) -> Bool {
  every row in 0..rows.size - 1 {
    every lane in 0..8 {
      is_stream_word(rows[row][lane], tile, rows.size - 1, width, row, lane)
    }
  }
}

// One half of each of `first`'s streams, beside one half of each of `second`'s.
spec fn side_by_side(
  first: u64,
  first_half: Int,
  second: u64,
  second_half: Int,
  width: Int,
  low: u64,
) -> u64 {
  require 0 <= width < 64

  ((if first_half == 0 { first } else { first >> width }) & low)
    | ((if second_half == 0 { second <<% width } else { second }) & ~low)
}

spec fn is_halved(to: [Row], from: [Row], width: Int, low: u64, rows: Int) -> Bool {
  require 0 <= width < 64, to.size == from.size

  every row in 0..min(rows, from.size - 1) {
    every k in 0..8 {
      to[row][k] == side_by_side(
        from[row / 2][k],
        row % 2,
        from[(from.size - 1 + row) / 2][k],
        (from.size - 1 + row) % 2,
        width,
        low,
      )
    }
  }
}

spec fn source_bit(bit: Int, half: Int, width: Int) -> Int {
  if half == 0 { bit & ~width } else { bit | width }
}

proof fn bit_of_halves(
  first: u64,
  first_half: Int,
  second: u64,
  second_half: Int,
  width: Int,
  low: u64,
  bit: Int,
) {
  require is_low_mask(width, low), 0 <= bit < 64
  claim has_bit(side_by_side(first, first_half, second, second_half, width, low), bit)
    == if bit & width == 0 {
      has_bit(first, source_bit(bit, first_half, width))
    } else {
      has_bit(second, source_bit(bit, second_half, width))
    } by bits
}

proof fn offset_of_source(width: Int, bit: Int, half: Int) {
  require width is 1 | 2 | 4 | 8 | 16 | 32, 0 <= bit < 64

  spec source = source_bit(bit, half, width)
  claim 0 <= source < 64 by bits
  claim source % (2 * width) == bit % width + if half == 0 { 0 } else { width } by bits
  claim source - source % (2 * width)
    == bit - bit % width - if bit & width == 0 { 0 } else { width } by bits
}

proof fn source_has_same_place(stride: Size, width: Int, row: Size, bit: Int, halves: Int) {
  require width is 1 | 2 | 4 | 8 | 16 | 32, 0 <= bit < 64
  require halves == if bit & width == 0 { Int(row) } else { stride + row }
  claim 0 <= source_bit(bit, halves % 2, width) < 64
  claim place_in_group(stride, width, row, bit)
    == place_in_group(stride, 2 * width, halves / 2, source_bit(bit, halves % 2, width))

  offset_of_source(width, bit, halves % 2)
}

proof fn halving_keeps_streams(to: [Row], from: [Row], tile: [u8], width: Int, low: u64) {
  require is_low_mask(width, low), to.size == from.size, from.size > 0
  require has_streams(from, tile, 2 * width), is_halved(to, from, width, low, from.size - 1)
  claim has_streams(to, tile, width)

  stride = from.size - 1
  prove every row in 0..stride {
    every lane in 0..8 {
      is_stream_word(to[row][lane], tile, stride, width, row, lane)
    }
  } by {
    halves_make_word(
      from[row / 2][lane],
      from[(stride + row) / 2][lane],
      tile,
      stride,
      width,
      low,
      row,
      lane,
    )
  }
}

proof fn halves_make_word(
  first: u64,
  second: u64,
  tile: [u8],
  stride: Size,
  width: Int,
  low: u64,
  row: Size,
  lane: Int,
) {
  require is_low_mask(width, low), is_stream_word(first, tile, stride, 2 * width, row / 2, lane)
  require is_stream_word(second, tile, stride, 2 * width, (stride + row) / 2, lane)

  spec word = side_by_side(first, row % 2, second, (stride + row) % 2, width, low)
  claim is_stream_word(word, tile, stride, width, row, lane)

  prove every bit in 0..64 {
    has_bit(word, bit)
      == is_one_at(tile, lane * 64 * stride + place_in_group(stride, width, row, bit))
  } by {
    bit_of_halves(first, row % 2, second, (stride + row) % 2, width, low, bit)
    if bit & width == 0 {
      source_has_same_place(stride, width, row, bit, row)
    } else {
      source_has_same_place(stride, width, row, bit, stride + row)
    }
  }
}

spec fn has_row_added(plane: [u8], before: [u8], row: Row) -> Bool {
  plane.size == before.size + 64
    and before.is_prefix_of(plane)
    and every at in 0..64 { plane[before.size + at] == byte_of(row[at / 8], at % 8) }
}

proof fn row_is_column(
  layout: Layout,
  plane: [u8],
  before: [u8],
  tile: [u8],
  rows: [Row],
  qubit: Size,
) {
  require rows.size == layout.stride() + 1, qubit < layout.qubits, has_streams(rows, tile, 1)
  require has_row_added(plane, before, rows[qubit])
  claim layout.has_added(plane, before, tile, qubit)

  stride = layout.stride()
  prove every line in 0..512 {
    reads_one(plane, 8 * before.size + line) == is_one_at(tile, line * stride + qubit)
  } by {
    word = rows[qubit][line / 64]
    prove reads_one(plane, 8 * before.size + line) == has_bit(word, line % 64)
    prove is_stream_word(word, tile, stride, 1, qubit, line / 64)
  }
}
