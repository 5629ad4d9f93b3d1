// Why the ones in an exclusive-or of planes are their odd shots.
part of parity

pub spec fn byte_at(planes: [List<u8>], index: Size, at: Int) -> u8 {
  if index < planes.size and 0 <= at < planes[index].size { planes[index][at] } else { 0 }
}

spec fn parity_byte(planes: [List<u8>], chosen: [Size], at: Int) -> u8 {
  last = chosen.last() else return 0
  parity_byte(planes, chosen[..chosen.size - 1], at) ^ byte_at(planes, last, at)
}

pub spec fn word_at(planes: [List<u8>], index: Size, at: Int) -> u64 {
  if index < planes.size and 0 <= at and at + 8 <= planes[index].size {
    planes[index].load_le64(at)
  } else {
    0
  }
}

spec fn parity_word(planes: [List<u8>], chosen: [Size], at: Int) -> u64 {
  last = chosen.last() else return 0
  parity_word(planes, chosen[..chosen.size - 1], at) ^ word_at(planes, last, at)
}

proof fn bit_of_xor(a: u64, b: u64, bit: Int) {
  require 0 <= bit < 64
  claim has_bit(a ^ b, bit) == (has_bit(a, bit) != has_bit(b, bit))
}

pub proof fn bit_of_load(plane: [u8], at: Int, bit: Int) {
  require 0 <= at, at + 8 <= plane.size, 0 <= bit < 64
  claim has_bit(plane.load_le64(at), bit) == reads_one(plane, 8 * at + bit)
}

proof fn bit_of_parity_word(planes: [List<u8>], chosen: [Size], at: Int, bit: Int) {
  require 0 <= at, 0 <= bit < 64, every plane in planes { at + 8 <= plane.size }
  claim has_bit(parity_word(planes, chosen, at), bit) == is_odd(planes, chosen, 8 * at + bit)

  if chosen.last() is some(last) {
    rest = chosen[..chosen.size - 1]
    bit_of_parity_word(planes, rest, at, bit)
    bit_of_xor(parity_word(planes, rest, at), word_at(planes, last, at), bit)
    if last < planes.size { bit_of_load(planes[last], at, bit) }
  }
}

proof fn bit_of_parity_byte(planes: [List<u8>], chosen: [Size], at: Int, bit: Int) {
  require 0 <= at, 0 <= bit < 8
  claim has_bit(parity_byte(planes, chosen, at), bit) == is_odd(planes, chosen, 8 * at + bit)

  if chosen.last() is some(last) {
    rest = chosen[..chosen.size - 1]
    bit_of_parity_byte(planes, rest, at, bit)
    bit_of_xor(parity_byte(planes, rest, at), byte_at(planes, last, at), bit)
  }
}

proof fn ones_are_odd_shots(planes: [List<u8>], chosen: [Size], first: Int, word: u64, bits: Int) {
  require 0 <= first, 0 <= bits <= 64
  require every bit in 0..bits { has_bit(word, bit) == is_odd(planes, chosen, first + bit) }
  claim odd_shots(planes, chosen, first + bits)
    == odd_shots(planes, chosen, first) + count_ones(word, bits)

  if bits > 0 { ones_are_odd_shots(planes, chosen, first, word, bits - 1) }
}

proof fn ones_of_word(planes: [List<u8>], chosen: [Size], at: Int) {
  require 0 <= at, every plane in planes { at + 8 <= plane.size }
  claim odd_shots(planes, chosen, 8 * at + 64)
    == odd_shots(planes, chosen, 8 * at) + parity_word(planes, chosen, at).count_ones()

  word = parity_word(planes, chosen, at)
  prove every bit in 0..64 { has_bit(word, bit) == is_odd(planes, chosen, 8 * at + bit) } by {
    bit_of_parity_word(planes, chosen, at, bit)
  }

  ones_are_odd_shots(planes, chosen, 8 * at, word, 64)
}

proof fn ones_of_byte(planes: [List<u8>], chosen: [Size], at: Int) {
  require 0 <= at
  claim odd_shots(planes, chosen, 8 * at + 8)
    == odd_shots(planes, chosen, 8 * at) + parity_byte(planes, chosen, at).count_ones()

  byte = parity_byte(planes, chosen, at)
  prove every bit in 0..8 { has_bit(byte, bit) == is_odd(planes, chosen, 8 * at + bit) } by {
    bit_of_parity_byte(planes, chosen, at, bit)
  }
}

spec fn ones_of_row(row: Row) -> Int {
  row[0].count_ones()
    + row[1].count_ones()
    + row[2].count_ones()
    + row[3].count_ones()
    + row[4].count_ones()
    + row[5].count_ones()
    + row[6].count_ones()
    + row[7].count_ones()
}

spec fn holds_parity(rows: [Row], planes: [List<u8>], chosen: [Size], at: Int) -> Bool {
  every i in 0..rows.size {
    every k in 0..8 {
      rows[i][k] == parity_word(planes, chosen, at + 64 * i + 8 * k)
    }
  }
}

proof fn ones_of_rows(rows: [Row], planes: [List<u8>], chosen: [Size], at: Int) {
  require 0 <= at, every plane in planes { at + 64 * rows.size <= plane.size }
  require holds_parity(rows, planes, chosen, at)
  claim odd_shots(planes, chosen, 8 * at + 512 * rows.size)
    == odd_shots(planes, chosen, 8 * at) + rows.sum(row => ones_of_row(row))

  if rows.size > 0 {
    last = rows.size - 1
    ones_of_rows(rows[..last], planes, chosen, at)
    start = at + 64 * last
    prove every k in 0..8 {
      odd_shots(planes, chosen, 8 * start + 64 * k + 64)
        == odd_shots(planes, chosen, 8 * start + 64 * k) + rows[last][k].count_ones()
    } by {
      ones_of_word(planes, chosen, start + 8 * k)
    }
  }
}

proof fn padding_is_even(block: Block, chosen: [Size], shots: Int) {
  require shots >= block.shots
  claim odd_shots(block.planes, chosen, shots) == odd_shots(block.planes, chosen, block.shots)

  if shots > block.shots { padding_is_even(block, chosen, shots - 1) }
}

spec fn lane_total(counts: [Int; 32], j: Int) -> Int {
  require 0 <= j < 4

  counts[8 * j]
    + counts[8 * j + 1]
    + counts[8 * j + 2]
    + counts[8 * j + 3]
    + counts[8 * j + 4]
    + counts[8 * j + 5]
    + counts[8 * j + 6]
    + counts[8 * j + 7]
}

spec fn differences(a: Row, b: Row) -> Int {
  (a[0] ^ b[0]).count_ones()
    + (a[1] ^ b[1]).count_ones()
    + (a[2] ^ b[2]).count_ones()
    + (a[3] ^ b[3]).count_ones()
    + (a[4] ^ b[4]).count_ones()
    + (a[5] ^ b[5]).count_ones()
    + (a[6] ^ b[6]).count_ones()
    + (a[7] ^ b[7]).count_ones()
}

spec fn lanes_hold(
  counts: [Int; 32],
  planes: [List<u8>],
  left: Size,
  right: Quartet,
  shots: Int,
) -> Bool {
  every j in 0..4 {
    lane_total(counts, j) == odd_shots(planes, [left, right[j]], shots)
  }
}

proof fn ones_of_pair(planes: [List<u8>], left: Size, right: Size, at: Int, a: Row, b: Row) {
  require 0 <= at, every plane in planes { at + 64 <= plane.size }
  require every k in 0..8 {
    a[k] == word_at(planes, left, at + 8 * k) and b[k] == word_at(planes, right, at + 8 * k)
  }

  claim odd_shots(planes, [left, right], 8 * at + 512)
    == odd_shots(planes, [left, right], 8 * at) + differences(a, b)
  prove every k in 0..8 {
    odd_shots(planes, [left, right], 8 * at + 64 * k + 64)
      == odd_shots(planes, [left, right], 8 * at + 64 * k) + (a[k] ^ b[k]).count_ones()
  } by {
    ones_of_word(planes, [left, right], at + 8 * k)
  }
}

proof fn ones_of_pairs(
  planes: [List<u8>],
  left: Size,
  right: Quartet,
  row: Int,
  a: Row,
  rights: [Row; 4],
) {
  require 0 <= row, every plane in planes { 64 * row + 64 <= plane.size }
  require every k in 0..8 { a[k] == word_at(planes, left, 64 * row + 8 * k) }
  require every j in 0..4 {
    every k in 0..8 { rights[j][k] == word_at(planes, right[j], 64 * row + 8 * k) }
  }

  claim every j in 0..4 {
    odd_shots(planes, [left, right[j]], 512 * row + 512)
      == odd_shots(planes, [left, right[j]], 512 * row) + differences(a, rights[j])
  } by {
    ones_of_pair(planes, left, right[j], 64 * row, a, rights[j])
  }
}
