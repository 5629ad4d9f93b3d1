// Why three exchanges transpose a batch's bits, and why that leaves each shot in just one slot.
part of outcomes

spec fn exchanged_word(rows: [Row; 8], gap: Int, low: u64, i: Int, k: Int) -> u64 {
  require gap is 1 | 2 | 4, 0 <= i < 8, 0 <= k < 8

  if i & gap == 0 {
    (rows[i][k] & low) | ((rows[i ^ gap][k] <<% gap) & ~low)
  } else {
    ((rows[i ^ gap][k] >> gap) & low) | (rows[i][k] & ~low)
  }
}

spec fn is_exchanged_up_to(
  now: [Row; 8],
  was: [Row; 8],
  gap: Int,
  low: u64,
  row: Int,
  lane: Int,
) -> Bool {
  require gap is 1 | 2 | 4

  every i in 0..8 {
    every k in 0..8 {
      now[i][k]
        == if i & ~gap < row or (i & ~gap == row and k < lane) {
          exchanged_word(was, gap, low, i, k)
        } else {
          was[i][k]
        }
    }
  }
}

spec fn is_exchanged(now: [Row; 8], was: [Row; 8], gap: Int, low: u64) -> Bool {
  require gap is 1 | 2 | 4

  every i in 0..8 {
    every k in 0..8 { now[i][k] == exchanged_word(was, gap, low, i, k) }
  }
}

spec fn trades_places(now: [Row; 8], was: [Row; 8], k: Int, i: Int, byte: Int, j: Int) -> Bool {
  require 0 <= k < 8, 0 <= i < 8, 0 <= j < 8

  has_bit(now[i][k], 8 * byte + j) == has_bit(was[j][k], 8 * byte + i)
}

spec fn is_transposed(now: [Row; 8], was: [Row; 8]) -> Bool {
  every k in 0..8 {
    every i in 0..8 {
      every byte in 0..8 {
        every j in 0..8 { trades_places(now, was, k, i, byte, j) }
      }
    }
  }
}

proof fn rows_pair_up(i: Int, gap: Int) {
  require gap is 1 | 2 | 4, 0 <= i < 8, i & gap == 0
  claim every j in 0..8 { (j & ~gap == i) == (j == i or j == i | gap) } by bits
  claim i ^ gap == i | gap and (i | gap) ^ gap == i and (i | gap) & gap != 0 by bits
}

// `ours`, with the bit `gap` of `theirs`.
spec fn traded(ours: Int, theirs: Int, gap: Int) -> Int { (ours & ~gap) | (theirs & gap) }

proof fn exchange_trades_a_bit(
  rows: [Row; 8],
  gap: Int,
  low: u64,
  k: Int,
  i: Int,
  byte: Int,
  j: Int,
) {
  require (gap == 4 and low == 0x0f0f_0f0f_0f0f_0f0f)
    or (gap == 2 and low == 0x3333_3333_3333_3333)
    or (gap == 1 and low == 0x5555_5555_5555_5555)
  require 0 <= k < 8, 0 <= i < 8, 0 <= byte < 8, 0 <= j < 8
  claim 0 <= traded(i, j, gap) < 8 and 0 <= traded(j, i, gap) < 8
  claim has_bit(exchanged_word(rows, gap, low, i, k), 8 * byte + j)
    == has_bit(rows[traded(i, j, gap)][k], 8 * byte + traded(j, i, gap))

  prove has_bit(exchanged_word(rows, gap, low, i, k), 8 * byte + j) == has_bit(
    if i & gap == j & gap { rows[i][k] } else { rows[i ^ gap][k] },
    8 * byte + traded(j, i, gap),
  ) by bits
}

proof fn exchanges_transpose(a: [Row; 8], b: [Row; 8], c: [Row; 8], d: [Row; 8]) {
  require is_exchanged(b, a, 4, 0x0f0f_0f0f_0f0f_0f0f)
  require is_exchanged(c, b, 2, 0x3333_3333_3333_3333)
  require is_exchanged(d, c, 1, 0x5555_5555_5555_5555)
  claim is_transposed(d, a)

  prove every k in 0..8 {
    every i in 0..8 {
      every byte in 0..8 {
        every j in 0..8 { trades_places(d, a, k, i, byte, j) }
      }
    }
  } by {
    exchange_trades_a_bit(c, 1, 0x5555_5555_5555_5555, k, i, byte, j)
    (i1, j1) = (traded(i, j, 1), traded(j, i, 1))
    exchange_trades_a_bit(b, 2, 0x3333_3333_3333_3333, k, i1, byte, j1)
    (i2, j2) = (traded(i1, j1, 2), traded(j1, i1, 2))
    exchange_trades_a_bit(a, 4, 0x0f0f_0f0f_0f0f_0f0f, k, i2, byte, j2)
    prove traded(i2, j2, 4) == j and traded(j2, i2, 4) == i by bits
  }
}

spec fn is_stored(bytes: Outcomes, rows: [Row; 8], size: Int) -> Bool {
  every slot in 0..min(size, batch_shots) {
    bytes[slot] == byte_of(rows[slot / 64][slot % 64 / 8], slot % 8)
  }
}

spec fn octet_word(block: Block, octet: [Size], bit: Size, at: Int) -> u64 {
  if bit < octet.size { parity.word_at(block.planes, octet[bit], at) } else { 0 }
}

proof fn transposed_bit_is_reading(
  block: Block,
  octet: [Size],
  first: Size,
  slot: Size,
  bit: Size,
) {
  require first % batch_shots == 0, first + batch_shots <= block.shots, slot < batch_shots
  claim has_bit(
    octet_word(block, octet, bit, first / 8 + 8 * (slot % 64 / 8)),
    8 * (slot % 8) + slot / 64,
  ) == octet_reads_one(block, octet, bit, shot_in_slot(block, first, slot))

  if bit < octet.size and octet[bit] < block.planes.size {
    parity.bit_of_load(
      block.planes[octet[bit]],
      first / 8 + 8 * (slot % 64 / 8),
      8 * (slot % 8) + slot / 64,
    )
  }
}

proof fn slot_has_readings(
  loaded: [Row; 8],
  rows: [Row; 8],
  block: Block,
  octet: [Size],
  first: Size,
  slot: Size,
) {
  require first % batch_shots == 0, first + batch_shots <= block.shots, slot < batch_shots
  require every i in 0..8 {
    every k in 0..8 {
      loaded[i][k] == octet_word(block, octet, i, first / 8 + 8 * k)
    }
  }

  require is_transposed(rows, loaded)
  claim has_readings(
    byte_of(rows[slot / 64][slot % 64 / 8], slot % 8),
    block,
    octet,
    shot_in_slot(block, first, slot),
  )

  (row, k, byte) = (slot / 64, slot % 64 / 8, slot % 8)
  prove every bit in 0..8 {
    has_bit(byte_of(rows[row][k], byte), bit)
      == octet_reads_one(block, octet, bit, shot_in_slot(block, first, slot))
  } by {
    transposed_bit_is_reading(block, octet, first, slot, bit)
    prove trades_places(rows, loaded, k, row, byte, bit)
  }
}

spec fn is_outcome(outcome: u16, block: Block, shot: Int) -> Bool {
  every bit in 0..16 {
    has_plane(outcome, bit) == (bit < block.planes.size and reads_one(block.planes[bit], shot))
  }
}

proof fn halves_make_outcome(low: u8, high: u8, block: Block, octets: [Octet], shot: Int) {
  require block.planes.size <= 16, octets.size == (block.planes.size + 7) / 8
  require every i, octet in octets {
    octet.size == min(8, block.planes.size - 8 * i)
      and every bit, plane in octet { plane == 8 * i + bit }
  }

  require if octets.size > 0 { has_readings(low, block, octets[0], shot) } else { low == 0 }
  require if octets.size > 1 { has_readings(high, block, octets[1], shot) } else { high == 0 }
  claim is_outcome(u16(low) | (u16(high) <<% 8), block, shot)
}

proof fn outcome_is_unique(found: u16, block: Block, shot: Int, outcome: Size) {
  require block.planes.size <= 16, outcome < 1 << block.planes.size, is_outcome(found, block, shot)
  claim (found == outcome) == has_outcome(block.planes, shot, outcome)
}

// Of every eighth shot from `first` on, how many of the first `count` have the outcome.
spec fn every_eighth(block: Block, outcome: Int, first: Int, count: Int) -> Int {
  if count <= 0 { return 0 }
  every_eighth(block, outcome, first, count - 1)
    + Int(has_outcome(block.planes, first + 8 * (count - 1), outcome))
}

spec fn slots_with(block: Block, outcome: Int, first: Int, slots: Int) -> Int {
  if slots <= 0 { return 0 }
  slots_with(block, outcome, first, slots - 1)
    + Int(has_outcome(block.planes, shot_in_slot(block, first, slots - 1), outcome))
}

// The same as `every_eighth`, added up over the first `offsets` starting points.
spec fn eighths(block: Block, outcome: Int, first: Int, count: Int, offsets: Int) -> Int {
  if offsets <= 0 { return 0 }
  eighths(block, outcome, first, count, offsets - 1)
    + every_eighth(block, outcome, first + offsets - 1, count)
}

proof fn eighths_in_shot_order(block: Block, outcome: Int, first: Size, count: Size) {
  claim shots_with(block.planes, outcome, first + 8 * count)
    == shots_with(block.planes, outcome, first) + eighths(block, outcome, first, count, 8)

  if count == 0 {
    prove every n in 0..9 { eighths(block, outcome, first, 0, n) == 0 }
  } else {
    eighths_in_shot_order(block, outcome, first, count - 1)
    one_more_byte(block, outcome, first, count - 1, 8)
  }
}

proof fn one_more_byte(block: Block, outcome: Int, first: Size, count: Size, n: Size) {
  claim eighths(block, outcome, first, count + 1, n) - eighths(block, outcome, first, count, n)
    == shots_with(block.planes, outcome, first + 8 * count + n)
      - shots_with(block.planes, outcome, first + 8 * count)

  if n > 0 { one_more_byte(block, outcome, first, count, n - 1) }
}

proof fn eighths_in_slot_order(block: Block, outcome: Int, first: Size, row: Size, count: Size) {
  require first + batch_shots <= block.shots, count <= 64
  decreases 65 * row + count
  claim slots_with(block, outcome, first, 64 * row + count)
    == eighths(block, outcome, first, 64, row) + every_eighth(block, outcome, first + row, count)

  if count > 0 {
    eighths_in_slot_order(block, outcome, first, row, count - 1)
  } else {
    if row > 0 { eighths_in_slot_order(block, outcome, first, row - 1, 64) }
  }
}

proof fn batch_has_each_shot_once(found: [u16], block: Block, first: Size, outcome: Size) {
  require block.planes.size <= 16, outcome < 1 << block.planes.size
  require found.size == min(batch_shots, block.shots - first)
  require every slot, each in found { is_outcome(each, block, shot_in_slot(block, first, slot)) }
  claim shots_with(block.planes, outcome, first + found.size)
    == shots_with(block.planes, outcome, first) + found.count(each => each == outcome)

  prove every slot, each in found {
    (each == outcome) == has_outcome(block.planes, shot_in_slot(block, first, slot), outcome)
  } by {
    outcome_is_unique(each, block, shot_in_slot(block, first, slot), outcome)
  }

  prove every n in 0..found.size + 1 {
    found[..n].count(each => each == outcome) == slots_with(block, outcome, first, n)
  }

  if first + batch_shots <= block.shots {
    eighths_in_shot_order(block, outcome, first, 64)
    eighths_in_slot_order(block, outcome, first, 8, 0)
  } else {
    prove every n in 0..found.size + 1 {
      shots_with(block.planes, outcome, first + n)
        == shots_with(block.planes, outcome, first) + slots_with(block, outcome, first, n)
    }
  }
}
