// Turns planes into each shot's outcome, which is a number whose bit i is the reading of plane i.
part proofs/outcomes

import ./parity { Block, Row, bit_at, row_at, row_bytes }
import ./shot_by_shot { has_outcome, has_plane, reads_one, shots_with }

// An octet is up to eight planes, so that its outcome fits in a byte.
pub const octet_planes = 8
pub type Octet = List<Size> where it.size <= octet_planes

// A batch is the shots of one row.
pub const batch_shots = 8 * row_bytes
pub type Outcomes = [u8; batch_shots]

pub fn octets_of(planes: [Size]) -> List<Octet> {
  claim result.size == (planes.size + 7) / 8
  claim every i, octet in result { octet == planes[8 * i..min(8 * i + 8, planes.size)] }

  planes.chunks(octet_planes).map(octet => Octet(copy octet))
}

// Swaps the bits of row i that are outside `low` with those of row i + gap that are inside it.
inline fn exchange(edit rows: [Row; 8], gap: Int, low: u64) {
  proved require gap is 1 | 2 | 4
  claim is_exchanged(rows, old rows, gap, low)

  for i in 0..8 {
    invariant is_exchanged_up_to(rows, old rows, gap, low, i, 0)

    if i & gap == 0 {
      proof rows_pair_up(i, gap)
      for k in 0..8 {
        invariant is_exchanged_up_to(rows, old rows, gap, low, i, k)

        (upper, lower) = (rows[i][k], rows[i | gap][k])
        rows[i][k] = (upper & low) | ((lower <<% gap) & ~low)
        rows[i | gap][k] = ((upper >> gap) & low) | (lower & ~low)
      }
    }
  }
}

// Which shot of a batch has its outcome in this slot.
spec fn shot_in_slot(block: Block, first: Int, slot: Int) -> Int {
  first + if first + batch_shots > block.shots { slot } else { 8 * (slot % 64) + slot / 64 }
}

spec fn octet_reads_one(block: Block, octet: [Size], bit: Int, shot: Int) -> Bool {
  0 <= bit < octet.size
    and octet[bit] < block.planes.size
    and reads_one(block.planes[octet[bit]], shot)
}

spec fn has_readings(outcome: u8, block: Block, octet: [Size], shot: Int) -> Bool {
  every bit in 0..8 {
    has_bit(outcome, bit) == octet_reads_one(block, octet, bit, shot)
  }
}

spec fn are_outcomes_of(found: Outcomes, block: Block, first: Int, octet: [Size]) -> Bool {
  every slot in 0..min(batch_shots, block.shots - first) {
    has_readings(found[slot], block, octet, shot_in_slot(block, first, slot))
  }
}

// Finds each octet's outcomes for the batch that starts at shot `first`. The shots may be out of
// order, but in the same way for every octet. A short batch leaves the rest of `into` as it was.
pub simd fn find(block: Block, first: Size, octets: [Octet], edit into: [Outcomes]) {
  require first % batch_shots == 0, octets.size <= into.size
  claim every i, octet in octets { are_outcomes_of(into[i], block, first, octet) }
  claim every i in octets.size..into.size { into[i] == (old into)[i] }

  for i, octet in octets {
    if first + batch_shots > block.shots {
      find_one_by_one(block, first, octet, edit into[i])
      continue
    }

    find_at_once(block, first, octet, edit into[i])
  }
}

inline fn find_at_once(block: Block, first: Size, octet: Octet, edit into: Outcomes) {
  proved require first % batch_shots == 0, first + batch_shots <= block.shots
  claim are_outcomes_of(into, block, first, octet)

  var rows = [[u64(0); 8]; 8]
  for bit in 0..8 {
    if bit < octet.size { rows[bit] = row_at(block.planes[octet[bit]], first / 8) }
  }

  spec loaded = rows
  transpose(edit rows)
  store_rows(edit into, rows)
  prove every slot in 0..batch_shots {
    has_readings(into[slot], block, octet, shot_in_slot(block, first, slot))
  } by {
    slot_has_readings(loaded, rows, block, octet, first, slot)
  }
}

// In each column of bytes, bit j of row i trades places with bit i of row j.
inline fn transpose(edit rows: [Row; 8]) {
  claim is_transposed(rows, old rows)

  exchange(edit rows, 4, 0x0f0f_0f0f_0f0f_0f0f)
  spec second = rows
  exchange(edit rows, 2, 0x3333_3333_3333_3333)
  spec third = rows
  exchange(edit rows, 1, 0x5555_5555_5555_5555)
  proof exchanges_transpose(old rows, second, third, rows)
}

inline fn store_rows(edit into: Outcomes, rows: [Row; 8]) {
  claim is_stored(into, rows, batch_shots)

  for row in 0..8 {
    for k in 0..8 {
      invariant is_stored(into, rows, 64 * row + 8 * k)

      into.store_le64(row * row_bytes + 8 * k, rows[row][k])
    }
  }
}

fn find_one_by_one(block: Block, first: Size, octet: Octet, edit into: Outcomes) {
  claim every slot in 0..block.shots - first {
    slot < batch_shots and has_readings(into[slot], block, octet, first + slot)
  }

  for shot in first..block.shots {
    var outcome: u8 = 0
    for bit, plane in octet {
      invariant every i in 0..8 {
        has_bit(outcome, i) == (i < bit and octet_reads_one(block, octet, i, shot))
      }

      outcome |= u8(bit_at(block.planes[plane], shot)) << bit
    }

    into[shot - first] = outcome
  }
}

// Adds one to the count of each shot's outcome over all the planes.
pub simd fn tally(edit counts: [Int], block: Block) {
  require block.planes.size <= 2 * octet_planes, counts.size == 1 << block.planes.size
  claim every outcome, count in counts {
    count == (old counts)[outcome] + shots_with(block.planes, outcome, block.shots)
  }

  octets = octets_of(List.filled_by(block.planes.size, plane => Size(plane)))
  var halves = [[u8(0); batch_shots]; 2], whole = [u16(0); batch_shots]
  for first in 0..block.shots by batch_shots {
    invariant every outcome, count in counts {
      count == (old counts)[outcome] + shots_with(block.planes, outcome, first)
    }

    invariant every i in octets.size..2 {
      every slot in 0..batch_shots { halves[i][slot] == 0 }
    }

    find(block, first, octets, edit halves)
    for i in 0..batch_shots { whole[i] = u16(halves[0][i]) | (u16(halves[1][i]) << 8) }
    shots = min(batch_shots, block.shots - first)
    prove every slot in 0..shots {
      is_outcome(whole[slot], block, shot_in_slot(block, first, slot))
    } by {
      halves_make_outcome(
        halves[0][slot],
        halves[1][slot],
        block,
        octets,
        shot_in_slot(block, first, slot),
      )
    }

    count_each(edit counts, whole[..shots])
    prove every outcome, count in counts {
      count == (old counts)[outcome] + shots_with(block.planes, outcome, first + shots)
    } by {
      batch_has_each_shot_once(whole[..shots], block, first, outcome)
    }
  }
}

inline fn count_each(edit counts: [Int], found: [u16]) {
  claim every outcome, count in counts {
    count == (old counts)[outcome] + found.count(each => each == outcome)
  }

  for outcome in found { counts[outcome] += 1 }
}
