// Turns planes into each shot's outcome, which is a number whose bit i is the reading of plane i.
import ./parity { Block, Row, bit_at, row_at, row_bytes }

// The outcome of a group of planes fits in a byte.
pub const group_planes = 8
pub type Group = List<Size> where it.size <= group_planes

// A batch is the shots of one row.
pub const batch_shots = 8 * row_bytes
pub type Outcomes = [u8; batch_shots]

pub fn groups_of(planes: [Size]) -> List<Group> {
  planes.chunks(group_planes).map(group => Group(copy group))
}

// Swaps the bits of row i that are outside `low` with those of row i + gap that are inside it.
inline fn exchange(edit rows: [Row; 8], gap: Int, low: u64) {
  for i in 0..8 {
    if i & gap == 0 {
      for k in 0..8 {
        (upper, lower) = (rows[i][k], rows[i | gap][k])
        rows[i][k] = (upper & low) | ((lower <<% gap) & ~low)
        rows[i | gap][k] = ((upper >> gap) & low) | (lower & ~low)
      }
    }
  }
}

// Finds each group's outcomes for the batch that starts at shot `first`. The shots may be out of
// order, but in the same way for every group. A short batch leaves the rest of `into` as it was.
pub simd fn find(block: Block, first: Size, groups: [Group], edit into: [Outcomes]) {
  require first % batch_shots == 0, groups.size <= into.size

  for i, group in groups {
    if first + batch_shots > block.shots {
      find_one_by_one(block, first, group, edit into[i])
      continue
    }

    var rows = [[u64(0); 8]; 8]
    for bit in 0..8 {
      if bit < group.size { rows[bit] = row_at(block.planes[group[bit]], first / 8) }
    }

    exchange(edit rows, 4, 0x0f0f_0f0f_0f0f_0f0f)
    exchange(edit rows, 2, 0x3333_3333_3333_3333)
    exchange(edit rows, 1, 0x5555_5555_5555_5555)
    for row in 0..8 {
      for k in 0..8 { into[i].store_le64(row * row_bytes + 8 * k, rows[row][k]) }
    }
  }
}

fn find_one_by_one(block: Block, first: Size, group: Group, edit into: Outcomes) {
  for shot in first..block.shots {
    var outcome: u8 = 0
    for bit, plane in group { outcome |= u8(bit_at(block.planes[plane], shot)) << bit }
    into[shot - first] = outcome
  }
}

// Adds one to the count of each shot's outcome over all the planes.
pub simd fn tally(edit counts: [Int], block: Block) {
  require block.planes.size <= 2 * group_planes, counts.size == 1 << block.planes.size

  groups = groups_of(List.filled_by(block.planes.size, plane => Size(plane)))
  var halves = [[u8(0); batch_shots]; 2], whole = [u16(0); batch_shots]
  for first in 0..block.shots by batch_shots {
    find(block, first, groups, edit halves)
    for i in 0..batch_shots { whole[i] = u16(halves[0][i]) | (u16(halves[1][i]) << 8) }
    for outcome in whole[..min(batch_shots, block.shots - first)] { counts[outcome] += 1 }
  }
}
