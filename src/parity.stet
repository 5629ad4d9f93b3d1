// Counts the shots in which a set of qubits has odd parity, by vector exclusive-or and bit counts.
//
// A plane holds one qubit's results, a bit for each shot. Shot n is bit n % 8 of byte n / 8.
part proofs/parity, proofs/subsets, proofs/outcome_counts

import ./shot_by_shot {
  has_plane, is_odd, odd_shots, planes_of, reads_one, has_outcome, shots_with,
}

// A vector, which holds 512 shots of a plane.
pub type Row = [u64; 8]
pub const row_bytes = 64

// A set of planes can be a mask only if there are fewer planes than this. Masks index lists, and no
// Size is over 2^56.
pub const mask_bits = 56

// The rows of a tile stay in registers.
const tile_rows = 16
const tile_bytes = tile_rows * row_bytes

// Consecutive shots of some qubits. The bits after the last shot are zero, which is even parity, so
// the counts needn't mask them.
pub data Block { shots: Size, planes: List<List<u8>> }
  where every plane in planes {
    plane.size == plane_bytes(shots) and not has_stray_bits(plane, shots)
  }

pub fn has_stray_bits(plane: [u8], shots: Size) -> Bool {
  shots % 8 != 0 and plane[shots / 8] >> (shots % 8) != 0
}

pub fn plane_bytes(shots: Size) -> Size { (shots + 7) / 8 }

pub inline fn bit_at(plane: [u8], shot: Size) -> Bool { (plane[shot / 8] >> (shot % 8)) & 1 == 1 }

pub inline fn row_at(plane: [u8], at: Size) -> Row {
  require at + row_bytes <= plane.size
  claim every k in 0..8 { result[k] == plane.load_le64(at + 8 * k) }

  var row = [u64(0); 8]
  for k in 0..8 { row[k] = plane.load_le64(at + 8 * k) }
  row
}

// Flips `parity` wherever `plane` has a one, from byte `at` on.
inline fn flip<n>(edit parity: [Row; n], plane: [u8], at: Size) {
  claim at + 64 * n <= plane.size and every i in 0..n {
    every k in 0..8 {
      parity[i][k] == (old parity)[i][k] ^ plane.load_le64(at + 64 * i + 8 * k)
    }
  }

  bytes = plane[at..at + n * row_bytes]
  for i in 0..n {
    row = row_at(bytes, i * row_bytes)
    for k in 0..8 { parity[i][k] ^= row[k] }
  }
}

inline fn ones_in<n>(rows: [Row; n]) -> Int {
  claim result == rows.sum(row => ones_of_row(row))

  var ones = [0; 8], total = 0
  for i in 0..n {
    invariant ones.sum() == rows[..i].sum(row => ones_of_row(row))

    for k in 0..8 { ones[k] += rows[i][k].count_ones() }
  }

  for k in 0..8 { total += ones[k] }
  total
}

inline fn Block.count_rows<n>(self, chosen: [Size], at: Size) -> Int {
  proved require at + 64 * n <= plane_bytes(@shots)
  claim result == odd_shots(@planes, chosen, 8 * at + 512 * n) - odd_shots(@planes, chosen, 8 * at)

  var parity = [[u64(0); 8]; n]
  for index in chosen { flip(edit parity, @planes[index], at) }

  proof ones_of_rows(parity, @planes, chosen, at)
  ones_in(parity)
}

// The number of shots in which an odd number of the chosen planes have a one, from that byte on.
pub simd fn Block.count_odd(self, chosen: [Size], from_byte: Size = 0) -> Int {
  proved require from_byte <= plane_bytes(@shots)
  claim result == odd_shots(@planes, chosen, @shots) - odd_shots(@planes, chosen, 8 * from_byte)

  size = plane_bytes(@shots)
  proof padding_is_even(self, chosen, 8 * size)
  var odd = 0, at = from_byte
  while at + tile_bytes <= size {
    // All four loops keep this.
    invariant odd == odd_shots(@planes, chosen, 8 * at) - odd_shots(@planes, chosen, 8 * from_byte)

    odd += @count_rows<tile_rows>(chosen, at)
    at += tile_bytes
  }

  while at + row_bytes <= size {
    odd += @count_rows<1>(chosen, at)
    at += row_bytes
  }

  while at + 8 <= size {
    var parity: u64 = 0
    for done, index in chosen {
      invariant parity == parity_word(@planes, chosen[..done], at)

      parity ^= @planes[index].load_le64(at)
    }

    proof ones_of_word(@planes, chosen, at)
    odd += parity.count_ones()
    at += 8
  }

  for i in at..size {
    invariant odd == odd_shots(@planes, chosen, 8 * i) - odd_shots(@planes, chosen, 8 * from_byte)

    var parity: u8 = 0
    for done, index in chosen {
      invariant parity == parity_byte(@planes, chosen[..done], i)

      parity ^= @planes[index][i]
    }

    proof ones_of_byte(@planes, chosen, i)
    odd += parity.count_ones()
  }

  odd
}

pub type Quartet = [Size; 4]

// `count_odd` for each of the 16 pairs of a plane on the left and one on the right. It loads a
// quarter as much as counting those one by one.
pub simd fn Block.count_odd_pairs(self, left: Quartet, right: Quartet) -> [[Int; 4]; 4] {
  claim every i in 0..4 {
    every j in 0..4 {
      result[i][j] == odd_shots(@planes, [left[i], right[j]], @shots)
    }
  }

  size = plane_bytes(@shots).round_down(row_bytes)
  a = @planes[left[0]][..size]
  b = @planes[left[1]][..size]
  c = @planes[left[2]][..size]
  d = @planes[left[3]][..size]
  e = @planes[right[0]][..size]
  f = @planes[right[1]][..size]
  g = @planes[right[2]][..size]
  h = @planes[right[3]][..size]

  // One array for all of these would keep an overflow guard in the loop, and halve its speed.
  var with_a = [0; 32], with_b = [0; 32], with_c = [0; 32], with_d = [0; 32]
  for row in 0..size / row_bytes {
    invariant lanes_hold(with_a, @planes, left[0], right, 512 * row)
    invariant lanes_hold(with_b, @planes, left[1], right, 512 * row)
    invariant lanes_hold(with_c, @planes, left[2], right, 512 * row)
    invariant lanes_hold(with_d, @planes, left[3], right, 512 * row)

    at = row * row_bytes
    rights = [row_at(e, at), row_at(f, at), row_at(g, at), row_at(h, at)]
    proof ones_of_pairs(@planes, left[0], right, row, row_at(a, at), rights)
    proof ones_of_pairs(@planes, left[1], right, row, row_at(b, at), rights)
    proof ones_of_pairs(@planes, left[2], right, row, row_at(c, at), rights)
    proof ones_of_pairs(@planes, left[3], right, row, row_at(d, at), rights)
    add_differences(edit with_a, row_at(a, at), rights)
    add_differences(edit with_b, row_at(b, at), rights)
    add_differences(edit with_c, row_at(c, at), rights)
    add_differences(edit with_d, row_at(d, at), rights)
  }

  var odd = [add_lanes(with_a), add_lanes(with_b), add_lanes(with_c), add_lanes(with_d)]
  prove every i in 0..4 {
    every j in 0..4 {
      odd[i][j] == odd_shots(@planes, [left[i], right[j]], 8 * size)
    }
  }

  if size < plane_bytes(@shots) {
    for i in 0..4 {
      for j in 0..4 { odd[i][j] += @count_odd([left[i], right[j]], size) }
    }
  }

  prove every i in 0..4 {
    every j in 0..4 {
      odd_shots(@planes, [left[i], right[j]], 8 * plane_bytes(@shots))
        == odd_shots(@planes, [left[i], right[j]], @shots)
    }
  } by {
    padding_is_even(self, [left[i], right[j]], 8 * plane_bytes(@shots))
  }

  odd
}

// `counts` has eight lanes for each of `others`.
inline fn add_differences(edit counts: [Int; 32], row: Row, others: [Row; 4]) {
  claim every j in 0..4 {
    lane_total(counts, j) == lane_total(old counts, j) + differences(row, others[j])
  }

  for k in 0..32 {
    counts[k] += (row[k % 8] ^ others[k / 8][k % 8]).count_ones()
  }
}

inline fn add_lanes(counts: [Int; 32]) -> [Int; 4] {
  claim every j in 0..4 { result[j] == lane_total(counts, j) }

  var totals = [0; 4]
  for i in 0..4 {
    var total = 0
    for k in 0..8 { total += counts[8 * i + k] }
    totals[i] = total
  }

  totals
}

// The mean of +1 for each even shot and -1 for each odd one.
pub fn correlation(odd: Int, shots: Int) -> F64 { F64(shots - 2 * odd) / F64(shots) }

// `count_odd` for every subset of the planes, indexed by a mask of the subset. It goes through them
// in Gray code order, where each differs from the last by one plane, and so takes one pass.
pub simd fn Block.count_odd_subsets(self) -> List<Int> {
  claim @planes.size < 63 and result.size == 1 << @planes.size
  claim every mask, count in result {
    count == odd_shots(@planes, planes_of(mask, @planes.size), @shots)
  }

  size = plane_bytes(@shots)
  var odd = List.filled(1 << @planes.size, 0)
  for tile in 0..size / tile_bytes {
    invariant every mask, count in odd {
      count == odd_shots(@planes, planes_of(mask, @planes.size), 8 * tile * tile_bytes)
    }

    add_subsets(edit odd, @planes, tile * tile_bytes)
  }

  if size % tile_bytes != 0 {
    var ends = @planes.map(plane => copy plane[size.round_down(tile_bytes)..])
    for edit end in ends { end.grow_to(tile_bytes, 0) }
    add_subsets(edit odd, ends, 0)

    spec start = size.round_down(tile_bytes)

    prove every mask, count in odd {
      count == odd_shots(@planes, planes_of(mask, @planes.size), 8 * start + 8 * tile_bytes)
    } by {
      copy_has_same_count(ends, @planes, planes_of(mask, @planes.size), start, 8 * tile_bytes)
    }
  }

  prove every mask, count in odd {
    count == odd_shots(@planes, planes_of(mask, @planes.size), @shots)
  } by {
    padding_is_even(self, planes_of(mask, @planes.size), 8 * size.round_up(tile_bytes))
  }

  odd
}

// Where `count_odd_subsets` puts the count of the chosen planes.
pub fn mask_of(chosen: [Size], planes: Size) -> Size {
  require planes < mask_bits, every index in chosen { index < planes }
  claim result < 1 << planes and result == flipped_bits(chosen)

  var mask: Size = 0
  for done, index in chosen {
    invariant mask < 1 << planes and mask == flipped_bits(chosen[..done])

    mask ^= 1 << index
  }

  mask
}

inline fn add_subsets(edit odd: [Int], planes: [List<u8>], at: Size) {
  proved require planes.size < 63 and odd.size == 1 << planes.size
  proved require every plane in planes { at + tile_bytes <= plane.size }
  claim every mask, count in odd { count == (old odd)[mask] + odd_in_tile(planes, mask, at) }

  var parity = [[u64(0); 8]; tile_rows]
  proof no_planes_are_even(planes, planes.size, 8 * at)
  proof no_planes_are_even(planes, planes.size, 8 * at + 8 * tile_bytes)
  prove every mask in 0..odd.size {
    gray_step(mask) < odd.size and (gray_step(mask) == 0) == (mask == 0)
  } by {
    gray_step_undoes_code(mask, 0, planes.size)
  }

  for step in 1..odd.size {
    invariant holds_parity(parity, planes, planes_of(gray_code(step - 1), planes.size), at)
    invariant every mask, count in odd {
      count
        == (old odd)[mask] + if gray_step(mask) < step { odd_in_tile(planes, mask, at) } else { 0 }
    }

    proof gray_code_flips_one_bit(step, planes.size)
    prove every byte in at..at + tile_bytes {
      parity_word(planes, planes_of(gray_code(step), planes.size), byte)
        == parity_word(planes, planes_of(gray_code(step - 1), planes.size), byte)
          ^ word_at(planes, step.trailing_zeros(), byte)
    } by {
      one_bit_flips_one_plane(
        planes,
        gray_code(step - 1),
        gray_code(step),
        step.trailing_zeros(),
        planes.size,
        byte,
      )
    }

    flip(edit parity, planes[step.trailing_zeros()], at)
    proof ones_of_rows(parity, planes, planes_of(gray_code(step), planes.size), at)
    prove every mask in 0..odd.size { (gray_step(mask) == step) == (mask == gray_code(step)) } by {
      gray_step_undoes_code(mask, step, planes.size)
    }

    odd[step ^ (step >> 1)] += ones_in(parity)
  }
}

pub spec fn are_subset_counts(odd: [Int], planes: [List<u8>], shots: Int) -> Bool {
  planes.size < mask_bits and odd.size == 1 << planes.size and every mask, count in odd {
    count == odd_shots(planes, planes_of(mask, planes.size), shots)
  }
}

pub spec fn are_outcome_counts(counts: [Int], planes: [List<u8>], shots: Int) -> Bool {
  counts.size == 1 << planes.size
    and every outcome, count in counts { count == shots_with(planes, outcome, shots) }
}

// Turns the counts of all subsets into the number of shots with each outcome, indexed by a mask of
// the planes that read 1. This is the inverse Walsh-Hadamard transform. Its halves are exact, since
// each is a sum of +1 or -1 over the shots that have one reading of a plane.
pub fn outcome_counts(odd_subsets: [Int], shots: Size) -> List<Int> {
  require odd_subsets.size.is_power_of_two()
  claim every planes: List<List<u8>> {
    if are_subset_counts(odd_subsets, planes, shots) { are_outcome_counts(result, planes, shots) }
  }

  var counts = odd_subsets.map(odd => shots - 2 * odd)
  prove every planes: List<List<u8>> {
    if are_subset_counts(odd_subsets, planes, shots) { is_transformed(counts, planes, 0, shots) }
  } by {
    transform_starts(counts, odd_subsets, planes, shots)
  }

  bits = odd_subsets.size.trailing_zeros()

  for plane in 0..bits {
    invariant every planes: List<List<u8>> {
      if are_subset_counts(odd_subsets, planes, shots) {
        is_transformed(counts, planes, plane, shots)
      }
    }

    spec before = counts
    split_by_reading(edit counts, plane)
    prove every planes: List<List<u8>> {
      if are_subset_counts(odd_subsets, planes, shots) {
        is_transformed(counts, planes, plane + 1, shots)
      }
    } by {
      transform_goes_on(counts, before, planes, plane, shots)
    }
  }

  prove every planes: List<List<u8>> {
    if are_subset_counts(odd_subsets, planes, shots) { are_outcome_counts(counts, planes, shots) }
  } by {
    transform_ends(counts, planes, shots)
  }

  counts
}

fn split_by_reading(edit counts: [Int], plane: Size) {
  require plane < mask_bits
  claim is_split(counts, old counts, plane, counts.size)

  bit = 1 << plane
  for low in 0..counts.size {
    proof masks_pair_up(low, plane)
    if low & bit != 0 { continue }
    (without, with_bit) = (counts[low], counts[low + bit])
    counts[low] = (without + with_bit) / 2
    counts[low + bit] = (without - with_bit) / 2
  }
}

// A block with one shot for each outcome, in the order of `outcome_counts`.
pub fn every_outcome(planes: Size) -> Block {
  shots: Size = 1 << planes
  var bits = List.filled(planes, List.filled(plane_bytes(shots), u8(0)))
  for shot in 0..shots {
    for plane in 0..planes {
      bits[plane][shot / 8] |= u8((shot >> plane) & 1) << (shot % 8)
    }
  }

  Block { shots, planes: bits }
}
