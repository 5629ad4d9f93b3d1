// Counts the shots in which a set of qubits has odd parity, by vector exclusive-or and bit counts.
//
// A plane holds one qubit's results, a bit for each shot. Shot n is bit n % 8 of byte n / 8.

// The kernel takes 16 vectors of 64 bytes at a time, since a byte can total 16 bit counts.
const tile_bytes = 1024

// Consecutive shots of some qubits. The bits after the last shot are zero, which is even parity, so
// the counts needn't mask them.
pub data Block { shots: Size, planes: List<List<u8>> }
  where every plane in planes {
    plane.size == plane_bytes(shots) and not has_stray_bits(plane, shots)
  }

pub fn has_stray_bits(plane: [u8], shots: Size) -> Bool {
  shots % 8 != 0 and plane[shots / 8] >> (shots % 8) != 0
}

pub fn plane_bytes(shots: Size) -> Size { (shots + 7) / 8 }

pub inline fn bit_at(plane: [u8], shot: Size) -> Bool { (plane[shot / 8] >> (shot % 8)) & 1 == 1 }

// Flips `parity` wherever `plane` has a one, and returns the number of ones that it then has.
simd fn flip_and_count(edit parity: [u8], plane: [u8]) -> Int {
  require parity.size == plane.size
  tested claim every i in 0..plane.size { parity[i] == (old parity)[i] ^ plane[i] }
  tested claim result == parity.sum(byte => byte.count_ones())

  var total = 0, at: Size = 0
  while at + tile_bytes <= plane.size {
    var ones = [u8(0); 64]
    for row in 0..16 {
      var flipped = [u8(0); 64]
      for lane in 0..64 {
        flipped[lane] = parity[at + row * 64 + lane] ^ plane[at + row * 64 + lane]
      }

      for lane in 0..64 { parity[at + row * 64 + lane] = flipped[lane] }
      for lane in 0..64 { ones[lane] += u8(flipped[lane].count_ones()) }
    }

    var in_tile: u32 = 0
    for lane in 0..64 { in_tile += u32(ones[lane]) }
    total += in_tile
    at += tile_bytes
  }

  for i in at..plane.size {
    parity[i] ^= plane[i]
    total += parity[i].count_ones()
  }

  total
}

// The number of shots in which an odd number of the chosen planes have a one.
pub fn Block.count_odd(self, chosen: [Size]) -> Int {
  var parity = List.filled(plane_bytes(@shots), u8(0)), odd = 0
  for index in chosen { odd = flip_and_count(edit parity, @planes[index]) }
  odd
}

// The mean of +1 for each even shot and -1 for each odd one.
pub fn correlation(odd: Int, shots: Int) -> F64 { F64(shots - 2 * odd) / F64(shots) }

// `count_odd` for every subset of the planes, indexed by a mask of the subset. It goes through them
// in Gray code order, where each differs from the last by one plane, and so takes one pass.
pub fn Block.count_odd_subsets(self) -> List<Int> {
  var odd = List.filled(1 << @planes.size, 0), parity = List.filled(plane_bytes(@shots), u8(0))
  for step in 1..odd.size {
    odd[step ^ (step >> 1)] = flip_and_count(edit parity, @planes[step.trailing_zeros()])
  }

  odd
}

// Turns the counts of all subsets into the number of shots with each outcome, indexed by a mask of
// the planes that read 1. This is the inverse Walsh-Hadamard transform. Its halves are exact, since
// each is a sum of +1 or -1 over the shots that have one reading of a plane.
pub fn outcome_counts(odd_subsets: [Int], shots: Size) -> List<Int> {
  require odd_subsets.size.is_power_of_two()

  var counts = odd_subsets.map(odd => shots - 2 * odd), bit = 1
  while bit < counts.size {
    for low in 0..counts.size {
      if low & bit != 0 { continue }
      (without, with_bit) = (counts[low], counts[low + bit])
      counts[low] = (without + with_bit) / 2
      counts[low + bit] = (without - with_bit) / 2
    }

    bit *= 2
  }

  counts
}

// A block with one shot for each outcome, in the order of `outcome_counts`.
pub fn every_outcome(planes: Size) -> Block {
  shots: Size = 1 << planes
  var bits = List.filled(planes, List.filled(plane_bytes(shots), u8(0)))
  for shot in 0..shots {
    for plane in 0..planes {
      bits[plane][shot / 8] |= u8((shot >> plane) & 1) << (shot % 8)
    }
  }

  Block { shots, planes: bits }
}
