// Why the inverse Walsh-Hadamard transform turns the subsets' counts into the outcomes'.
part of parity

// What a shot adds to an entry, going by its first `bits` planes. Those that are `done` have to
// read as the mask says, and the others of the mask give the sign.
spec fn weight(planes: [List<u8>], done: Int, mask: Int, shot: Int, bits: Size) -> Int {
  require bits <= planes.size

  if bits == 0 { return 1 }
  earlier = weight(planes, done, mask, shot, bits - 1)
  (is_one, is_set) = (reads_one(planes[bits - 1], shot), has_plane(mask, bits - 1))
  if bits <= done {
    return if is_one == is_set { earlier } else { 0 }
  }

  if is_one and is_set { -earlier } else { earlier }
}

spec fn weights(planes: [List<u8>], done: Int, mask: Int, shots: Int) -> Int {
  if shots <= 0 { return 0 }
  weights(planes, done, mask, shots - 1) + weight(planes, done, mask, shots - 1, planes.size)
}

spec fn is_transformed(counts: [Int], planes: [List<u8>], done: Int, shots: Int) -> Bool {
  every mask, count in counts { count == weights(planes, done, mask, shots) }
}

spec fn without_plane(mask: Int, plane: Size) -> Int {
  if has_plane(mask, plane) { mask - (1 << plane) } else { mask }
}

spec fn split_count(counts: [Int], plane: Size, mask: Int) -> Int {
  low = without_plane(mask, plane)
  (without, with_bit) = (counts.get(low) else 0, counts.get(low + (1 << plane)) else 0)
  if has_plane(mask, plane) { (without - with_bit) / 2 } else { (without + with_bit) / 2 }
}

spec fn is_split(now: [Int], was: [Int], plane: Size, until: Int) -> Bool {
  now.size == was.size and every mask, count in now {
    count
      == if without_plane(mask, plane) < until { split_count(was, plane, mask) } else { was[mask] }
  }
}

proof fn masks_pair_up(mask: Size, plane: Size) {
  require plane < mask_bits
  claim has_plane(mask, plane) == (mask & (1 << plane) != 0) by bits
  claim has_plane(mask + (1 << plane), plane) != has_plane(mask, plane) by bits
}

spec fn are_pair(low: Int, high: Int, plane: Size) -> Bool {
  not has_plane(low, plane) and every bit in 0..mask_bits {
    has_plane(high, bit) == (bit == plane or has_plane(low, bit))
  }
}

proof fn pair_is_in_range(mask: Size, plane: Size, bits: Size) {
  require plane < bits < mask_bits, mask < 1 << bits

  spec low = without_plane(mask, plane)
  claim 0 <= low and low + (1 << plane) < 1 << bits by bits
  claim are_pair(low, low + (1 << plane), plane) by bits
}

proof fn weight_splits(
  planes: [List<u8>],
  plane: Size,
  low: Int,
  high: Int,
  shot: Int,
  bits: Size,
) {
  require bits <= planes.size < mask_bits, are_pair(low, high, plane)

  spec a = weight(planes, plane, low, shot, bits)
  spec b = weight(planes, plane, high, shot, bits)
  spec zero = weight(planes, plane + 1, low, shot, bits)
  spec one = weight(planes, plane + 1, high, shot, bits)
  claim if bits <= plane {
    a == b and zero == a and one == a
  } else {
    2 * zero == a + b and 2 * one == a - b
  }

  if bits > 0 { weight_splits(planes, plane, low, high, shot, bits - 1) }
}

proof fn weights_split(planes: [List<u8>], plane: Size, low: Int, high: Int, shots: Int) {
  require plane < planes.size < mask_bits, are_pair(low, high, plane)

  spec a = weights(planes, plane, low, shots)
  spec b = weights(planes, plane, high, shots)
  claim 2 * weights(planes, plane + 1, low, shots) == a + b
  claim 2 * weights(planes, plane + 1, high, shots) == a - b

  if shots > 0 {
    weights_split(planes, plane, low, high, shots - 1)
    weight_splits(planes, plane, low, high, shots - 1, planes.size)
  }
}

proof fn weight_at_the_ends(planes: [List<u8>], mask: Int, shot: Int, bits: Size) {
  require bits <= planes.size
  claim weight(planes, 0, mask, shot, bits)
    == 1 - 2 * Int(is_odd(planes, planes_of(mask, bits), shot))
  claim weight(planes, planes.size, mask, shot, bits)
    == Int(has_outcome(planes[..bits], shot, mask))

  if bits > 0 { weight_at_the_ends(planes, mask, shot, bits - 1) }
}

proof fn weights_at_the_ends(planes: [List<u8>], mask: Int, shots: Size) {
  claim weights(planes, 0, mask, shots)
    == shots - 2 * odd_shots(planes, planes_of(mask, planes.size), shots)
  claim weights(planes, planes.size, mask, shots) == shots_with(planes, mask, shots)

  if shots > 0 {
    weights_at_the_ends(planes, mask, shots - 1)
    weight_at_the_ends(planes, mask, shots - 1, planes.size)
  }
}

proof fn transform_starts(counts: [Int], odd: [Int], planes: [List<u8>], shots: Size) {
  require are_subset_counts(odd, planes, shots), counts.size == odd.size
  require every mask, count in counts { count == shots - 2 * odd[mask] }
  claim is_transformed(counts, planes, 0, shots)

  prove every mask, count in counts { count == weights(planes, 0, mask, shots) } by {
    weights_at_the_ends(planes, mask, shots)
  }
}

proof fn transform_goes_on(now: [Int], was: [Int], planes: [List<u8>], plane: Size, shots: Size) {
  require plane < planes.size < mask_bits, now.size == 1 << planes.size
  require is_transformed(was, planes, plane, shots), is_split(now, was, plane, now.size)
  claim is_transformed(now, planes, plane + 1, shots)

  prove every mask, count in now { count == weights(planes, plane + 1, mask, shots) } by {
    low = without_plane(mask, plane)
    pair_is_in_range(mask, plane, planes.size)
    weights_split(planes, plane, low, low + (1 << plane), shots)
  }
}

proof fn transform_ends(counts: [Int], planes: [List<u8>], shots: Size) {
  require counts.size == 1 << planes.size, is_transformed(counts, planes, planes.size, shots)
  claim are_outcome_counts(counts, planes, shots)

  prove every mask, count in counts { count == shots_with(planes, mask, shots) } by {
    weights_at_the_ends(planes, mask, shots)
  }
}
