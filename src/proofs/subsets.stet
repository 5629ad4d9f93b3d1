// Why a walk in Gray code order counts each subset of the planes, and just once.
part of parity

spec fn gray_code(step: Int) -> Int { step ^ (step >> 1) }

// The step at which the walk gets to a mask.
spec fn gray_step(mask: Int) -> Int {
  a = mask ^ (mask >> 1)
  b = a ^ (a >> 2)
  c = b ^ (b >> 4)
  d = c ^ (c >> 8)
  e = d ^ (d >> 16)
  e ^ (e >> 32)
}

spec fn odd_in_tile(planes: [List<u8>], mask: Size, at: Int) -> Int {
  chosen = planes_of(mask, planes.size)
  odd_shots(planes, chosen, 8 * at + 8 * tile_bytes) - odd_shots(planes, chosen, 8 * at)
}

proof fn gray_step_undoes_code(mask: Size, step: Size, planes: Size) {
  require planes < 63, mask < 1 << planes
  claim (gray_step(mask) == step) == (mask == gray_code(step)) by bits
  claim gray_step(mask) < 1 << planes by bits
}

proof fn gray_code_flips_one_bit(step: Size, planes: Size) {
  require planes < 63, 1 <= step < 1 << planes
  claim step.trailing_zeros() < planes by bits
  claim gray_code(step) == gray_code(step - 1) ^ (1 << step.trailing_zeros()) by bits
}

proof fn last_plane_of_mask(planes: [List<u8>], mask: Int, last: Size, at: Int) {
  require last < 63
  claim parity_word(planes, planes_of(mask, last + 1), at)
    == parity_word(planes, planes_of(mask, last), at)
      ^ if has_plane(mask, last) { word_at(planes, last, at) } else { 0 }
}

proof fn one_bit_flips_one_plane(
  planes: [List<u8>],
  from: Size,
  to: Size,
  bit: Size,
  bits: Size,
  at: Int,
) {
  require bit < 63, bits < 63, to == from ^ (1 << bit)
  claim parity_word(planes, planes_of(to, bits), at)
    == parity_word(planes, planes_of(from, bits), at)
      ^ if bit < bits { word_at(planes, bit, at) } else { 0 }

  if bits > 0 {
    one_bit_flips_one_plane(planes, from, to, bit, bits - 1, at)
    last_plane_of_mask(planes, from, bits - 1, at)
    last_plane_of_mask(planes, to, bits - 1, at)
    prove (has_plane(to, bits - 1) != has_plane(from, bits - 1)) == (bit == bits - 1) by bits
  }
}

proof fn no_planes_are_even(planes: [List<u8>], bits: Size, shots: Int) {
  claim odd_shots(planes, planes_of(0, bits), shots) == 0

  if shots > 0 { no_planes_are_even(planes, bits, shots - 1) }
}

pub proof fn copy_has_same_count(
  copied: [List<u8>],
  planes: [List<u8>],
  chosen: [Size],
  start: Int,
  shots: Int,
) {
  require 0 <= start, 0 <= shots, copied.size == planes.size
  require every i in 0..planes.size {
    every at in 0..(shots + 7) / 8 { byte_at(copied, i, at) == byte_at(planes, i, start + at) }
  }

  claim odd_shots(planes, chosen, 8 * start + shots)
    == odd_shots(planes, chosen, 8 * start) + odd_shots(copied, chosen, shots)

  if shots > 0 {
    copy_has_same_count(copied, planes, chosen, start, shots - 1)
    prove every i in 0..planes.size {
      reads_one(copied[i], shots - 1) == reads_one(planes[i], 8 * start + shots - 1)
    }
  }
}

pub spec fn flipped_bits(chosen: [Size]) -> Size {
  claim result < 1 << mask_bits

  last = chosen.last() else return 0
  flipped_bits(chosen[..chosen.size - 1]) ^ (1 << min(last, 55))
}

proof fn one_bit_flips_one_reading(
  planes: [List<u8>],
  from: Size,
  to: Size,
  bit: Size,
  bits: Size,
  shot: Int,
) {
  require bit < planes.size < mask_bits, bits <= planes.size, to == from ^ (1 << bit)
  claim (is_odd(planes, planes_of(to, bits), shot) != is_odd(planes, planes_of(from, bits), shot))
    == (bit < bits and reads_one(planes[bit], shot))

  if bits > 0 {
    one_bit_flips_one_reading(planes, from, to, bit, bits - 1, shot)
    prove (has_plane(to, bits - 1) != has_plane(from, bits - 1)) == (bit == bits - 1) by bits
  }
}

proof fn mask_has_same_parity(planes: [List<u8>], chosen: [Size], shot: Int) {
  require planes.size < mask_bits, every index in chosen { index < planes.size }
  claim is_odd(planes, planes_of(flipped_bits(chosen), planes.size), shot)
    == is_odd(planes, chosen, shot)

  if chosen.last() is some(last) {
    rest = chosen[..chosen.size - 1]
    mask_has_same_parity(planes, rest, shot)
    one_bit_flips_one_reading(
      planes,
      flipped_bits(rest),
      flipped_bits(chosen),
      last,
      planes.size,
      shot,
    )
  }
}

pub proof fn mask_has_same_count(planes: [List<u8>], chosen: [Size], shots: Int) {
  require planes.size < mask_bits, every index in chosen { index < planes.size }
  claim odd_shots(planes, planes_of(flipped_bits(chosen), planes.size), shots)
    == odd_shots(planes, chosen, shots)

  if shots > 0 {
    mask_has_same_count(planes, chosen, shots - 1)
    mask_has_same_parity(planes, chosen, shots - 1)
  }
}
