// What going through the shots one at a time gives. The claims about counts are in these terms,
// which share nothing with the code that counts.

// Shot n is bit n % 8 of byte n / 8. What's past the end of a plane reads 0.
pub spec fn reads_one(plane: [u8], shot: Int) -> Bool {
  0 <= shot < 8 * plane.size and (plane[shot / 8] >> (shot % 8)) & 1 == 1
}

pub spec fn is_odd(planes: [List<u8>], chosen: [Size], shot: Int) -> Bool {
  chosen.count(index => index < planes.size and reads_one(planes[index], shot)) % 2 == 1
}

// How many of the first `shots` shots have a one in an odd number of the chosen planes.
pub spec fn odd_shots(planes: [List<u8>], chosen: [Size], shots: Int) -> Int {
  if shots <= 0 { return 0 }
  odd_shots(planes, chosen, shots - 1) + Int(is_odd(planes, chosen, shots - 1))
}

pub spec fn has_plane(mask: Int, plane: Size) -> Bool { plane < 63 and (mask >> plane) & 1 == 1 }

// The planes, of the first `planes`, whose bits are set in a mask.
pub spec fn planes_of(mask: Int, planes: Size) -> [Size] {
  if planes == 0 { return [] }
  last = Size(planes - 1)
  if has_plane(mask, last) { planes_of(mask, last) + [last] } else { planes_of(mask, last) }
}

pub spec fn has_outcome(planes: [List<u8>], shot: Int, outcome: Int) -> Bool {
  every bit, plane in planes { reads_one(plane, shot) == has_plane(outcome, bit) }
}

// How many of the first `shots` shots read 1 in just the planes whose bits are set in `outcome`.
pub spec fn shots_with(planes: [List<u8>], outcome: Int, shots: Int) -> Int {
  if shots <= 0 { return 0 }
  shots_with(planes, outcome, shots - 1) + Int(has_outcome(planes, shots - 1, outcome))
}

// A packed file's bytes from a qubit's first on, as README.md lays them out.
pub spec fn plane_in(contents: [u8], shots: Size, qubit: Size) -> List<u8> {
  contents[min(24 + qubit * ((shots + 7) / 8), contents.size)..]
}

pub spec fn planes_in(contents: [u8], shots: Size, qubits: [Size]) -> List<List<u8>> {
  qubits.map(qubit => plane_in(contents, shots, qubit))
}

// How many of a packed file's shots have a one for an odd number of these qubits.
pub spec fn odd_in_file(contents: [u8], shots: Size, qubits: [Size]) -> Int {
  range_list(0, shots).count(
    shot => qubits.count(qubit => reads_one(plane_in(contents, shots, qubit), shot)) % 2 == 1
  )
}

// `chosen` has the place in `qubits` of each qubit of `set`.
pub spec fn picks(chosen: [Size], qubits: [Size], set: [Size]) -> Bool {
  chosen.size == set.size
    and every k, index in chosen { index < qubits.size and qubits[index] == set[k] }
}

pub proof fn planes_stand_for_qubits(
  contents: [u8],
  shots: Size,
  chosen: [Size],
  qubits: [Size],
  set: [Size],
) {
  require picks(chosen, qubits, set)
  claim odd_shots(planes_in(contents, shots, qubits), chosen, shots)
    == odd_in_file(contents, shots, set)

  planes = planes_in(contents, shots, qubits)
  prove every shot in 0..shots {
    is_odd(planes, chosen, shot)
      == (set.count(qubit => reads_one(plane_in(contents, shots, qubit), shot)) % 2 == 1)
  }

  prove every n in 0..shots + 1 {
    odd_shots(planes, chosen, n) == range_list(0, n)
      .count(shot => set.count(qubit => reads_one(plane_in(contents, shots, qubit), shot)) % 2 == 1)
  }
}

// A text's lines, without their LF or CR LF. The last needs no ending.
pub spec fn lines_of(text: [u8]) -> [List<u8>] {
  decreases text.size

  if text.size == 0 { return [] }
  end = text.find_where(byte => byte == '\n') else return [text]
  line = if end > 0 and text[end - 1] == '\r' { text[..end - 1] } else { text[..end] }
  [line] + lines_of(text[end + 1..])
}

// A shot as a line of digits.
pub spec fn line_at(planes: [List<u8>], shot: Int) -> List<u8> {
  planes.map(plane => if reads_one(plane, shot) { u8('1') } else { u8('0') })
}

pub spec fn unpacked(planes: [List<u8>], shots: Int) -> [List<u8>] {
  range_list(0, shots).map(shot => line_at(planes, shot))
}
