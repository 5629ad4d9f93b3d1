// Why adding a line, or a tile of them, adds just those lines to what the planes unpack to.
part of packing

spec fn keeps_shots(plane: [u8], before: [u8], shots: Int) -> Bool {
  every shot in 0..shots { reads_one(plane, shot) == reads_one(before, shot) }
}

spec fn has_digit_added(plane: [u8], before: [u8], shot: Int, digit: u8) -> Bool {
  is_padded(plane, shot + 1)
    and keeps_shots(plane, before, shot)
    and reads_one(plane, shot) == (digit == '1')
}

proof fn lines_are_added(planes: [List<u8>], before: [List<u8>], shots: Size, lines: [List<u8>]) {
  require planes.size == before.size,
    every i, plane in planes { keeps_shots(plane, before[i], shots) }
  require every i, line in lines { line_at(planes, shots + i) == line }
  claim unpacked(planes, shots + lines.size) == unpacked(before, shots) + lines
}

// The digits of a text's first lines, if those are all laid out alike.
spec fn lines_by_layout(layout: Layout, text: [u8], count: Int) -> [List<u8>] {
  range_list(0, count).map(line => line_by_layout(layout, text, line))
}

spec fn line_by_layout(layout: Layout, text: [u8], line: Int) -> List<u8> {
  start = line * layout.stride()
  if 0 <= start and start + layout.qubits <= text.size {
    text[start..start + layout.qubits]
  } else {
    []
  }
}

spec fn starts_with_tile(layout: Layout, text: [u8]) -> Bool {
  tile_lines * layout.stride() <= text.size and layout.fits(text[..tile_lines * layout.stride()])
}

proof fn byte_fits(layout: Layout, text: [u8], line: Size, column: Size) {
  require starts_with_tile(layout, text), line < tile_lines, column < layout.stride()
  claim line * layout.stride() + column < tile_lines * layout.stride()
  claim transposing.may_replace(text[line * layout.stride() + column], layout.blank_byte(column))
}

proof fn tile_has_lines(layout: Layout, text: [u8], count: Size) {
  require starts_with_tile(layout, text), count <= tile_lines
  claim lines_of(text)
    == lines_by_layout(layout, text, count) + lines_of(text[count * layout.stride()..])

  if count > 0 {
    tile_has_lines(layout, text, count - 1)
    byte_fits(layout, text, count - 1, layout.stride() - 1)
    rest = text[(count - 1) * layout.stride()..]
    prove every column in 0..layout.stride() {
      transposing.may_replace(rest[column], layout.blank_byte(column))
    } by {
      byte_fits(layout, text, count - 1, column)
    }
  }
}

proof fn tile_is_added(
  layout: Layout,
  planes: [List<u8>],
  before: [List<u8>],
  shots: Size,
  text: [u8],
) {
  require starts_with_tile(layout, text), planes.size == before.size, planes.size == layout.qubits
  require every qubit, plane in planes {
    8 * before[qubit].size == shots
      and layout.has_added(plane, before[qubit], text[..tile_lines * layout.stride()], qubit)
  }

  claim unpacked(planes, shots + tile_lines)
    == unpacked(before, shots) + lines_by_layout(layout, text, tile_lines)

  prove every line in 0..tile_lines {
    line_at(planes, shots + line) == line_by_layout(layout, text, line)
  }
}
