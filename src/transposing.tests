import ./helpers

expect layout_of("011\n0") == Layout { qubits: 3, has_cr: false }
expect layout_of("01\r\n") == Layout { qubits: 2, has_cr: true }
expect layout_of("01") is none
expect layout_of("\r\n") is none

test "a tile gives the planes that its shots do one by one" {
  shots = helpers.random_shots(1, tile_lines, each(1, 2, 3, 6, 7, 12, 20, 31, 50, 63, 64, 130))
  text = helpers.text_of(shots, each("\n", "\r\n"))
  var transposer = Transposer.new(layout_of(text) else panic("the lines are shots"))
  var planes = List.filled(shots[0].size, List<u8>())
  expect transposer.append(text, edit planes)
  expect planes == helpers.block_of(shots).planes
}

test "a tile is refused for any wrong bit" (position: u16, qubits: u8, has_cr: Bool) {
  layout = Layout { qubits: 1 + Int(qubits) % 9, has_cr }
  var text = List.filled(tile_lines, layout.blank_line()).flatten()
  at = position % text.size
  byte = text[at]
  var transposer = Transposer.new(layout)
  for bit in 0..8 {
    text[at] = byte ^ (u8(1) << bit)
    var planes = List.filled(layout.qubits, List<u8>())
    expect transposer.append(text, edit planes) == (text[at] == '1')
    expect planes[0].is_empty() == (text[at] != '1')
  }
}
