import ./helpers

test "packing puts each shot's bit in its qubit's plane" (seed: u32, size: u8) {
  shots = helpers.random_shots(seed, 1 + Int(size), 3)
  var packer = Packer.new()
  for shot in shots { packer.add(helpers.line_of(shot)) }
  expect packer.planes == helpers.block_of(shots).planes
  expect packer.header() == Header { qubits: 3, shots: shots.size }
}

test "lines are packed alike however they end, and wherever the text is cut" (
  seed: u32,
  first_size: u8,
  second_size: u8,
  qubits: u8,
) {
  cut = 5 * Int(first_size)
  shots = helpers.random_shots(seed, 1 + cut + 5 * Int(second_size), 1 + qubits % 7)
  var packer = Packer.new()
  packer.add_lines(helpers.text_of(shots[..cut]))
  packer.add_lines(helpers.text_of(shots[cut..], "\r\n") + helpers.text_of(shots).trim_end())
  expect packer.planes == helpers.block_of(shots + shots).planes
  expect packer.shots == 2 * shots.size
}

test "packing stops at a bad line inside a tile" {
  var packer = Packer.new()
  expect packer.add_lines("01\n".repeat(700) + "21\n" + "01\n".repeat(700)) fails BadLine.not_bits
  expect packer.shots == 700
}

test "a line that isn't a shot is refused" {
  var packer = Packer.new()
  packer.add("01")
  expect packer.add(each("", "02", "0 1")) fails BadLine.not_bits
  expect packer.add(each("0", "011")) fails BadLine.other_width
}

test "a header is read back only from a file of the right size" {
  header = Header { qubits: 3, shots: 9 }
  expect parse_header(header.bytes(), 30) == header
  expect parse_header(header.bytes(), each(24, 29, 31)) fails Damage.wrong_size
  expect parse_header(header.bytes()[..23], 23) fails Damage.not_packed
}

fn header_of(qubits: u64, shots: u64) -> List<u8> {
  concat([magic, qubits.le_bytes(), shots.le_bytes()])
}

expect parse_header(header_of(0, 5), 24) fails Damage.empty
expect parse_header(header_of(5, 0), 24) fails Damage.empty
expect parse_header(header_of(1 << 32, 1 << 35), 24) fails Damage.wrong_size  // 2^64 bytes
expect parse_header(header_of(1, u64.max_value()), 24) fails Damage.wrong_size
expect parse_header("01\n10\n11\n00\n01\n10\n11\n00\n", 24) fails Damage.not_packed
