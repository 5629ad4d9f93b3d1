// The layout of a packed shot file: a header, and then each qubit's whole plane in turn. A reader
// can so fetch just the qubits that it needs.
part proofs/packing

import ./parity { plane_bytes }
import ./shot_by_shot { line_at, lines_of, reads_one, unpacked }
import ./transposing { Layout, Transposer, tile_lines }

const magic = "QSHOTS01"
pub const header_bytes = 24

pub type Positive = Size where it >= 1
pub data Header { qubits: Positive, shots: Positive }

pub table Damage | message: Str {
  not_packed     | "this isn't a packed shot file"
  empty          | "its header gives no qubits or no shots"
  wrong_size     | "its size doesn't match its header"
  stray_bits     | "it has bits set after its last shot"
}

pub spec fn is_header_of(header: Header, start: [u8], file_bytes: Int) -> Bool {
  start.size >= 24
    and start[..8] == "QSHOTS01"
    and start.load_le64(8) == header.qubits
    and start.load_le64(16) == header.shots
    and file_bytes == 24 + header.qubits * header.shots.ceil_div(8)
}

// Reads the first bytes of a file, and checks them against the size of the whole file.
pub fn parse_header(start: [u8], file_bytes: Size) -> Header {
  claim if succeeds {
    file_bytes == header_bytes + result.qubits * result.shots.ceil_div(8)
  }

  // It accepts just the headers that README.md describes, and reads them as they're written.
  claim every header: Header {
    is_header_of(header, start, file_bytes) == (succeeds and result == header)
  }

  if start.size < header_bytes or not start.starts_with(magic) { fail Damage.not_packed }
  qubits = Size.of(start.load_le64(8)) else fail Damage.wrong_size
  shots = Size.of(start.load_le64(16)) else fail Damage.wrong_size
  if qubits == 0 or shots == 0 { fail Damage.empty }
  if header_bytes + i128(qubits) * plane_bytes(shots) != file_bytes { fail Damage.wrong_size }
  Header { qubits, shots }
}

pub fn Header.bytes(self) -> List<u8> {
  concat([magic, u64(@qubits).le_bytes(), u64(@shots).le_bytes()])
}

pub fn Header.plane_start(self, qubit: Size) -> Size { header_bytes + qubit * plane_bytes(@shots) }

pub table BadLine | message: Str {
  not_bits        | "a shot has to be a line of the digits 0 and 1"
  other_width     | "this shot doesn't have as many qubits as the first"
}

// Turns lines of text, one for each shot, into planes.
pub type Packer {
  pub readonly shots: Size,
  pub readonly planes: List<List<u8>>,
  transposer: Transposer? = none,
}
  claim every plane in @planes { is_padded(plane, @shots) }

spec fn is_padded(plane: [u8], shots: Int) -> Bool {
  plane.size == (shots + 7) / 8
    and every shot in shots..8 * plane.size { not reads_one(plane, shot) }
}

spec fn Packer.lines(self) -> [List<u8>] { unpacked(@planes, @shots) }

pub fn Packer.new() -> Packer { Packer { shots: 0, planes: [] } }

pub fn Packer.add(edit self, line: [u8]) {
  claim if succeeds { @lines() == (old self).lines() + [line] } else { @shots == old @shots }
  claim succeeds
    == (line.size > 0
      and (old @shots == 0 or line.size == old @planes.size)
      and every digit in line { digit == '0' or digit == '1' })

  if line.is_empty() or not line.all(digit => digit is '0' | '1') { fail BadLine.not_bits }
  if @shots == 0 { @planes = List.filled(line.size, List<u8>()) }
  if line.size != @planes.size { fail BadLine.other_width }

  spec before = @planes
  for qubit, digit in line { add_digit(edit @planes[qubit], @shots, digit) }

  proof lines_are_added(@planes, before, @shots, [line])
  @shots += 1
}

inline fn add_digit(edit plane: List<u8>, shot: Size, digit: u8) {
  proved require is_padded(plane, shot), digit is '0' | '1'
  claim has_digit_added(plane, old plane, shot, digit)

  if shot % 8 == 0 { plane.push(0) }
  plane[shot / 8] |= (digit - '0') << (shot % 8)
}

// Adds the tile at the start of `text`, and returns its size, if its lines are all alike.
fn Packer.add_tile(edit self, text: [u8]) -> Positive? {
  claim if result is some(size) {
    size <= text.size and @lines() + lines_of(text[size..]) == (old self).lines() + lines_of(text)
  } else {
    @lines() == (old self).lines()
  }

  layout = try transposing.layout_of(text)
  size = layout.tile_bytes()
  if @shots % 8 != 0 or layout.qubits != @planes.size or text.size < size { return none }

  if @transposer?.layout != layout { @transposer = Transposer.new(layout) }
  edit transposer = @transposer else panic("it was just made")
  if not transposer.append(text[..size], edit @planes) { return none }
  proof tile_has_lines(layout, text, tile_lines)
  proof tile_is_added(layout, @planes, old @planes, @shots, text)
  @shots += tile_lines
  size
}

// Adds whole lines, which end in LF or CR LF. The last line of all needs no ending.
pub fn Packer.add_lines(edit self, text: [u8]) {
  // The planes unpack to exactly the lines that they were given.
  claim if succeeds { @lines() == (old self).lines() + lines_of(text) }

  var rest = text, next_try = max(@shots, 1).round_up(8)
  while not rest.is_empty() {
    invariant @lines() + lines_of(rest) == (old self).lines() + lines_of(text)

    if @shots == next_try {
      next_try += tile_lines
      if @add_tile(rest) is some(size) {
        rest = rest[size..]
        continue
      }
    }

    (line, some(after)) = rest.cut('\n') else return @add(rest)
    @add(line.strip_suffix("\r") else line)
    rest = after
  }
}

// Returns none if there are no shots.
pub fn Packer.header(self) -> Header? {
  Header { qubits: try Positive.of(@planes.size), shots: try Positive.of(@shots) }
}
