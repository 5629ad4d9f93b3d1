// Packs a file of shots as text, or standard input, into a packed file.
import cores
import io
import streams
import system
import ./draft
import ./packing { Header, Packer, Positive }
import ./parity { plane_bytes }
import ./refusal { refusal }
import ./transposing { Layout, Transposer, tile_lines }

const byte_order_mark: [u8] = [0xef, 0xbb, 0xbf]

// A mark with nothing after it counts as a bad line.
fn without_mark(start: [u8]) -> [u8] {
  if start.strip_prefix(byte_order_mark) is some(rest) and not rest.is_empty() {
    rest
  } else {
    start
  }
}

// Reads standard input if there's no path.
pub fn pack(text: Path?, out: Path) {
  opened = if text is some(path) { some(io.open(path)) } else { io.open_stdin() }
  file = opened else return save(pack_in_order(io.stdin()), out)
  if file.stat().kind is not :file { return save(pack_in_order(file.reader()), out) }
  if grid_of(file) is some(grid) {
    parts = min(cores.count(), grid.stat.size.ceil_div(least_part_bytes))
    if pack_grid(file, grid, out, parts) { return }
  }

  save(file.fail_if_changed(() => pack_in_order(file.reader())), out)
}

// A text whose lines are all laid out alike, from `start` on, so that each shot's place is known.
data Grid { start: Size, layout: Layout, shots: Positive, stat: system.Stat }

fn Grid.header(self) -> Header { Header { qubits: @layout.qubits, shots: @shots } }

// This holds the widest line that has a layout.
const peek_bytes = 4096

// What the first line and the size suggest. The other lines are checked as they're packed.
fn grid_of(file: io.File) -> Grid? {
  stat = file.stat()
  first = try file.read_exact(0, min(stat.size, peek_bytes))
  lines = without_mark(first)
  layout = try transposing.layout_of(lines)

  start = first.size - lines.size
  size = stat.size - start
  unfinished = size % layout.line_bytes()
  if size < layout.tile_bytes() or (unfinished != 0 and unfinished != layout.qubits) { return none }
  Grid { start, layout, shots: size.ceil_div(layout.line_bytes()), stat }
}

// Less text than this isn't worth starting a core for.
const least_part_bytes = 1 << 20

// The text that's read at once stays in the cache until it's packed.
const read_bytes = 96 * 1024

// The system writes aligned pieces quickest. Each core holds about one for each qubit.
const piece_bytes = 32 * 1024

// Each core packs a part of the shots, and writes them straight to their places. Returns false, and
// saves nothing, if the text has to be packed in order after all.
fn pack_grid(text: io.File, grid: Grid, out: Path, parts: Positive) -> Bool {
  header = grid.header()
  step = grid.shots.ceil_div(min(parts, draft.most_parts)).round_up(tile_lines)
  draft.try_save(out, header.plane_start(header.qubits), packed => {
    packed.write_at(0, header.bytes())
    is_packed = draft.write_parts(packed, grid.shots.ceil_div(step), part => {
      pack_part(text, grid, part * step, min((part + 1) * step, grid.shots), packed)
    })

    if text.stat() != grid.stat { fail text.error(:changed) }
    is_packed
  })
}

// Packs the shots `from..until`. Returns false if their lines aren't as the grid says.
fn pack_part(text: io.File, grid: Grid, from: Size, until: Size, packed: io.File) -> Bool {
  layout = grid.layout
  step = min(read_bytes / layout.line_bytes(), until - from).round_up(tile_lines)
  var buffer = List.filled(step * layout.line_bytes(), u8(0)), transposer = Transposer.new(layout)
  var unwritten = List.filled(layout.qubits, List<u8>())
  for edit bits in unwritten {
    bits.reserve(min(piece_bytes, (until - from) / 8) + step / 8)
  }

  for first in from..until by step {
    end = min(first + step, until)
    padded_end = end.round_up(tile_lines)
    edit lines = buffer[..(padded_end - first) * layout.line_bytes()]
    read_lines(text, grid, first, edit lines)
    for tile in lines.chunks(layout.tile_bytes()) {
      if not transposer.append(tile, edit unwritten) { return false }
    }

    for qubit, edit bits in unwritten {
      start = grid.header().plane_start(qubit)
      at = start + padded_end / 8 - bits.size
      reached = start + plane_bytes(end)
      size = (if end == until { reached } else { reached.round_down(piece_bytes) }) - at
      if size > 0 {
        packed.write_at(at, bits[..size])
        bits.remove_range(0, size)
      }
    }
  }

  true
}

// Fills `into` with the lines from shot `first` on, and with blank lines past the end of the text.
fn read_lines(text: io.File, grid: Grid, first: Size, edit into: [u8]) {
  at = grid.start + first * grid.layout.line_bytes()
  size = min(into.size, grid.stat.size - at)
  if text.read_at(at, edit into[..size]) < size { fail text.error(:busy) }
  if size < into.size {
    blank = grid.layout.blank_line()
    for i in size..into.size { into[i] = blank[i % blank.size] }
  }
}

// Takes any text, and says which line is wrong, but keeps all the planes in memory.
fn pack_in_order(take input: io.Reader) -> Packer {
  var packer = Packer.new()
  var batches = streams.LineReader.new_batching(system.no_limit)
  while batches.next(() => input.next()) catch streams.LineTooLong(_) {
    panic("there's no limit")
  } {
    lines = batches.line_with_ending()
    packer.add_lines(if packer.shots == 0 { without_mark(lines) } else { lines }) catch bad {
      fail refusal("line {packer.shots + 1}: {bad.message}")
    }
  }

  packer
}

fn save(packer: Packer, out: Path) {
  header = packer.header() else fail refusal("there are no shots to pack")
  io.save_with(out, add => {
    add(header.bytes())
    for plane in packer.planes { add(plane) }
  })
}
