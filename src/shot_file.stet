// Reads a packed file a block at a time, on all cores.
import cores
import io
import system
import ./counting { Counter, add_counts }
import ./packing { Damage, Header }
import ./parity { Block, has_stray_bits, plane_bytes }
import ./refusal { Refusal, refusal }

pub type ShotFile { file: io.File, pub readonly stat: system.Stat, pub readonly header: Header }

fn damaged(file: io.File, damage: Damage) -> Refusal { refusal("{file.name}: {damage.message}") }

pub fn ShotFile.new(take file: io.File) -> ShotFile {
  stat = file.stat()
  start = file.read_exact(0, packing.header_bytes) else fail damaged(file, :not_packed)
  header = packing.parse_header(start, file.size()) catch Damage(damage) {
    fail damaged(file, damage)
  }

  ShotFile { file, stat, header }
}

// Aims at blocks of 640 KB, which stay in a core's cache, but reads from 4 to 24 KB of each plane.
fn shots_per_block(qubits: Size) -> Size { 32_768 * (160 / max(qubits, 1)).clamp(1, 6) }

// However many cores there are, a long run is cut into 32 equal parts, and a shorter one into 8 or
// fewer.
fn shots_per_part(shots: Size) -> Size {
  parts = if shots > 4_000_000 { 32 } else { 8 }
  max(shots.ceil_div(parts).round_up(8192), 32_768)
}

fn ShotFile.read_plane(self, qubit: Size, first_shot: Size, shots: Size, edit plane: List<u8>) {
  require qubit < @header.qubits, first_shot % 8 == 0, first_shot + shots <= @header.shots
  require plane.size >= plane_bytes(shots)

  plane.truncate(plane_bytes(shots))
  if @file.read_at(@header.plane_start(qubit) + first_shot / 8, edit plane) < plane.size {
    fail damaged(@file, :wrong_size)
  }

  // Stray bits would be counted as shots. They usually mean that the bit order is reversed.
  if has_stray_bits(plane, shots) { fail damaged(@file, :stray_bits) }
}

// The numbers of odd shots that a counter found, and a caller's own summary of the same shots.
pub data Pass<S> { odd: List<Int>, summary: S }

// A pass over the shots `start..end`.
fn ShotFile.fold_part<S: Copy + Owned>(
  self,
  qubits: [Size],
  counter: Counter,
  start: Size,
  end: Size,
  empty: S,
  add: fn(edit S, Block),
) -> Pass<S> {
  step = shots_per_block(qubits.size)
  size = plane_bytes(min(step, end - start))
  var odd = List.filled(counter.size(), 0), summary = copy empty
  var planes = qubits.map(_ => List.filled(size, u8(0))), first = start
  while first < end {
    shots = min(step, end - first)
    for i, edit plane in planes { @read_plane(qubits[i], first, shots, edit plane) }
    block = Block { shots, planes: take planes }
    counter.add_block(edit odd, block)
    add(edit summary, block)
    planes = take block.planes
    first += shots
  }

  Pass { odd, summary }
}

// Counts parities in each block of these qubits' shots, and adds the block to a summary of its part
// of the file, which starts as `empty`. It merges those in the file's order, so that the result
// doesn't depend on the number of cores. Plane i of a block belongs to qubits[i].
pub fn ShotFile.fold<S: Copy + Owned>(
  self,
  qubits: [Size],
  counter: Counter,
  empty: S,
  add: concurrent fn(edit S, Block),
  merge: concurrent fn(edit S, S),
) -> Pass<S> {
  part_shots = shots_per_part(@header.shots)
  starts = List.filled_by(@header.shots.ceil_div(part_shots), index => index * part_shots)
  whole = cores.fold(
    starts,
    :in_order,
    Pass { odd: List.filled(counter.size(), 0), summary: empty },
    start => @fold_part(qubits, counter, start, min(start + part_shots, @header.shots), empty, add),
    (edit total, take part) => {
      add_counts(edit total.odd, part.odd)
      merge(edit total.summary, part.summary)
    },
  )

  // A file may be read several times, and every pass has to see the same shots.
  if @file.stat() != @stat { fail @file.error(:changed) }
  whole
}

// A pass that only counts.
pub fn ShotFile.count(self, qubits: [Size], counter: Counter) -> List<Int> {
  @fold(qubits, counter, (), (edit _, _) => {}, (edit _, _) => {}).odd
}

// The qubits that some sets name, so that each is read once, and the sets as indexes of those.
pub data Selection { qubits: List<Size>, sets: List<List<Size>> }

pub fn select(sets: [List<Size>]) -> Selection {
  qubits = Set.of(sets.flatten()).keys().sorted()
  Selection {
    qubits,
    sets: sets.map(set => set.map(qubit => qubits.partition_point(other => other < qubit))),
  }
}

// For each set of qubits, the number of shots in which its parity is odd.
pub fn ShotFile.count_odd(self, sets: [List<Size>]) -> List<Int> {
  selection = select(sets)
  @count(selection.qubits, :of_sets(counting.Plan.new(selection.sets)))
}
