// Reads a packed file a block at a time, on all cores.
import cores
import io
import system
import ./packing { Damage, Header }
import ./parity { Block, has_stray_bits, plane_bytes }
import ./refusal { Refusal, refusal }

pub type ShotFile { file: io.File, pub readonly stat: system.Stat, pub readonly header: Header }

fn damaged(file: io.File, damage: Damage) -> Refusal { refusal("{file.name}: {damage.message}") }

pub fn ShotFile.new(take file: io.File) -> ShotFile {
  stat = file.stat()
  start = file.read_exact(0, packing.header_bytes) else fail damaged(file, :not_packed)
  header = packing.parse_header(start, file.size()) catch Damage(damage) {
    fail damaged(file, damage)
  }

  ShotFile { file, stat, header }
}

// Aims at blocks of 256 KB, which stay in a core's cache, but reads at least 4 KB of each plane.
fn shots_per_block(qubits: Size) -> Size { 32_768 * max(64 / max(qubits, 1), 1) }

fn ShotFile.read_plane(self, qubit: Size, first_shot: Size, shots: Size) -> List<u8> {
  require qubit < @header.qubits, first_shot % 8 == 0, first_shot + shots <= @header.shots

  at = @header.plane_start(qubit) + first_shot / 8
  plane = @file.read_exact(at, plane_bytes(shots)) else fail damaged(@file, :wrong_size)

  // Stray bits would be counted as shots. They usually mean that the bit order is reversed.
  if has_stray_bits(plane, shots) { fail damaged(@file, :stray_bits) }
  plane
}

// Summarizes each block of these qubits' shots, and merges the summaries in the file's order, so
// that the result doesn't depend on the number of cores. Plane i of a block belongs to qubits[i].
pub fn ShotFile.fold<S: Copy + Owned>(
  self,
  qubits: [Size],
  take initial: S,
  summarize: concurrent fn(Block) -> S,
  merge: concurrent fn(edit S, S),
) -> S {
  step = shots_per_block(qubits.size)
  starts = List.filled_by(@header.shots.ceil_div(step), index => index * step)
  summary = cores.fold(
    starts,
    :in_order,
    initial,
    first => {
      shots = min(step, @header.shots - first)
      summarize(Block { shots, planes: qubits.map(qubit => @read_plane(qubit, first, shots)) })
    },
    (edit total, take part) => merge(edit total, part),
  )

  // A file may be read several times, and every pass has to see the same shots.
  if @file.stat() != @stat { fail @file.error(:changed) }
  summary
}

// The qubits that some sets name, so that each is read once, and the sets as indexes of those.
pub data Selection { qubits: List<Size>, sets: List<List<Size>> }

pub fn select(sets: [List<Size>]) -> Selection {
  qubits = Set.of(sets.flatten()).keys().sorted()
  Selection {
    qubits,
    sets: sets.map(set => set.map(qubit => qubits.partition_point(other => other < qubit))),
  }
}

pub fn add_counts(edit totals: [Int], counts: [Int]) {
  require totals.size == counts.size

  for i, count in counts { totals[i] += count }
}

// For each set of qubits, the number of shots in which its parity is odd.
pub fn ShotFile.count_odd(self, sets: [List<Size>]) -> List<Int> {
  selection = select(sets)
  @fold(
    selection.qubits,
    List.filled(sets.size, 0),
    block => selection.sets.map(set => block.count_odd(set)),
    (edit totals, counts) => add_counts(edit totals, counts),
  )
}
