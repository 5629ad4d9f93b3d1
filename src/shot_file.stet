// Reads a packed file a block at a time, on all cores.
import cores
import io
import system
import ./counting { Counter, add_counts }
import ./packing { Damage, Header, Positive }
import ./parity { Block, has_stray_bits, plane_bytes }
import ./refusal { Refusal, refusal }
import ./shot_by_shot { odd_in_file, odd_shots, picks, plane_in, planes_in }

pub type ShotFile { file: io.File, pub readonly stat: system.Stat, pub readonly header: Header }

// Every read of the file has agreed with `contents`.
pub spec fn ShotFile.holds(self, contents: [u8]) -> Bool { io.holds(@file.name, contents) }

fn damaged(file: io.File, damage: Damage) -> Refusal { refusal("{file.name}: {damage.message}") }

pub fn ShotFile.new(take file: io.File) -> ShotFile {
  claim if succeeds { result.file.name == file.name }
  claim every contents: List<u8> {
    if succeeds and io.holds(file.name, contents) {
      packing.is_header_of(result.header, contents, contents.size)
    }
  }

  stat = file.stat()
  start = file.read_exact(0, packing.header_bytes) else fail damaged(file, :not_packed)
  header = packing.parse_header(start, file.size()) catch Damage(damage) {
    fail damaged(file, damage)
  }

  ShotFile { file, stat, header }
}

// Aims at blocks of 640 KB, which stay in a core's cache, but reads from 4 to 24 KB of each plane.
fn shots_per_block(qubits: Size) -> Size { 32_768 * (160 / max(qubits, 1)).clamp(1, 6) }

// However many cores there are, a long run is cut into 32 equal parts, and a shorter one into 8 or
// fewer.
fn shots_per_part(shots: Size) -> Size {
  parts = if shots > 4_000_000 { 32 } else { 8 }
  max(shots.ceil_div(parts).round_up(8192), 32_768)
}

data Part { start: Size, end: Size } where start % 8 == 0 and start <= end

// They take up the shots `0..end`, with no gap or overlap.
spec fn are_consecutive(parts: [Part], end: Size) -> Bool {
  parts.size > 0
    and parts[0].start == 0
    and parts[parts.size - 1].end == end
    and every i in 1..parts.size { parts[i].start == parts[i - 1].end }
}

fn parts_of(shots: Positive) -> List<Part> {
  claim are_consecutive(result, shots)

  size = shots_per_part(shots)
  List.filled_by(shots.ceil_div(size), i => Part {
    start: i * size,
    end: min((i + 1) * size, shots),
  })
}

spec fn odd_in_part(planes: [List<u8>], chosen: [Size], part: Part) -> Int {
  odd_shots(planes, chosen, part.end) - odd_shots(planes, chosen, part.start)
}

proof fn parts_add_up(planes: [List<u8>], chosen: [Size], parts: [Part], end: Size) {
  require are_consecutive(parts, end)
  claim parts.sum(part => odd_in_part(planes, chosen, part)) == odd_shots(planes, chosen, end)

  if parts.size > 1 {
    parts_add_up(planes, chosen, parts[..parts.size - 1], parts[parts.size - 1].start)
  }
}

fn ShotFile.read_plane(self, qubit: Size, first_shot: Size, shots: Positive, edit plane: List<u8>) {
  require qubit < @header.qubits, first_shot % 8 == 0, first_shot + shots <= @header.shots
  require plane.size >= plane_bytes(shots)
  claim every contents: List<u8> {
    if succeeds and @holds(contents) {
      appears_at(plane_in(contents, @header.shots, qubit), plane, first_shot / 8)
    }
  }

  claim if succeeds { plane.size == plane_bytes(shots) }

  plane.truncate(plane_bytes(shots))
  if @file.read_at(@header.plane_start(qubit) + first_shot / 8, edit plane) < plane.size {
    fail damaged(@file, :wrong_size)
  }

  // Stray bits would be counted as shots. They usually mean that the bit order is reversed.
  if has_stray_bits(plane, shots) { fail damaged(@file, :stray_bits) }
}

// The block is a copy of these planes, from shot `first` on.
spec fn is_cut_from(block: Block, planes: [List<u8>], first: Size) -> Bool {
  block.planes.size == planes.size
    and every i, plane in block.planes { appears_at(planes[i], plane, first / 8) }
}

proof fn block_continues_counts(block: Block, planes: [List<u8>], counter: Counter, first: Size) {
  claim every i: Size {
    if first % 8 == 0 and is_cut_from(block, planes, first) {
      odd_shots(planes, counter.set(i), first + block.shots)
        == odd_shots(planes, counter.set(i), first)
          + odd_shots(block.planes, counter.set(i), block.shots)
    }
  } by {
    parity.copy_has_same_count(block.planes, planes, counter.set(i), first / 8, block.shots)
  }
}

// It reuses the memory of `planes`.
fn ShotFile.read_block(
  self,
  qubits: [Size],
  first: Size,
  shots: Positive,
  take planes: List<List<u8>>,
) -> Block {
  require planes.size == qubits.size
  claim if succeeds { result.shots == shots and result.planes.size == qubits.size }
  claim every contents: List<u8> {
    if succeeds and @holds(contents) {
      is_cut_from(result, planes_in(contents, @header.shots, qubits), first)
    }
  }

  for i, qubit in qubits {
    invariant every contents: List<u8> {
      if @holds(contents) {
        every k in 0..i {
          appears_at(plane_in(contents, @header.shots, qubits[k]), planes[k], first / 8)
        }
      }
    }

    @read_plane(qubit, first, shots, edit planes[i])
  }

  Block { shots, planes }
}

// The numbers of odd shots that a counter found, and a caller's own summary of the same shots.
pub data Pass<S> { odd: List<Int>, summary: S }

// A pass over the shots `start..end`.
fn ShotFile.fold_part<S: Copy + Owned>(
  self,
  qubits: [Size],
  counter: Counter,
  start: Size,
  end: Size,
  empty: S,
  add: fn(edit S, Block),
) -> Pass<S> {
  proved require start % 8 == 0, start <= end, counter.suits(qubits.size)
  claim if succeeds { result.odd.size == counter.size() }
  claim every contents: List<u8> {
    if succeeds and @holds(contents) {
      counter.has_counted(result.odd, planes_in(contents, @header.shots, qubits), start, end)
    }
  }

  step = shots_per_block(qubits.size)
  size = plane_bytes(min(step, end - start))
  var odd = List.filled(counter.size(), 0), summary = copy empty
  var planes = qubits.map(_ => List.filled(size, u8(0))), first = start
  while first < end {
    invariant first <= end and (first % 8 == 0 or first == end) and planes.size == qubits.size

    // The counts so far are those of the shots `start..first`.
    invariant every contents: List<u8> {
      if @holds(contents) {
        counter.has_counted(odd, planes_in(contents, @header.shots, qubits), start, first)
      }
    }

    shots = min(step, end - first)
    block = @read_block(qubits, first, shots, take planes)
    counter.add_block(edit odd, block)
    prove every contents: List<u8> {
      if @holds(contents) {
        counter.has_counted(odd, planes_in(contents, @header.shots, qubits), start, first + shots)
      }
    } by {
      block_continues_counts(block, planes_in(contents, @header.shots, qubits), counter, first)
    }

    add(edit summary, block)
    planes = take block.planes
    first += shots
  }

  Pass { odd, summary }
}

// Counts parities in each block of these qubits' shots, and adds the block to a summary of its part
// of the file, which starts as `empty`. It merges those in the file's order, so that the result
// doesn't depend on the number of cores. Plane i of a block belongs to qubits[i].
pub fn ShotFile.fold<S: Copy + Owned>(
  self,
  qubits: [Size],
  counter: Counter,
  empty: S,
  add: concurrent fn(edit S, Block),
  merge: concurrent fn(edit S, S),
) -> Pass<S> {
  proved require counter.suits(qubits.size)
  claim never uses files except [files.read]
  claim if succeeds { result.odd.size == counter.size() }
  claim every contents: List<u8> {
    if succeeds and @holds(contents) {
      counter.has_counted(result.odd, planes_in(contents, @header.shots, qubits), 0, @header.shots)
    }
  }

  parts = parts_of(@header.shots)
  whole = cores.fold(
    parts,
    :in_order,
    Pass { odd: List.filled(counter.size(), 0), summary: empty },
    part => @fold_part(qubits, counter, part.start, part.end, empty, add),
    (edit total, take part) => {
      add_counts(edit total.odd, part.odd)
      merge(edit total.summary, part.summary)
    },
  )

  prove every contents: List<u8> {
    if @holds(contents) {
      every i in 0..counter.size() {
        whole.odd[i] == parts.sum(
          part => odd_in_part(planes_in(contents, @header.shots, qubits), counter.set(i), part)
        )
      }
    }
  }

  prove every contents: List<u8> {
    every i in 0..counter.size() {
      if @holds(contents) {
        whole.odd[i]
          == odd_shots(planes_in(contents, @header.shots, qubits), counter.set(i), @header.shots)
      }
    }
  } by {
    parts_add_up(planes_in(contents, @header.shots, qubits), counter.set(i), parts, @header.shots)
  }

  // A file may be read several times, and every pass has to see the same shots.
  if @file.stat() != @stat { fail @file.error(:changed) }
  whole
}

// A pass that only counts.
pub fn ShotFile.count(self, qubits: [Size], counter: Counter) -> List<Int> {
  proved require counter.suits(qubits.size)
  claim if succeeds { result.size == counter.size() }
  claim every contents: List<u8> {
    if succeeds and @holds(contents) {
      counter.has_counted(result, planes_in(contents, @header.shots, qubits), 0, @header.shots)
    }
  }

  @fold(qubits, counter, (), (edit _, _) => {}, (edit _, _) => {}).odd
}

// The qubits that some sets name, so that each is read once, and the sets as indexes of those.
pub data Selection { qubits: List<Size>, sets: List<List<Size>> }

pub fn select(sets: [List<Size>]) -> Selection {
  claim every j, qubit in result.qubits {
    every i in 0..j { result.qubits[i] != qubit }
  }

  claim every qubit: Size {
    result.qubits.has(qubit) == any set in sets { set.has(qubit) }
  }

  claim result.sets.size == sets.size
    and every i, set in sets { picks(result.sets[i], result.qubits, set) }

  qubits = Set.of(sets.flatten()).keys().sorted()
  Selection {
    qubits,
    sets: sets.map(set => set.map(qubit => qubits.partition_point(other => other < qubit))),
  }
}

// For each set of qubits, the number of shots in which its parity is odd.
pub fn ShotFile.count_odd(self, sets: [List<Size>]) -> List<Int> {
  claim if succeeds { result.size == sets.size }

  // Each count is what going through the file's shots one at a time gives.
  claim never uses files except [files.read]
  claim every contents: List<u8> {
    if succeeds and @holds(contents) {
      result == sets.map(set => odd_in_file(contents, @header.shots, set))
    }
  }

  Selection { qubits, sets: on_planes } = select(sets)
  spec chosen = on_planes
  odd = @count(qubits, :of_sets(counting.Plan.new(on_planes)))
  prove every contents: List<u8> {
    every i, set in sets {
      if @holds(contents) { odd[i] == odd_in_file(contents, @header.shots, set) }
    }
  } by {
    shot_by_shot.planes_stand_for_qubits(contents, @header.shots, chosen[i], qubits, set)
  }

  odd
}

// The number of shots with each outcome, whose bit i is the reading of qubits[i].
pub fn ShotFile.count_outcomes(self, qubits: [Size]) -> List<Int> {
  claim every contents: List<u8> {
    if succeeds and @holds(contents) {
      parity.are_outcome_counts(result, planes_in(contents, @header.shots, qubits), @header.shots)
    }
  }

  parity.outcome_counts(@count(qubits, :of_subsets(qubits.size)), @header.shots)
}
