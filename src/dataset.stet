// Opens the shot files that an experiment names, and counts its calibrations' errors.
import io
import ./calibration { Calibration, Rate, Readout }
import ./experiment { CalibrationEntry, Preparation }
import ./refusal { refusal }
import ./shot_by_shot { odd_in_file }
import ./shot_file { ShotFile }

// `opened` has each file's name, by its device and inode.
pub type Dataset { folder: Path, qubits: Size, opened: Map<(Int, Int), Text> }

pub fn Dataset.new(folder: Path, qubits: Size) -> Dataset {
  Dataset { folder, qubits, opened: Map() }
}

// A file can be opened only once, under any name. Uncertainties are added as if no two runs or
// preparations shared their shots, and would be too small if they did.
pub fn Dataset.open(edit self, name: Str) -> ShotFile {
  claim if succeeds {
    not (old @opened).has((result.stat.device, result.stat.inode))
      and @opened.has((result.stat.device, result.stat.inode))
  }

  claim every identity, _ in old @opened { @opened.has(identity) }
  claim if succeeds { result.header.qubits == @qubits }

  path = @folder.resolve_inside(name) catch e {
    fail refusal("{name} isn't inside the experiment's folder: {e}")
  }

  file = ShotFile.new(io.open(path))
  if file.header.qubits != @qubits {
    fail refusal("{name} has {file.header.qubits} qubits, but the experiment has {@qubits}")
  }

  identity = (file.stat.device, file.stat.inode)
  if @opened.get(identity) is some(earlier) {
    fail refusal("{name}: these shots were already used, as {earlier}")
  }

  @opened[identity] = name
  file
}

// One preparation's shots, with the number of them that read 1 for each qubit of interest.
data Counted { prepared: Text, shots: Int, ones: List<Int> }

spec fn Counted.is_of(self, preparation: Preparation, qubits: [Size]) -> Bool {
  @prepared == preparation.prepared
    and any Dataset.open(_, name) returned file {
      name == preparation.file and @has_counts_of(file, qubits)
    }
}

spec fn Counted.has_counts_of(self, file: ShotFile, qubits: [Size]) -> Bool {
  @shots == file.header.shots and @ones.size == qubits.size and every contents: List<u8> {
    every i, qubit in qubits {
      if file.holds(contents) {
        @ones[i] == odd_in_file(contents, file.header.shots, [qubit])
      }
    }
  }
}

fn Dataset.count(edit self, preparation: Preparation, qubits: [Size]) -> Counted {
  claim if succeeds { result.is_of(preparation, qubits) }

  file = @open(preparation.file)
  singles: List<List<Size>> = qubits.map(qubit => [qubit])
  ones = file.count_odd(singles)
  counted = Counted { prepared: preparation.prepared, shots: file.header.shots, ones }
  prove counted.has_counts_of(file, qubits)
  counted
}

// The rate has the shots of every preparation with this digit for the qubit, and their misreadings.
spec fn pools(rate: Rate, counted: [Counted], qubit: Size, index: Size, digit: u8) -> Bool {
  matching = counted.filter(each => each.prepared.bytes.get(qubit) == digit)
  ones = matching.sum(each => each.ones.get(index) else 0)
  rate.shots == matching.sum(each => each.shots)
    and rate.errors == if digit == '0' { ones } else { rate.shots - ones }
}

spec fn has_rates_from(readouts: Map<Size, Readout>, counted: [Counted], qubits: [Size]) -> Bool {
  every index, qubit in qubits {
    readouts.get(qubit) is some(readout)
      and pools(readout.zero, counted, qubit, index, '0')
      and pools(readout.one, counted, qubit, index, '1')
  }
}

pub spec fn is_as_declared(found: Calibration, entry: CalibrationEntry) -> Bool {
  found.name == entry.name
    and found.taken == entry.taken
    and found.validity.from == entry.valid_from
    and found.validity.until == entry.valid_until
}

// Pools all the preparations that put each qubit in each state.
pub fn Dataset.calibrate(edit self, entry: CalibrationEntry, qubits: [Size]) -> Calibration {
  proved require every j, qubit in qubits {
    every i in 0..j { qubits[i] != qubit }
  }

  claim if succeeds { is_as_declared(result, entry) }

  // Its rates come from the shot-by-shot counts of its own files, and of all of them.
  claim if succeeds {
    any readouts_from(_, counted, _) returned _ {
      has_rates_from(result.readouts, counted, qubits)
        and counted.size == entry.preparations.size
        and every i, each in counted { each.is_of(entry.preparations[i], qubits) }
    }
  }

  var counted = List<Counted>()
  for preparation in entry.preparations {
    invariant every i, each in counted {
      i < entry.preparations.size and each.is_of(entry.preparations[i], qubits)
    }

    counted.push(@count(preparation, qubits))
  }

  readouts = readouts_from(entry.name, counted, qubits)
  Calibration { name: entry.name, taken: entry.taken, validity: entry.validity(), readouts }
}

fn readouts_from(name: Str, counted: [Counted], qubits: [Size]) -> Map<Size, Readout> {
  proved require every j, qubit in qubits {
    every i in 0..j { qubits[i] != qubit }
  }

  claim if succeeds { has_rates_from(result, counted, qubits) }

  var readouts = Map<Size, Readout>()
  for index, qubit in qubits {
    invariant has_rates_from(readouts, counted, qubits[..index])

    (some(zero), some(one)) = (
      pooled_rate(counted, qubit, index, '0'),
      pooled_rate(counted, qubit, index, '1'),
    ) else fail refusal("calibration {name} has to prepare qubit {qubit} in both 0 and 1")

    readouts[qubit] = Readout { zero, one }
  }

  readouts
}

// `index` is the qubit's place in `ones`. Returns none if it was never prepared in this state.
fn pooled_rate(counted: [Counted], qubit: Size, index: Size, state: u8) -> Rate? {
  claim if result is some(rate) { pools(rate, counted, qubit, index, state) }

  var errors = 0, shots = 0
  for each in counted {
    if each.prepared[qubit] != state { continue }
    errors += if state == '0' { each.ones[index] } else { each.shots - each.ones[index] }
    shots += each.shots
  }

  if shots == 0 { none } else { Rate { errors, shots } }
}
