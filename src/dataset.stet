// Opens the shot files that an experiment names, and counts its calibrations' errors.
import io
import ./calibration { Calibration, Rate, Readout }
import ./experiment { CalibrationEntry }
import ./refusal { refusal }
import ./shot_file { ShotFile }

// `opened` has each file's name, by its device and inode.
pub type Dataset { folder: Path, qubits: Size, opened: Map<(Int, Int), Text> }

pub fn Dataset.new(folder: Path, qubits: Size) -> Dataset {
  Dataset { folder, qubits, opened: Map() }
}

// A file can be opened only once, under any name. Uncertainties are added as if no two runs or
// preparations shared their shots, and would be too small if they did.
pub fn Dataset.open(edit self, name: Str) -> ShotFile {
  path = @folder.resolve_inside(name) catch e {
    fail refusal("{name} isn't inside the experiment's folder: {e}")
  }

  file = ShotFile.new(io.open(path))
  if file.header.qubits != @qubits {
    fail refusal("{name} has {file.header.qubits} qubits, but the experiment has {@qubits}")
  }

  identity = (file.stat.device, file.stat.inode)
  if @opened.get(identity) is some(earlier) {
    fail refusal("{name}: these shots were already used, as {earlier}")
  }

  @opened[identity] = name
  file
}

// One preparation's shots, with the number of them that read 1 for each qubit of interest.
data Counted { prepared: Text, shots: Int, ones: List<Int> }

pub spec fn is_as_declared(found: Calibration, entry: CalibrationEntry) -> Bool {
  found.name == entry.name
    and found.taken == entry.taken
    and found.validity.from == entry.valid_from
    and found.validity.until == entry.valid_until
}

// Pools all the preparations that put each qubit in each state.
pub fn Dataset.calibrate(edit self, entry: CalibrationEntry, qubits: [Size]) -> Calibration {
  claim if succeeds { is_as_declared(result, entry) }

  singles = qubits.map(qubit => List.filled(1, qubit))
  var counted = List<Counted>()
  for preparation in entry.preparations {
    file = @open(preparation.file)
    counted.push(Counted {
      prepared: preparation.prepared,
      shots: file.header.shots,
      ones: file.count_odd(singles),
    })
  }

  var readouts = Map<Size, Readout>()
  for index, qubit in qubits {
    (some(zero), some(one)) = (
      pooled_rate(counted, qubit, index, '0'),
      pooled_rate(counted, qubit, index, '1'),
    ) else fail refusal("calibration {entry.name} has to prepare qubit {qubit} in both 0 and 1")

    readouts[qubit] = Readout { zero, one }
  }

  Calibration { name: entry.name, taken: entry.taken, validity: entry.validity(), readouts }
}

// `index` is the qubit's place in `ones`. Returns none if it was never prepared in this state.
fn pooled_rate(counted: [Counted], qubit: Size, index: Size, state: u8) -> Rate? {
  var errors = 0, shots = 0
  for each in counted {
    if each.prepared[qubit] != state { continue }
    errors += if state == '0' { each.ones[index] } else { each.shots - each.ones[index] }
    shots += each.shots
  }

  if shots == 0 { none } else { Rate { errors, shots } }
}
