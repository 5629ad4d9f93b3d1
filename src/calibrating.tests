import system { FakeDisk }
import ./calibration { Rate, Readout }
import ./crosstalk { Gap }
import ./experiment { Preparation }
import ./helpers
import ./refusal { Refusal }

fn lab_disk() -> FakeDisk {
  var disk = FakeDisk.new()
  for (name, shots) in [
    ("00", "00 00 01 10"),
    ("01", "01 00 11"),
    ("11", "11 10 10 01 11"),
    ("01b", "01 01"),
  ] {
    disk.files["lab/{name}"] = helpers.packed(helpers.shots_of(shots))
  }

  disk
}

with Fs, Disk, FileInfo, FileControl = lab_disk()

fn preparations_of(states: [Str]) -> List<Preparation> {
  states.map(state => Preparation { prepared: state[..2], file: state })
}

fn calibrated(states: [Str], qubits: [Size], groups: [Group] = []) -> Calibration {
  time = helpers.at_second(0)
  entry = CalibrationEntry {
    name: "c",
    taken: time,
    valid_from: time,
    valid_until: time,
    preparations: preparations_of(states),
  }

  var files = Dataset.new("lab", 2), search = Search([])
  read_next(edit files, edit search, [], entry, qubits, groups)
}

fn with_gaps(states: [Str], sets: [List<Size>]) -> (Calibration, Map<List<Size>, Gap>) {
  found = calibrated(states, [0, 1])
  var files = Dataset.new("lab", 2)
  counted = preparations.count_all(edit files, preparations_of(states), [0, 1], [], sets)
  (found, gaps_from(counted, sets, found.readouts, Map()))
}

test "a rate pools every preparation of its state" {
  found = calibrated(["00", "01", "11"], [0, 1])
  expect found.readout(0)
    == Readout { zero: Rate { count: 2, shots: 7 }, one: Rate { count: 1, shots: 5 } }
  expect found.readout(1)
    == Readout { zero: Rate { count: 1, shots: 4 }, one: Rate { count: 3, shots: 8 } }
}

test "a group's shares pool every preparation of each of its states" {
  found = calibrated(["01", "00", "11", "01b"], [0, 1], groups: [[0, 1]])
  expect found.group_readout([0, 1])
    == helpers.group_readout_of([[2, 1, 1, 0], [1, 3, 0, 1], [], [0, 1, 2, 2]])
}

test "each set gets the gap of its worst preparation" {
  (found, gaps) = with_gaps(["00", "01", "11"], [[1, 0], [0]])
  expect gaps.get([1, 0]) == crosstalk.gap([1, 0], "11", 3, 5, found.readouts, Map())
  expect gaps.get([0]) == crosstalk.gap([0], "01", 1, 3, found.readouts, Map())
}

test "a gap pools the preparations of exactly one state, even for a set of fewer qubits" {
  (found, gaps) = with_gaps(["01", "00", "11", "01b"], [[0, 1], [1]])
  (set, odd) = each<(List<Size>, List<Int>)>(([0, 1], [2, 3, 3]), ([1], [1, 4, 3]))
  pooled = List.filled_by(3, i => {
    crosstalk.gap(set, ["00", "01", "11"][i], odd[i], [4, 5, 5][i], found.readouts, Map())
  })

  expect gaps.get(set) == pooled.max_by(gap => gap.sigmas)
}

test "only the qubits in use need both preparations" {
  expect calibrated(["00", "01"], [1]).readout(1).one == Rate { count: 1, shots: 3 }
  expect calibrated(["00", "01"], [0, 1]) fails Refusal {
    message: "calibration c has to prepare qubit 0 in both 0 and 1",
  }
}
