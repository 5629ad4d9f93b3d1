// Shots as the tests write them, and plain versions that go through them one at a time.
import random
import ./calibration { Calibration, GroupReadout, Period, Rate, Readout, StateReadout }
import ./correction { Estimate }
import ./instant { Instant }
import ./packing { Header }
import ./parity { Block }
import ./sensors { Group }

// Reads shots such as "00 01 11".
pub fn shots_of(text: Str) -> List<List<Bool>> {
  text.words().map(word => word.bytes.map(digit => digit == '1'))
}

pub fn random_shots(seed: Int, count: Size, qubits: Size) -> List<List<Bool>> {
  var rng = random.new(seed)
  List.filled_by(count, _ => List.filled_by(qubits, _ => rng.chance(0.4)))
}

// Every set of one to `most` of the first `count` qubits.
pub fn sets_of_up_to(most: Size, count: Size) -> List<List<Size>> {
  var sets = List.filled(1, List<Size>())
  for qubit in 0..count {
    sets.append(sets.filter(set => set.size < most).map(set => set + [Size(qubit)]))
  }

  sets[1..]
}

pub fn block_of(shots: [List<Bool>]) -> Block {
  var planes = List.filled(shots[0].size, List.filled(shots.size.ceil_div(8), u8(0)))
  for n, shot in shots {
    for qubit, is_one in shot {
      if is_one { planes[qubit][n / 8] |= u8(1) << (n % 8) }
    }
  }

  Block { shots: shots.size, planes }
}

pub fn plain_odd(shots: [List<Bool>], qubits: [Size]) -> Int {
  shots.count(shot => qubits.count(qubit => shot[qubit]) % 2 == 1)
}

pub fn line_of(shot: [Bool]) -> Text { shot.map(is_one => "{Int(is_one)}").join("") }

pub fn text_of(shots: [List<Bool>], ending: Str = "\n") -> List<u8> {
  shots.map(shot => line_of(shot) + ending).join("").into_bytes()
}

pub fn packed(shots: [List<Bool>]) -> List<u8> {
  Header { qubits: shots[0].size, shots: shots.size }.bytes() + block_of(shots).planes.flatten()
}

// The tests' times are in seconds.
pub fn at_second(second: Int) -> Instant { Instant(i128(second) * 1_000_000_000) }

pub fn period(from: Int, until: Int) -> Period {
  Period { from: at_second(from), until: at_second(until) }
}

pub fn readout_of(zero_errors: Int, one_errors: Int, shots: Int) -> Readout {
  Readout { zero: Rate { count: zero_errors, shots }, one: Rate { count: one_errors, shots } }
}

// Each state has its number of shots with each outcome, or none at all.
pub fn group_readout_of(states: [List<Int>]) -> GroupReadout {
  GroupReadout {
    states: states.map(counts => {
      shots = counts.sum()
      if shots == 0 {
        none
      } else {
        some(StateReadout { shots, shares: counts.map(count => Rate { count, shots }) })
      }
    }),
  }
}

// A usable readout of a group, whose states may be misread nearly half the time, and in any way.
pub fn any_states(edit rng: random.Rng, qubits: Size) -> List<List<Int>> {
  List.filled_by(1 << qubits, state => {
    var counts = List.filled(1 << qubits, 0)
    for _ in 0..rng.below(5) { counts[rng.below(counts.size)] += rng.below(10_000) }
    counts[state] += counts.sum() + 2000 + rng.below(20_000)
    counts
  })
}

pub fn expect_alike(found: Estimate, expected: Estimate) {
  numbers = [found, expected].map(each => {
    each.correlations
      + each.slopes.flat_map(slope => [slope.zero, slope.one])
      + each.group_slopes.flatten().flatten()
      + [each.value, each.shot_variance.sqrt()]
  })

  expect numbers[0].size == numbers[1].size
  for i, number in numbers[0] {
    expect (number - numbers[1][i]).abs() < 1e-10 * (1.0 + number.abs())
  }
}

pub fn with_group(take calibration: Calibration, group: Group, states: [List<Int>]) -> Calibration {
  calibration.groups.edit_value(groups => groups[group] = group_readout_of(states))
  calibration
}

pub fn calibration_at(taken: Int, validity: Period, readouts: [Readout] = []) -> Calibration {
  var by_qubit = Map<Size, Readout>()
  for qubit, readout in readouts { by_qubit[qubit] = readout }
  Calibration { name: "at {taken}", taken: at_second(taken), validity, readouts: by_qubit }
}

// For the tests of parsing. It has two runs, with a calibration before them and another after.
pub const experiment_json = """
  \{"qubits": 2,
   "runs": [
    \{"name": "zz", "file": "zz", "started": "2027-01-08T10:00:00Z", "ended": "2027-01-08T10:10:00Z"},
    \{"name": "xx", "file": "xx", "started": "2027-01-08T10:20:00Z", "ended": "2027-01-08T10:30:00Z"}],
   "calibrations": [
    \{"name": "early", "taken": "2027-01-08T09:50:00Z",
     "valid_from": "2027-01-08T09:50:00Z", "valid_until": "2027-01-08T11:00:00Z",
     "preparations": [\{"prepared": "00", "file": "e00"}, \{"prepared": "11", "file": "e11"}]},
    \{"name": "late", "taken": "2027-01-08T12:00:00Z",
     "valid_from": "2027-01-08T12:00:00Z", "valid_until": "2027-01-08T13:00:00Z",
     "preparations": [\{"prepared": "01", "file": "l01"}, \{"prepared": "10", "file": "l10"}]}]}
  """

pub const witness_json = """
  \{"name": "witness", "constant": 1,
   "terms": [
    \{"coefficient": -1, "run": "zz", "qubits": [0, 1]},
    \{"coefficient": -1, "run": "xx", "qubits": [1, 0]}],
   "passes": "below", "bound": 0, "margin": \{"sigmas": 5}}
  """

// A file with these many shots of each outcome in binary order, such as 00, 01, 10 and 11.
pub fn packed_counts(counts: [Int]) -> List<u8> {
  var shots = List<List<Bool>>()
  for outcome, count in counts {
    shots.grow_by(count, shots_of(outcome.to_radix(2, counts.size.trailing_zeros()))[0])
  }

  packed(shots)
}
