import ./calibration { Readout }
import ./helpers { calibration_at, period, readout_of }

// Qubit 0 is steady, and qubit 1 misreads 1 in this many of a million shots.
fn taken_at(time: Int, errors: Int) -> Calibration {
  readouts = [readout_of(10_000, 30_000, 1_000_000), readout_of(10_000, errors, 1_000_000)]
  calibration_at(time, period(0, 100), readouts)
}

fn compare_alone(
  calibrations: [Calibration],
  used: Size,
  run: Period,
  sensors: Sensors,
) -> Comparison {
  var peaks = Peaks()
  compare(edit peaks, calibrations, used, run, sensors)
}

fn shift_around_run(calibrations: [Calibration], qubits: [Size] = [0, 1]) -> Shift? {
  compare_alone(calibrations, 0, period(50, 60), Sensors(qubits, [])).shift
}

test "the shift names the rate that moved, in either direction" {
  (before, after) = each((30_000, 32_000), (32_000, 30_000))
  shift =
    shift_around_run([taken_at(45, before), taken_at(each(55, 60, 70), after)]) else panic("none")
  expect shift.reading == :qubit(1) and shift.prepared == 1
  expect (shift.sigmas() - 8.16).abs() < 0.01  // 0.002 / sqrt((0.03 * 0.97 + 0.032 * 0.968) / 1e6)
}

test "a shift in the reading of 0 is named as that" {
  moved = calibration_at(70, period(0, 100), [readout_of(12_000, 30_000, 1_000_000)])
  expect shift_around_run([taken_at(45, 30_000), moved], [0]) == Shift {
    against: "at 70",
    reading: :qubit(0),
    prepared: 0,
    used: Rate { count: 10_000, shots: 1_000_000 },
    other: Rate { count: 12_000, shots: 1_000_000 },
  }
}

test "only the calibrations around the run are compared" {
  calibrations = [
    taken_at(45, 30_000),
    taken_at(10, 90_000),
    taken_at(70, 30_100),
    taken_at(80, 90_000),
  ]
  expect shift_around_run(calibrations)?.against == "at 70"
}

test "a qubit that the run doesn't use can't drift" {
  expect shift_around_run([taken_at(45, 30_000), taken_at(70, 90_000)], [0])?.sigmas() == 0.0
}

test "a calibration that may not correct the run still shows drift" {
  expired = Calibration { ..taken_at(49, 90_000), validity: period(49, 49) }
  expect shift_around_run([taken_at(45, 30_000), expired])?.against == "at 49"
}

test "a calibration at the one time of a short run hides neither side of it" {
  time = each(45, 55)
  calibrations = [taken_at(50, 30_000), taken_at(time, 90_000)]
  expect compare_alone(calibrations, 0, period(50, 50), Sensors([0, 1], [])).shift?.against
    == "at {time}"
}

// Qubit 1 was prepared in 1 just `shots` times, and misread in this percentage of them.
fn short_at(time: Int, shots: Int, percent: Int = 3) -> Calibration {
  var short = taken_at(time, 30_000)
  short.readouts[1] = Readout {
    ..short.readout(1),
    one: Rate { count: shots * percent / 100, shots },
  }

  short
}

fn full_around_run(calibrations: [Calibration], qubits: [Size] = [0, 1]) -> List<Size> {
  compare_alone(calibrations, 0, period(50, 60), Sensors(qubits, [])).full
}

test "a calibration is thin with under a tenth of the shots, of a qubit that the run tests" {
  (own, beyond) = (taken_at(45, 30_000), taken_at(80, 30_000))
  expect full_around_run([own, short_at(70, 99_999), beyond]) == [2]
  expect full_around_run([own, short_at(70, 100_000), beyond]) == [1]
  expect full_around_run([own, short_at(70, 20), beyond], [0]) == [1]
}

test "a thin calibration still shows drift, unless it's beyond the run's own" {
  own = taken_at(45, 30_000)
  time = each(47, 55, 70)
  expect shift_around_run([own, short_at(time, 100, 90)]) is some(shift) and shift.sigmas() > 5.0
  expect shift_around_run([own, short_at(40, 100, 90)]) is none
}

test "a full calibration during the run hides neither side of it" {
  expect full_around_run([20, 70, 55, 45, 80].map(time => taken_at(time, 30_000))) == [1, 2, 3]
}

type Step = Int where 0 <= it <= 12
type Percent = Int where 0 <= it <= 20

// A calibration at any time around the run, which may have too few shots of one qubit in one state.
data Drawn { step: Step, misread: Percent, lacks: Lack? }
data Lack { is_second_qubit: Bool, is_one: Bool, is_barely: Bool }

fn Drawn.time(self) -> Int { 25 + 5 * @step }

fn Drawn.calibration(self) -> Calibration {
  var readouts = [readout_of(10_000, 10_000 * @misread, 1_000_000); 2]
  if @lacks is some(lack) {
    edit readout = readouts[Int(lack.is_second_qubit)]
    edit rate = if lack.is_one { readout.one } else { readout.zero }
    rate = Rate { count: 1, shots: if lack.is_barely { 99_999 } else { 20 } }
  }

  calibration_at(@time(), period(0, 0), readouts)
}

test "thin calibrations never hide drift, wherever they are" (drawn: [Drawn], own: Drawn) {
  var full = List<Calibration>(), everything = List<Calibration>()
  for one in [Drawn { ..own, lacks: none }] + drawn {
    calibration = one.calibration()
    if everything.any(other => other.taken == calibration.taken) { continue }
    if one.lacks is none { full.push(calibration) }
    everything.push(calibration)
  }

  run = period(50, each(50, 60))
  if compare_alone(full, 0, run, Sensors([0, 1], [])).shift is some(shift) {
    expect compare_alone(everything, 0, run, Sensors([0, 1], [])).shift is some(found)
      and found.sigmas() >= shift.sigmas()
  }
}

// The first of the largest shifts against each calibration next to the run, in their order.
fn plain_shift(calibrations: [Calibration], used: Size, run: Period, sensors: Sensors) -> Shift? {
  span = span_around(run, calibrations, calibrations[used], sensors)
  calibrations
    .filter(
      other => other.taken != calibrations[used].taken and span.from <= other.taken <= span.until
    )
    .filter_map(other => largest_shift(calibrations[used], other, sensors))
    .max_by(shift => shift.sigmas())
}

data DrawnRun { step: Step, own: u8, qubits: u8 }

test "each of a day's runs gets the shift that it would by itself, even on a tie" (
  first: Drawn,
  others: [Drawn],
  runs: [DrawnRun],
) {
  var calibrations = List<Calibration>()
  for one in [first] + others {
    if not calibrations.any(other => other.taken == one.calibration().taken) {
      calibrations.push(one.calibration())
    }
  }

  var peaks = Peaks()
  choices: List<List<Size>> = [[0], [1], [0, 1]]
  for drawn in runs + runs.map(each => DrawnRun { ..each, qubits: each.qubits / 3 }) {
    (used, sensors) = (drawn.own % calibrations.size, Sensors(choices[drawn.qubits % 3], []))
    run = period(26 + 5 * drawn.step, 30 + 5 * drawn.step)
    expect compare(edit peaks, calibrations, used, run, sensors).shift
      == plain_shift(calibrations, used, run, sensors)
  }
}

expect shift_around_run([taken_at(45, 30_000)]) is none

// Qubits 0 and 1 are also a group that's never misread, except that its 10 has these outcomes.
fn pair_at(time: Int, outcomes: [Int]) -> Calibration {
  states: List<List<Int>> = [[1000, 0, 0, 0], [0, 1000, 0, 0], outcomes, [0, 0, 0, 1000]]
  helpers.with_group(taken_at(time, 1000 * time), [0, 1], states)
}

fn pair_around_run(others: [Calibration]) -> Comparison {
  compare_alone([pair_at(45, [100, 0, 900, 0])] + others, 0, period(50, 60), Sensors([1], [[0, 1]]))
}

test "a group drifts by its shares, and not by its qubits' own rates" {
  expect pair_around_run([pair_at(70, [100, 0, 900, 0])]).shift?.sigmas() == 0.0

  (outcomes, moved) = each(([50, 0, 900, 50], 3), ([200, 20, 760, 20], 2))
  shift = pair_around_run([pair_at(70, outcomes)]).shift else panic("it was compared")
  expect shift.reading == :group([0, 1], moved) and shift.prepared == 2
}

test "a calibration is thin with under a tenth of one of a group's states, or none" {
  beyond = pair_at(80, [100, 0, 900, 0])
  expect pair_around_run([pair_at(70, [10, 0, 90, 0]), beyond]).full == [1]
  expect pair_around_run([pair_at(70, [10, 0, 89, 0]), beyond]).full == [2]
  expect pair_around_run([pair_at(70, []), beyond]).full == [2]
}
