// The rules of README.md and NOTES.md about calibrations, for claims to use. They call none of the
// code that they judge, and repeat its constants, so that one slip can't change both.
import ./calibration { Calibration, Flaw, GroupReadout, Period, Rate, Readout, StateReadout }
import ./crosstalk { Finding }
import ./experiment { CalibrationEntry, Run }
import ./formula { Term }
import ./instant { Instant }
import ./sensors { Group, Sensors }

pub spec fn share(rate: Rate) -> F64 { F64(rate.count) / F64(rate.shots) }

// The binomial variance, with 25 more shots split between the two extremes.
pub spec fn rate_variance(rate: Rate) -> F64 {
  gap = share(rate) - 0.5
  squares = F64(rate.count) * (1.0 - share(rate)) + 25.0 * (0.25 + gap * gap)
  squares / (F64(rate.shots) + 25.0) / F64(rate.shots)
}

pub spec fn tells_0_from_1(readout: Readout) -> Bool {
  sigma = (rate_variance(readout.zero) + rate_variance(readout.one)).sqrt()
  1.0 - share(readout.zero) - share(readout.one) > 5.0 * sigma
}

pub spec fn is_usable_for(calibration: Calibration, qubit: Size) -> Bool {
  calibration.readouts.get(qubit) is some(readout) and tells_0_from_1(readout)
}

// The number with these digits, of which the first is the highest.
pub spec fn binary(digits: [Bool]) -> Int {
  claim result >= 0

  is_one = digits.last() else return 0
  2 * binary(digits[..digits.size - 1]) + Int(is_one)
}

pub spec fn state_in(group: [Size], prepared: Str) -> Int {
  binary(group.map(qubit => prepared.bytes.get(qubit) == '1'))
}

// The state was prepared, and its share that's read rightly is over 5 sigma above one half.
pub spec fn reads_clearly(states: [StateReadout?], state: Int) -> Bool {
  states.get(state) is some(some(of_state))
    and of_state.shares.get(state) is some(right)
    and share(right) - 0.5 > 5.0 * rate_variance(right).sqrt()
}

pub spec fn is_usable_for_group(calibration: Calibration, group: Group) -> Bool {
  calibration.groups.get(group) is some(readout)
    and every state in 0..readout.states.size { reads_clearly(readout.states, state) }
}

pub spec fn is_usable_for_all(calibration: Calibration, sensors: Sensors) -> Bool {
  (every qubit in sensors.singles { is_usable_for(calibration, qubit) })
    and every group in sensors.groups { is_usable_for_group(calibration, group) }
}

// It's a real flaw in one of these sensors, and in a group it's the lowest state that has one.
pub spec fn is_flaw(flaw: Flaw, calibration: Calibration, sensors: Sensors) -> Bool {
  match flaw {
    :qubit(qubit) => sensors.singles.has(qubit) and not is_usable_for(calibration, qubit)
    :group(group, state) => sensors.groups.has(group)
      and calibration.groups.get(group) is some(readout)
      and state < readout.states.size
      and not reads_clearly(readout.states, state)
      and every lower in 0..state { reads_clearly(readout.states, lower) }
  }
}

// The sum, over a state's shots, of the value for each one's outcome.
pub spec fn sum_over_shots(of_state: StateReadout, values: [F64]) -> F64 {
  value = values.last() else return 0.0
  shots = of_state.shares.get(values.size - 1)?.count else 0
  sum_over_shots(of_state, values[..values.size - 1]) + F64(shots) * value
}

// The variance of the mean of its shots' slopes, with 25 more split between the two extremes.
pub spec fn state_variance(of_state: StateReadout, slopes: [F64]) -> F64 {
  (lowest, highest) = (slopes.min() else 0.0, slopes.max() else 0.0)
  mean = sum_over_shots(of_state, slopes) / F64(of_state.shots)
  squares = sum_over_shots(of_state, slopes.map(slope => (slope - mean) * (slope - mean)))
  (half, gap) = ((highest - lowest) / 2.0, mean - (highest + lowest) / 2.0)
  (squares + 25.0 * (half * half + gap * gap)) / (F64(of_state.shots) + 25.0) / F64(of_state.shots)
}

// What a reading of +1 or -1 counts as, once a qubit's errors are undone.
pub spec fn corrected_reading(reading: F64, readout: Readout) -> F64 {
  (zero, one) = (share(readout.zero), share(readout.one))
  (reading - (one - zero)) / (1.0 - zero - one)
}

pub spec fn is_valid_for(calibration: Calibration, run: Run) -> Bool {
  calibration.validity.from <= run.started and run.ended <= calibration.validity.until
}

spec fn nanos_away(taken: Instant, run: Run) -> i128 {
  if taken < run.started { return i128(run.started) - i128(taken) }
  if taken > run.ended { i128(taken) - i128(run.ended) } else { 0 }
}

// No other valid calibration is nearer to the run, or as near and earlier.
spec fn is_nearest_valid(chosen: Calibration, calibrations: [Calibration], run: Run) -> Bool {
  is_valid_for(chosen, run) and every other in calibrations {
    ours = nanos_away(chosen.taken, run)
    theirs = nanos_away(other.taken, run)
    if is_valid_for(other, run) {
      ours < theirs or (ours == theirs and chosen.taken <= other.taken)
    }
  }
}

// A name doesn't stretch a validity period, and no other calibration stands in for a named one.
pub spec fn is_open_to(calibration: Calibration, run: Run) -> Bool {
  is_valid_for(calibration, run) and if run.calibration is some(name) { calibration.name == name }
}

pub spec fn is_own(chosen: Calibration, calibrations: [Calibration], run: Run) -> Bool {
  is_open_to(chosen, run)
    and if run.calibration is none { is_nearest_valid(chosen, calibrations, run) }
}

// It's the place of the run's own calibration, or none if the run has none.
pub spec fn is_place_of_own(own: Size?, calibrations: [Calibration], run: Run) -> Bool {
  if own is some(at) {
    at < calibrations.size and is_own(calibrations[at], calibrations, run)
  } else {
    every each in calibrations { not is_open_to(each, run) }
  }
}

// They have the names and times that the experiment's record gives them, in its order.
pub spec fn are_as_declared(calibrations: [Calibration], entries: [CalibrationEntry]) -> Bool {
  calibrations.size == entries.size
    and every i, entry in entries { is_as_declared(calibrations[i], entry) }
}

pub spec fn is_as_declared(found: Calibration, entry: CalibrationEntry) -> Bool {
  found.name == entry.name
    and found.taken == entry.taken
    and found.validity.from == entry.valid_from
    and found.validity.until == entry.valid_until
}

pub spec fn sigmas_apart(ours: Rate, theirs: Rate) -> F64 {
  (share(theirs) - share(ours)).abs() / (rate_variance(ours) + rate_variance(theirs)).sqrt()
}

spec fn shots_of(states: [StateReadout?], state: Int) -> Int {
  if states.get(state) is some(some(of_state)) { of_state.shots } else { 0 }
}

pub spec fn has_thin_state(theirs: [StateReadout?], ours: [StateReadout?]) -> Bool {
  any state in 0..ours.size { 10 * shots_of(theirs, state) < shots_of(ours, state) }
}

// For some state of one of these sensors, it has under a tenth as many shots as the run's own.
pub spec fn is_thin(other: Calibration, own: Calibration, sensors: Sensors) -> Bool {
  has_thin_qubit = any qubit in sensors.singles {
    own.readouts.get(qubit) is some(ours)
      and other.readouts.get(qubit) is some(theirs)
      and (10 * theirs.zero.shots < ours.zero.shots or 10 * theirs.one.shots < ours.one.shots)
  }

  has_thin_qubit or any group in sensors.groups {
    own.groups.get(group) is some(ours)
      and other.groups.get(group) is some(theirs)
      and has_thin_state(theirs.states, ours.states)
  }
}

// `time` is on the same side of the run as `far`, and nearer. One that's at both the run's start
// and its end is on neither side.
spec fn is_in_front_of(time: Instant, far: Instant, run: Period) -> Bool {
  (far < time <= run.from and time != run.until) or (run.until <= time < far and time != run.from)
}

// Only thin calibrations were taken between it and the run.
pub spec fn is_next_to(
  calibration: Calibration,
  calibrations: [Calibration],
  own: Calibration,
  run: Period,
  sensors: Sensors,
) -> Bool {
  every other in calibrations {
    if is_in_front_of(other.taken, calibration.taken, run) { is_thin(other, own, sensors) }
  }
}

// calibrations[at] is next to the run, and is neither the run's own nor thin.
pub spec fn is_full_neighbor(
  at: Size,
  calibrations: [Calibration],
  used: Size,
  run: Period,
  sensors: Sensors,
) -> Bool {
  at != used
    and calibrations.get(at) is some(other)
    and calibrations.get(used) is some(own)
    and is_next_to(other, calibrations, own, run, sensors)
    and not is_thin(other, own, sensors)
}

// The allowance goes by those alone, so a thin calibration can't change it, whenever it was taken.
pub proof fn thin_one_changes_no_full_neighbor(
  thin: Calibration,
  calibrations: [Calibration],
  used: Size,
  run: Period,
  sensors: Sensors,
) {
  require used < calibrations.size, is_thin(thin, calibrations[used], sensors)
  claim every at: Size {
    is_full_neighbor(at, calibrations + [thin], used, run, sensors)
      == is_full_neighbor(at, calibrations, used, run, sensors)
  }
}

pub spec fn agree_on(qubit: Size, used: Calibration, other: Calibration, limit: F64) -> Bool {
  used.readouts.get(qubit) is some(ours)
    and other.readouts.get(qubit) is some(theirs)
    and sigmas_apart(ours.zero, theirs.zero) <= limit
    and sigmas_apart(ours.one, theirs.one) <= limit
}

pub spec fn shares_agree(ours: StateReadout, theirs: StateReadout, limit: F64) -> Bool {
  every outcome, used in ours.shares {
    theirs.shares.get(outcome) is some(other) and sigmas_apart(used, other) <= limit
  }
}

// They agree on every share of each state that both of them prepared.
pub spec fn states_agree(ours: [StateReadout?], theirs: [StateReadout?], limit: F64) -> Bool {
  every state, of_state in ours {
    if of_state is some(used) and theirs.get(state) is some(some(other)) {
      shares_agree(used, other, limit)
    }
  }
}

pub spec fn agree_on_group(
  group: Group,
  used: Calibration,
  other: Calibration,
  limit: F64,
) -> Bool {
  used.groups.get(group) is some(ours)
    and other.groups.get(group) is some(theirs)
    and states_agree(ours.states, theirs.states, limit)
}

pub spec fn agree(used: Calibration, other: Calibration, sensors: Sensors, limit: F64) -> Bool {
  (every qubit in sensors.singles { agree_on(qubit, used, other, limit) })
    and every group in sensors.groups { agree_on_group(group, used, other, limit) }
}

// None of these sensors' rates shifts by more than `limit` sigmas, from calibrations[used] to any
// other that's next to the run.
pub spec fn is_steady(
  calibrations: [Calibration],
  used: Size,
  run: Period,
  sensors: Sensors,
  limit: F64,
) -> Bool {
  require used < calibrations.size

  every at, other in calibrations {
    if at != used and is_next_to(other, calibrations, calibrations[used], run, sensors) {
      agree(calibrations[used], other, sensors, limit)
    }
  }
}

// The share of these qubits' correlation that survives, if each is misread independently.
pub spec fn surviving(qubits: [Size], prepared: Str, readouts: Map<Size, Readout>) -> F64 {
  qubit = qubits.last() else return 1.0
  earlier = surviving(qubits[..qubits.size - 1], prepared, readouts)
  readout = readouts.get(qubit) else return earlier
  rate = if prepared.bytes.get(qubit) == '1' { readout.one } else { readout.zero }
  earlier * (1.0 - 2.0 * share(rate))
}

// The shots of `state` that misread an odd number of the qubits whose bits are in `mask`.
pub spec fn wrong_shots(shares: [Rate], state: Size, mask: Size) -> Int {
  last = shares.last() else return 0
  earlier = wrong_shots(shares[..shares.size - 1], state, mask)
  outcome = Size.of(shares.size - 1) else return earlier
  if ((outcome ^ state) & mask).count_ones() % 2 == 1 { earlier + last.count } else { earlier }
}

// The share of these qubits' correlation that survives their groups' misreadings.
pub spec fn surviving_groups(
  qubits: [Size],
  prepared: Str,
  groups: [Group],
  readouts: Map<Group, GroupReadout>,
) -> F64 {
  group = groups.last() else return 1.0
  earlier = surviving_groups(qubits, prepared, groups[..groups.size - 1], readouts)
  readout = readouts.get(group) else return earlier
  earlier * (1.0 - 2.0 * wrong_share(qubits, prepared, group, readout.states))
}

pub spec fn wrong_share(
  qubits: [Size],
  prepared: Str,
  group: Group,
  states: [StateReadout?],
) -> F64 {
  state = Size.of(state_in(group, prepared)) else return 0.0
  mask = Size.of(binary(group.map(qubit => qubits.has(qubit)))) else return 0.0
  some(some(of_state)) = states.get(state) else return 0.0
  wrong = Int.of(wrong_shots(of_state.shares, state, mask)) else return 0.0
  F64(wrong) / F64(of_state.shots)
}

pub spec fn independent_share(
  qubits: [Size],
  prepared: Str,
  readouts: Map<Size, Readout>,
  shares: Map<Group, GroupReadout>,
) -> F64 {
  groups = shares.keys().filter(group => group.any(qubit => qubits.has(qubit)))
  singles = qubits.filter(qubit => not groups.any(group => group.has(qubit)))
  (
    1.0
      - surviving(singles, prepared, readouts) * surviving_groups(qubits, prepared, groups, shares)
  ) / 2.0
}

// The share of shots whose parity isn't the prepared one is this many of its own sigmas from what
// independent sensors predict.
pub spec fn is_gap(
  sigmas: F64,
  qubits: [Size],
  prepared: Str,
  odd: Int,
  shots: Int,
  readouts: Map<Size, Readout>,
  shares: Map<Group, GroupReadout>,
) -> Bool {
  if not (0 <= odd <= shots and 0 < shots <= Int.max_value()) { return false }
  ones = qubits.count(qubit => prepared.bytes.get(qubit) == '1')
  wrong = Rate { count: if ones % 2 == 0 { odd } else { shots - odd }, shots }
  distance = (share(wrong) - independent_share(qubits, prepared, readouts, shares)).abs()
  identical(sigmas, distance / rate_variance(wrong).sqrt())
}

// Of the calibrations that are valid for the run, the one that it names has this gap for one of
// these terms, and none has a larger one for any of them.
pub spec fn is_crosstalk(
  largest: Finding,
  calibrations: [Calibration],
  run: Run,
  terms: [Term],
) -> Bool {
  is_real = any each in calibrations {
    is_valid_for(each, run) and each.name == largest.calibration and any term in terms {
      each.gaps.get(term.qubits) is some(gap) and identical(gap, largest.gap)
    }
  }

  is_real and every each in calibrations {
    if is_valid_for(each, run) { has_gaps_within(each, terms, largest.gap.sigmas) }
  }
}

pub spec fn has_gaps_within(searched: Calibration, terms: [Term], limit: F64) -> Bool {
  every term in terms {
    searched.gaps.get(term.qubits) is some(gap) and gap.sigmas <= limit
  }
}

pub proof fn rate_is_never_certain(rate: Rate) {
  claim 0.0 <= share(rate) <= 1.0
  claim 1e-40 <= rate_variance(rate) <= 1e21
}
