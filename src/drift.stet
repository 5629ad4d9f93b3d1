// Detects a readout that changed around a run, by comparing calibrations.
import ./calibration { Calibration, GroupReadout, Period, Rate, StateReadout }
import ./method
import ./sensors { Group, Sensors }

// A qubit that's misread, or a group that's read as one outcome.
pub type Reading = qubit(Size) | group(qubits: Group, outcome: Size)

// How one reading's rate differs between the calibration that a run uses and the one named
// `against`.
pub data Shift { against: Text, reading: Reading, prepared: Int, used: Rate, other: Rate }

pub fn Shift.sigmas(self) -> F64 {
  claim identical(result, method.sigmas_apart(@used, @other))

  // A shift that wasn't a number would be over no limit.
  claim result >= 0.0

  sigmas_apart(@used, @other)
}

fn sigmas_apart(used: Rate, other: Rate) -> F64 {
  claim identical(result, method.sigmas_apart(used, other)) and result >= 0.0

  proof method.rate_is_never_certain(used)
  (other.value() - used.value()).abs() / (used.variance() + other.variance()).sqrt()
}

fn is_thin(other: Calibration, own: Calibration, sensors: Sensors) -> Bool {
  claim result == method.is_thin(other, own, sensors)

  has_thin_qubit = sensors.singles.any(qubit => {
    (ours, theirs) = (own.readout(qubit), other.readout(qubit))
    10 * theirs.zero.shots < ours.zero.shots or 10 * theirs.one.shots < ours.one.shots
  })

  has_thin_qubit
    or sensors.groups.any(
      group => has_thin_state(other.group_readout(group), own.group_readout(group))
    )
}

fn has_thin_state(theirs: GroupReadout, ours: GroupReadout) -> Bool {
  claim result == method.has_thin_state(theirs.states, ours.states)

  for state in 0..ours.states.size {
    if 10 * theirs.shots_of(state) < ours.shots_of(state) { return true }
  }

  false
}

fn places_by_time(calibrations: [Calibration]) -> List<Size> {
  claim every at in result { at < calibrations.size }
  claim every at in 0..calibrations.size { result.has(Size(at)) }
  claim every j, later in result {
    every i in 0..j { calibrations[result[i]].taken <= calibrations[later].taken }
  }

  List.filled_by(calibrations.size, at => Size(at)).sorted_by(at => calibrations[at].taken)
}

// Outward from the run, on each side, to the first calibration that isn't thin or else to the end.
// Their validity doesn't matter here: they're evidence about the readout, and correct nothing.
fn span_around(
  run: Period,
  calibrations: [Calibration],
  own: Calibration,
  sensors: Sensors,
) -> Period {
  claim every each in calibrations {
    (result.from <= each.taken <= result.until)
      == method.is_next_to(each, calibrations, own, run, sensors)
  }

  claim every each in calibrations {
    if result.from < each.taken < run.from or run.until < each.taken < result.until {
      method.is_thin(each, own, sensors)
    }
  }

  // In this order, only the nearest few have their sensors gone through.
  by_time = places_by_time(calibrations)
  var from = run.from, until = run.until
  for place, at in reverse by_time {
    invariant from <= run.from
    invariant every i in place..by_time.size {
      each = calibrations[by_time[i]]
      if each.taken <= run.from and each.taken != run.until {
        from <= each.taken and method.is_thin(each, own, sensors)
      }
    }

    time = calibrations[at].taken
    if time > run.from or time == run.until { continue }
    from = time
    if not is_thin(calibrations[at], own, sensors) { break }
  }

  for place, at in by_time {
    invariant until >= run.until
    invariant every i in 0..place {
      each = calibrations[by_time[i]]
      if each.taken >= run.until and each.taken != run.from {
        each.taken <= until and method.is_thin(each, own, sensors)
      }
    }

    time = calibrations[at].taken
    if time < run.until or time == run.from { continue }
    until = time
    if not is_thin(calibrations[at], own, sensors) { break }
  }

  Period { from, until }
}

spec fn are_within(shifts: [Shift], limit: F64) -> Bool {
  every shift in shifts { method.sigmas_apart(shift.used, shift.other) <= limit }
}

// It's within a limit exactly when every shift around the run is.
pub spec fn is_largest(
  largest: Shift?,
  calibrations: [Calibration],
  used: Size,
  run: Period,
  sensors: Sensors,
) -> Bool {
  used < calibrations.size and every limit: F64 {
    method.is_steady(calibrations, used, run, sensors, limit)
      == if largest is some(shift) {
        method.sigmas_apart(shift.used, shift.other) <= limit
      } else {
        true
      }
  }
}

// What comparing a run's calibration with the others next to the run found.
// - `shift` is the most significant one, or none if there are no such others.
// - `full` has the places of those that aren't thin. Without one, the run can't be called steady.
pub data Comparison { shift: Shift?, full: List<Size> }

pub spec fn Comparison.is_of(
  self,
  calibrations: [Calibration],
  used: Size,
  run: Period,
  sensors: Sensors,
) -> Bool {
  is_largest(@shift, calibrations, used, run, sensors) and every at: Size {
    @full.has(at) == method.is_full_neighbor(at, calibrations, used, run, sensors)
  }
}

// Nothing is in front of the nearest calibration on either side of the run.
proof fn far_side_has_neighbor(
  calibrations: [Calibration],
  used: Size,
  run: Period,
  sensors: Sensors,
) {
  require used < calibrations.size <= Size.max_items()
  claim every other in calibrations {
    taken = calibrations[used].taken
    if (taken <= run.from and run.until < other.taken)
        or (other.taken < run.from and run.until <= taken) {
      any at, near in calibrations {
        at != used and method.is_next_to(near, calibrations, calibrations[used], run, sensors)
      }
    }
  }

  after = calibrations.filter(each => each.taken >= run.until and each.taken != run.from)
  before = calibrations.filter(each => each.taken <= run.from and each.taken != run.until)
  if after.min_by(each => each.taken) is some(near) {
    prove method.is_next_to(near, calibrations, calibrations[used], run, sensors)
  }

  if before.max_by(each => each.taken) is some(near) {
    prove method.is_next_to(near, calibrations, calibrations[used], run, sensors)
  }
}

pub fn compare(
  edit peaks: Peaks,
  calibrations: [Calibration],
  used: Size,
  run: Period,
  sensors: Sensors,
) -> Comparison {
  require used < calibrations.size
  proved require peaks.are_of(calibrations)
  claim peaks.are_of(calibrations)
  claim result.is_of(calibrations, used, run, sensors)
  claim (result.shift is none)
    == (sensors.is_empty() or every at, other in calibrations {
      at == used or not method.is_next_to(other, calibrations, calibrations[used], run, sensors)
    })

  // Whatever times are tied, a run that has its own calibration on one side and another beyond its
  // other side is compared with something.
  claim every other in calibrations {
    taken = calibrations[used].taken
    if (taken <= run.from and run.until < other.taken)
        or (other.taken < run.from and run.until <= taken) {
      sensors.is_empty() or result.shift is not none
    }
  }

  // Only a calibration that isn't thin can hide one that's further from the run.
  claim every at, far in calibrations {
    is_hidden = any near in calibrations {
      (far.taken < near.taken <= run.from or run.until <= near.taken < far.taken)
        and not method.is_thin(near, calibrations[used], sensors)
    }

    at == used
      or is_hidden
      or sensors.is_empty()
      or (result.shift is some(shift)
        and method.agree(calibrations[used], far, sensors, shift.sigmas()))
  }

  proof far_side_has_neighbor(calibrations, used, run, sensors)
  own = calibrations[used]
  span = span_around(run, calibrations, own, sensors)
  var near = List<Size>(), full = List<Size>()
  for at, other in calibrations {
    invariant every i: Size {
      near.has(i) == (i < at and is_in_span(i, calibrations, used, span))
    }

    invariant every i: Size {
      full.has(i) == (i < at and method.is_full_neighbor(i, calibrations, used, run, sensors))
    }

    if at == used or not (span.from <= other.taken <= span.until) { continue }
    near.push(at)

    // The span went past only thin ones, so those needn't be gone through again.
    was_passed = span.from < other.taken < run.from or run.until < other.taken < span.until
    if not was_passed and not is_thin(other, own, sensors) { full.push(at) }
  }

  furthest = peaks.furthest(calibrations, used, span, near, sensors)
    else return Comparison { shift: none, full }
  Comparison { shift: largest_shift(own, calibrations[furthest], sensors), full }
}

spec fn is_in_span(at: Size, calibrations: [Calibration], used: Size, span: Period) -> Bool {
  at != used and calibrations.get(at) is some(other) and span.from <= other.taken <= span.until
}

// Every other calibration in the span agrees with calibrations[used].
spec fn all_agree(
  calibrations: [Calibration],
  used: Size,
  span: Period,
  sensors: Sensors,
  limit: F64,
) -> Bool {
  used < calibrations.size and every at, other in calibrations {
    if is_in_span(at, calibrations, used, span) {
      method.agree(calibrations[used], other, sensors, limit)
    }
  }
}

// The first calibration of a span that has the largest shift for one sensor, and that shift's size.
data Peak { at: Size, sigmas: F64 } where sigmas >= 0.0

spec fn Peak.is_of(
  self,
  calibrations: [Calibration],
  used: Size,
  span: Period,
  sensor: Sensors,
) -> Bool {
  used < calibrations.size and is_in_span(@at, calibrations, used, span) and every limit: F64 {
    (@sigmas <= limit) == all_agree(calibrations, used, span, sensor, limit)
      and (@sigmas <= limit) == method.agree(calibrations[used], calibrations[@at], sensor, limit)
  }
}

// Runs that name one calibration can have the same thousands of thin ones next to them, so each
// peak is kept, by the place of the runs' own calibration, their span and its sensor.
pub type Peaks { known: Map<(Size, Period, Sensors), Peak> }

pub fn Peaks.new() -> Peaks { Peaks { known: Map() } }

pub spec fn Peaks.are_of(self, calibrations: [Calibration]) -> Bool {
  every key, peak in @known { peak.is_of(calibrations, key.0, key.1, key.2) }
}

spec fn are_in_span(near: [Size], calibrations: [Calibration], used: Size, span: Period) -> Bool {
  every at: Size { near.has(at) == is_in_span(at, calibrations, used, span) }
}

// The first of `near` that has the largest shift for any of these sensors.
fn Peaks.furthest(
  edit self,
  calibrations: [Calibration],
  used: Size,
  span: Period,
  near: [Size],
  sensors: Sensors,
) -> Size? {
  proved require @are_of(calibrations),
    are_in_span(near, calibrations, used, span),
    used < calibrations.size
  claim @are_of(calibrations)
  claim (result is none) == (near.is_empty() or sensors.is_empty())
  claim if result is some(at) {
    near.has(at) and every limit: F64 {
      method.agree(calibrations[used], calibrations[at], sensors, limit)
        == all_agree(calibrations, used, span, sensors, limit)
    }
  }

  if near.is_empty() { return none }
  apart = sensors.apart()
  var found = List<Peak>()
  for sensor in apart {
    invariant @are_of(calibrations)
    invariant every i, peak in found {
      i < apart.size and peak.is_of(calibrations, used, span, apart[i])
    }

    found.push(
      @known.get_or_insert_by(
        (used, span, sensor),
        () => find_peak(calibrations, used, near, sensor),
      )
    )
  }

  found.max_by(peak => (peak.sigmas, -peak.at))?.at
}

fn find_peak(calibrations: [Calibration], used: Size, near: [Size], sensor: Sensors) -> Peak {
  claim every span: Period {
    if are_in_span(near, calibrations, used, span) {
      result.is_of(calibrations, used, span, sensor)
    }
  }

  peaks = near.map(at => {
    shift =
      largest_shift(calibrations[used], calibrations[at], sensor) else panic("there's a sensor")
    Peak { at, sigmas: shift.sigmas() }
  })

  peaks.max_by(peak => peak.sigmas) else panic("a calibration is next to the run")
}

fn largest_shift(own: Calibration, other: Calibration, sensors: Sensors) -> Shift? {
  claim (result is none) == sensors.is_empty()
  claim every limit: F64 {
    if result is some(shift) {
      (method.sigmas_apart(shift.used, shift.other) <= limit)
        == method.agree(own, other, sensors, limit)
    }
  }

  var shifts = List<Shift>()
  for done, qubit in sensors.singles {
    invariant shifts.size == 2 * done
    invariant every limit: F64 {
      are_within(shifts, limit)
        == every i in 0..done { method.agree_on(sensors.singles[i], own, other, limit) }
    }

    (ours, theirs) = (own.readout(qubit), other.readout(qubit))
    shifts.push(Shift {
      against: other.name,
      reading: :qubit(qubit),
      prepared: 0,
      used: ours.zero,
      other: theirs.zero,
    })

    shifts.push(Shift {
      against: other.name,
      reading: :qubit(qubit),
      prepared: 1,
      used: ours.one,
      other: theirs.one,
    })
  }

  spec of_singles = shifts
  for done, group in sensors.groups {
    invariant shifts.size == of_singles.size + done
    invariant every limit: F64 {
      are_within(shifts, limit)
        == (are_within(of_singles, limit)
          and every i in 0..done { method.agree_on_group(sensors.groups[i], own, other, limit) })
    }

    shifts.push(largest_in_group(own, other, group))
  }

  shifts.max_by(shift => shift.sigmas())
}

fn largest_in_group(own: Calibration, other: Calibration, group: Group) -> Shift {
  claim every limit: F64 {
    (method.sigmas_apart(result.used, result.other) <= limit)
      == method.agree_on_group(group, own, other, limit)
  }

  (ours, theirs) = (own.group_readout(group).states[..], other.group_readout(group).states[..])
  var shifts = List<Shift>()
  for state, of_state in ours {
    invariant every limit: F64 {
      are_within(shifts, limit) == method.states_agree(ours[..state], theirs, limit)
    }

    before = of_state else continue
    after = theirs[state] else continue
    outcome = most_shifted(before, after)
    shifts.push(Shift {
      against: other.name,
      reading: :group(group, outcome),
      prepared: state,
      used: before.shares[outcome],
      other: after.shares[outcome],
    })
  }

  shifts.max_by(shift => shift.sigmas()) else panic("a run's own calibration has every state")
}

fn most_shifted(ours: StateReadout, theirs: StateReadout) -> Size {
  claim result < ours.shares.size and result < theirs.shares.size
  claim every limit: F64 {
    (method.sigmas_apart(ours.shares[result], theirs.shares[result]) <= limit)
      == method.shares_agree(ours, theirs, limit)
  }

  sigmas = List.filled_by(ours.shares.size, at => sigmas_apart(ours.shares[at], theirs.shares[at]))
  sigmas.find_max_by(each => each) else panic("a group has outcomes")
}
