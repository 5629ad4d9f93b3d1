// Detects a readout that changed around a run, by comparing calibrations.
import ./calibration { Calibration, Period, Rate }
import ./method

// How one error rate differs between the calibration that a run uses and the one named `against`.
pub data Shift { against: Text, qubit: Size, prepared: Int, used: Rate, other: Rate }

pub fn Shift.sigmas(self) -> F64 {
  claim identical(result, method.sigmas_apart(@used, @other))

  // A shift that wasn't a number would be over no limit.
  claim result >= 0.0

  proof method.rate_is_never_certain(@used)
  (@other.value() - @used.value()).abs() / (@used.variance() + @other.variance()).sqrt()
}

fn is_thin(other: Calibration, own: Calibration, qubits: [Size]) -> Bool {
  claim result == method.is_thin(other, own, qubits)

  qubits.any(qubit => {
    (ours, theirs) = (own.readout(qubit), other.readout(qubit))
    10 * theirs.zero.shots < ours.zero.shots or 10 * theirs.one.shots < ours.one.shots
  })
}

fn places_by_time(calibrations: [Calibration]) -> List<Size> {
  claim every at in result { at < calibrations.size }
  claim every at in 0..calibrations.size { result.has(Size(at)) }
  claim every j, later in result {
    every i in 0..j { calibrations[result[i]].taken <= calibrations[later].taken }
  }

  List.filled_by(calibrations.size, at => Size(at)).sorted_by(at => calibrations[at].taken)
}

// Outward from the run, on each side, to the first calibration that isn't thin or else to the end.
// Their validity doesn't matter here: they're evidence about the readout, and correct nothing.
fn span_around(
  run: Period,
  calibrations: [Calibration],
  own: Calibration,
  qubits: [Size],
) -> Period {
  claim every each in calibrations {
    (result.from <= each.taken <= result.until)
      == method.is_next_to(each, calibrations, own, run, qubits)
  }

  // In this order, only the nearest few have their qubits gone through.
  by_time = places_by_time(calibrations)
  var from = run.from, until = run.until
  for place, at in reverse by_time {
    invariant from <= run.from
    invariant every i in place..by_time.size {
      each = calibrations[by_time[i]]
      if each.taken <= run.from and each.taken != run.until {
        from <= each.taken and method.is_thin(each, own, qubits)
      }
    }

    time = calibrations[at].taken
    if time > run.from or time == run.until { continue }
    from = time
    if not is_thin(calibrations[at], own, qubits) { break }
  }

  for place, at in by_time {
    invariant until >= run.until
    invariant every i in 0..place {
      each = calibrations[by_time[i]]
      if each.taken >= run.until and each.taken != run.from {
        each.taken <= until and method.is_thin(each, own, qubits)
      }
    }

    time = calibrations[at].taken
    if time < run.until or time == run.from { continue }
    until = time
    if not is_thin(calibrations[at], own, qubits) { break }
  }

  Period { from, until }
}

spec fn are_within(shifts: [Shift], limit: F64) -> Bool {
  every shift in shifts { method.sigmas_apart(shift.used, shift.other) <= limit }
}

// It's within a limit exactly when every shift around the run is.
pub spec fn is_largest(
  largest: Shift?,
  calibrations: [Calibration],
  used: Size,
  run: Period,
  qubits: [Size],
) -> Bool {
  used < calibrations.size and every limit: F64 {
    method.is_steady(calibrations, used, run, qubits, limit)
      == if largest is some(shift) {
        method.sigmas_apart(shift.used, shift.other) <= limit
      } else {
        true
      }
  }
}

// What comparing a run's calibration with the others next to the run found.
// - `shift` is the most significant one, or none if there are no such others.
// - `full` has the places of those that aren't thin. Without one, the run can't be called steady.
pub data Comparison { shift: Shift?, full: List<Size> }

pub spec fn Comparison.is_of(
  self,
  calibrations: [Calibration],
  used: Size,
  run: Period,
  qubits: [Size],
) -> Bool {
  is_largest(@shift, calibrations, used, run, qubits) and every at: Size {
    @full.has(at) == method.is_full_neighbor(at, calibrations, used, run, qubits)
  }
}

pub fn compare(calibrations: [Calibration], used: Size, run: Period, qubits: [Size]) -> Comparison {
  require used < calibrations.size
  claim result.is_of(calibrations, used, run, qubits)
  claim (result.shift is none)
    == (qubits.is_empty() or every at, other in calibrations {
      at == used or not method.is_next_to(other, calibrations, calibrations[used], run, qubits)
    })

  // Whatever times are tied, a run that has its own calibration on one side and another beyond its
  // other side is compared with something.
  claim every other in calibrations {
    taken = calibrations[used].taken
    if (taken <= run.from and run.until < other.taken)
        or (other.taken < run.from and run.until <= taken) {
      qubits.is_empty() or result.shift is not none
    }
  }

  // Only a calibration that isn't thin can hide one that's further from the run.
  claim every at, far in calibrations {
    is_hidden = any near in calibrations {
      (far.taken < near.taken <= run.from or run.until <= near.taken < far.taken)
        and not method.is_thin(near, calibrations[used], qubits)
    }

    at == used or is_hidden or every qubit in qubits {
      result.shift is some(shift)
        and method.agree_on(qubit, calibrations[used], far, shift.sigmas())
    }
  }

  own = calibrations[used]
  span = span_around(run, calibrations, own, qubits)
  var shifts = List<Shift>(), full = List<Size>()
  for at, other in calibrations {
    invariant every limit: F64 {
      are_within(shifts, limit) == every i in 0..at {
        if i != used and method.is_next_to(calibrations[i], calibrations, own, run, qubits) {
          every qubit in qubits { method.agree_on(qubit, own, calibrations[i], limit) }
        }
      }
    }

    invariant shifts.is_empty()
      == (qubits.is_empty() or every i in 0..at {
        i == used or not method.is_next_to(calibrations[i], calibrations, own, run, qubits)
      })

    invariant every i: Size {
      full.has(i) == (i < at and method.is_full_neighbor(i, calibrations, used, run, qubits))
    }

    if at == used or not (span.from <= other.taken <= span.until) { continue }
    if largest_shift(own, other, qubits) is some(shift) { shifts.push(shift) }
    if not is_thin(other, own, qubits) { full.push(at) }
  }

  Comparison { shift: shifts.max_by(shift => shift.sigmas()), full }
}

fn largest_shift(own: Calibration, other: Calibration, qubits: [Size]) -> Shift? {
  claim (result is none) == qubits.is_empty()
  claim every limit: F64 {
    if result is some(shift) {
      (method.sigmas_apart(shift.used, shift.other) <= limit)
        == every qubit in qubits { method.agree_on(qubit, own, other, limit) }
    }
  }

  var shifts = List<Shift>()
  for done, qubit in qubits {
    invariant shifts.size == 2 * done
    invariant every limit: F64 {
      are_within(shifts, limit)
        == every i in 0..done { method.agree_on(qubits[i], own, other, limit) }
    }

    (ours, theirs) = (own.readout(qubit), other.readout(qubit))
    shifts.push(Shift {
      against: other.name,
      qubit,
      prepared: 0,
      used: ours.zero,
      other: theirs.zero,
    })

    shifts.push(Shift {
      against: other.name,
      qubit,
      prepared: 1,
      used: ours.one,
      other: theirs.one,
    })
  }

  shifts.max_by(shift => shift.sigmas())
}
