// Detects a readout that changed around a run, by comparing calibrations.
import ./calibration { Calibration, Period, Rate }
import ./method

// How one error rate differs between the calibration that a run uses and the one named `against`.
pub data Shift { against: Text, qubit: Size, prepared: Int, used: Rate, other: Rate }

pub fn Shift.sigmas(self) -> F64 {
  claim identical(result, method.sigmas_apart(@used, @other))

  // A shift that wasn't a number would be over no limit.
  claim result >= 0.0

  proof method.rate_is_never_certain(@used)
  (@other.value() - @used.value()).abs() / (@used.variance() + @other.variance()).sqrt()
}

// From the last calibration before the run to the first after it. Their validity doesn't matter
// here: they're evidence about the readout, and correct nothing.
fn span_around(run: Period, calibrations: [Calibration]) -> Period {
  claim every each in calibrations {
    (result.from <= each.taken <= result.until) == method.is_next_to(each, calibrations, run)
  }

  times = calibrations.map(each => each.taken)
  Period {
    from: times.filter(time => time <= run.from and time < run.until).max() else run.from,
    until: times.filter(time => time >= run.until and time > run.from).min() else run.until,
  }
}

spec fn are_within(shifts: [Shift], limit: F64) -> Bool {
  every shift in shifts { method.sigmas_apart(shift.used, shift.other) <= limit }
}

// It's within a limit exactly when every shift around the run is.
pub spec fn is_largest(
  largest: Shift?,
  calibrations: [Calibration],
  used: Size,
  run: Period,
  qubits: [Size],
) -> Bool {
  used < calibrations.size and every limit: F64 {
    method.is_steady(calibrations, used, run, qubits, limit)
      == if largest is some(shift) {
        method.sigmas_apart(shift.used, shift.other) <= limit
      } else {
        true
      }
  }
}

// The most significant shift from calibrations[used] to the others around the run. It's none if
// there are no such others, so that drift can't be checked.
pub fn largest_shift(
  calibrations: [Calibration],
  used: Size,
  run: Period,
  qubits: [Size],
) -> Shift? {
  require used < calibrations.size
  claim is_largest(result, calibrations, used, run, qubits)
  claim (result is none)
    == (qubits.is_empty() or every at, other in calibrations {
      at == used or not method.is_next_to(other, calibrations, run)
    })

  // Whatever times are tied, a run that has its own calibration on one side and another beyond its
  // other side is checked.
  claim every other in calibrations {
    taken = calibrations[used].taken
    if (taken <= run.from and run.until < other.taken)
        or (other.taken < run.from and run.until <= taken) {
      qubits.is_empty() or result is not none
    }
  }

  // Only a calibration that isn't thin can hide one that's further from the run.
  claim every at, far in calibrations {
    is_hidden = any near in calibrations {
      (far.taken < near.taken <= run.from or run.until <= near.taken < far.taken)
        and not method.is_thin(near, calibrations[used], qubits)
    }

    at == used or is_hidden or every qubit in qubits {
      result is some(shift) and method.agree_on(qubit, calibrations[used], far, shift.sigmas())
    }
  }

  span = span_around(run, calibrations)
  var shifts = List<Shift>()
  for at, other in calibrations {
    invariant every limit: F64 {
      are_within(shifts, limit) == every i in 0..at {
        if i != used and method.is_next_to(calibrations[i], calibrations, run) {
          every qubit in qubits {
            method.agree_on(qubit, calibrations[used], calibrations[i], limit)
          }
        }
      }
    }

    invariant shifts.is_empty()
      == (qubits.is_empty() or every i in 0..at {
        i == used or not method.is_next_to(calibrations[i], calibrations, run)
      })

    if at == used or not (span.from <= other.taken <= span.until) { continue }
    spec earlier = shifts
    for done, qubit in qubits {
      invariant shifts.size == earlier.size + 2 * done
      invariant every limit: F64 {
        are_within(shifts, limit)
          == (are_within(earlier, limit)
            and every i in 0..done { method.agree_on(qubits[i], calibrations[used], other, limit) })
      }

      ours = calibrations[used].readout(qubit)
      theirs = other.readout(qubit)
      shifts.push(Shift {
        against: other.name,
        qubit,
        prepared: 0,
        used: ours.zero,
        other: theirs.zero,
      })

      shifts.push(Shift {
        against: other.name,
        qubit,
        prepared: 1,
        used: ours.one,
        other: theirs.one,
      })
    }
  }

  shifts.max_by(shift => shift.sigmas())
}
