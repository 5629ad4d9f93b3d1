// Detects a readout that changed around a run, by comparing calibrations.
import ./calibration { Calibration, Period, Rate }

// How one error rate differs between the calibration that a run uses and the one named `against`.
pub data Shift { against: Text, qubit: Size, prepared: Int, used: Rate, other: Rate }

pub fn Shift.sigmas(self) -> F64 {
  (@other.value() - @used.value()).abs() / (@used.variance() + @other.variance()).sqrt()
}

// Whether a calibration is the last before the run, is the first after it, or was taken during it.
// Its validity doesn't matter here: it's evidence about the readout, and corrects nothing.
fn is_around(candidate: Calibration, calibrations: [Calibration], run: Period) -> Bool {
  not calibrations.any(
    other => candidate.taken < other.taken <= run.from or run.until <= other.taken < candidate.taken
  )
}

// The most significant shift from calibrations[used] to the others around the run. It's none if
// there are no such others, so that drift can't be checked.
pub fn largest_shift(
  calibrations: [Calibration],
  used: Size,
  run: Period,
  qubits: [Size],
) -> Shift? {
  require used < calibrations.size

  var shifts = List<Shift>()
  for at, other in calibrations {
    if at == used or not is_around(other, calibrations, run) { continue }
    for qubit in qubits {
      ours = calibrations[used].readout(qubit)
      theirs = other.readout(qubit)
      shifts.push(Shift {
        against: other.name,
        qubit,
        prepared: 0,
        used: ours.zero,
        other: theirs.zero,
      })

      shifts.push(Shift {
        against: other.name,
        qubit,
        prepared: 1,
        used: ours.one,
        other: theirs.one,
      })
    }
  }

  shifts.max_by(shift => shift.sigmas())
}
