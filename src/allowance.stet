// How much of a score could be due to shifts in the readout, even those under the drift limit.
import ./calibration { Calibration }
import ./method { share }
import ./runs { Correction, RunResult }
import ./verdict { Amount, Side }

// To first order, how the run's value would change if its first `count` qubits had `other`'s rates.
spec fn change_at(other: Calibration, used: Correction, qubits: [Size], count: Int) -> F64 {
  if count <= 0 { return 0.0 }
  earlier = change_at(other, used, qubits, count - 1)
  qubit = qubits.get(count - 1) else return earlier
  ours = used.calibration.readouts.get(qubit) else return earlier
  theirs = other.readouts.get(qubit) else return earlier
  slope = used.estimate.slopes.get(count - 1) else return earlier
  earlier
    + slope.zero * (share(theirs.zero) - share(ours.zero))
    + slope.one * (share(theirs.one) - share(ours.one))
}

fn change(other: Calibration, used: Correction, qubits: [Size]) -> F64 {
  claim identical(result, change_at(other, used, qubits, qubits.size))

  var total = 0.0
  for plane, qubit in qubits {
    invariant identical(total, change_at(other, used, qubits, plane))

    (ours, theirs) = (used.calibration.readout(qubit), other.readout(qubit))
    slope = used.estimate.slopes[plane]
    total += slope.zero * (theirs.zero.value() - ours.zero.value())
    total += slope.one * (theirs.one.value() - ours.one.value())
  }

  total
}

// The run's change toward failing at each calibration next to it that isn't thin.
spec fn losses(each: RunResult, calibrations: [Calibration], passes: Side) -> [F64] {
  :corrected(used) = each.standing else return []
  used.drift.full.map(at => {
    rise = if calibrations.get(at) is some(other) {
      change_at(other, used, each.qubits, each.qubits.size)
    } else {
      0.0
    }

    if passes is :above { -rise } else { rise }
  })
}

spec fn largest_or_zero(values: [F64]) -> F64 {
  claim result >= 0.0 and every value in values { not (value > result) }
  claim result == 0.0 or any value in values { value == result }

  last = values.last() else return 0.0
  earlier = largest_or_zero(values[..values.size - 1])
  if last > earlier { last } else { earlier }
}

pub spec fn owed(results: [RunResult], calibrations: [Calibration], passes: Side) -> F64 {
  results.sum(each => largest_or_zero(losses(each, calibrations, passes)))
}

fn of_run(run: RunResult, calibrations: [Calibration], passes: Side) -> Amount {
  claim identical(result, largest_or_zero(losses(run, calibrations, passes)))

  :corrected(used) = run.standing else panic("every run was corrected")
  var largest = 0.0
  for done, at in used.drift.full {
    invariant identical(largest, largest_or_zero(losses(run, calibrations, passes)[..done]))

    rise = change(calibrations[at], used, run.qubits)
    loss = if passes is :above { -rise } else { rise }
    if loss > largest { largest = loss }
  }

  largest
}

// The readout may have been different for each run, so one's gain doesn't make up another's loss.
pub fn of_test(results: [RunResult], calibrations: [Calibration], passes: Side) -> Amount {
  claim identical(result, owed(results, calibrations, passes))

  var sum = 0.0
  for run in results { sum += of_run(run, calibrations, passes) }

  sum
}
