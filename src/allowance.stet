// How much of a score could be due to shifts in the readout, even those under the drift limit.
import ./calibration { Calibration, Rate, StateReadout }
import ./method { share }
import ./runs { Correction, RunResult }
import ./sensors { Group }
import ./verdict { Amount, Side }

// To first order, how the run's value would change if its first `count` qubits had `other`'s rates.
spec fn change_at(other: Calibration, used: Correction, qubits: [Size], count: Int) -> F64 {
  if count <= 0 { return 0.0 }
  earlier = change_at(other, used, qubits, count - 1)
  qubit = qubits.get(count - 1) else return earlier
  ours = used.calibration.readouts.get(qubit) else return earlier
  theirs = other.readouts.get(qubit) else return earlier
  slope = used.estimate.slopes.get(count - 1) else return earlier
  earlier
    + slope.zero * (share(theirs.zero) - share(ours.zero))
    + slope.one * (share(theirs.one) - share(ours.one))
}

fn change(other: Calibration, used: Correction, qubits: [Size]) -> F64 {
  claim identical(result, change_at(other, used, qubits, qubits.size))

  var total = 0.0
  for plane, qubit in qubits {
    invariant identical(total, change_at(other, used, qubits, plane))

    (ours, theirs) = (used.calibration.readout(qubit), other.readout(qubit))
    slope = used.estimate.slopes[plane]
    total += slope.zero * (theirs.zero.value() - ours.zero.value())
    total += slope.one * (theirs.one.value() - ours.one.value())
  }

  total
}

// The same for one state's shares, for all of a group's, and for those of some groups.
spec fn state_change_at(theirs: [Rate], ours: [Rate], slopes: [F64]) -> F64 {
  slope = slopes.last() else return 0.0
  outcome = slopes.size - 1
  earlier = state_change_at(theirs, ours, slopes[..outcome])
  (some(after), some(before)) = (theirs.get(outcome), ours.get(outcome)) else return earlier
  earlier + slope * (share(after) - share(before))
}

spec fn group_change_at(
  theirs: [StateReadout?],
  ours: [StateReadout?],
  slopes: [List<F64>],
) -> F64 {
  last = slopes.last() else return 0.0
  state = slopes.size - 1
  earlier = group_change_at(theirs, ours, slopes[..state])
  (some(some(after)), some(some(before))) = (theirs.get(state), ours.get(state)) else return earlier
  earlier + state_change_at(after.shares, before.shares, last)
}

spec fn groups_change_at(other: Calibration, used: Correction, groups: [Group]) -> F64 {
  group = groups.last() else return 0.0
  earlier = groups_change_at(other, used, groups[..groups.size - 1])
  ours = used.calibration.groups.get(group) else return earlier
  theirs = other.groups.get(group) else return earlier
  slopes = used.estimate.group_slopes.get(groups.size - 1) else return earlier
  earlier + group_change_at(theirs.states, ours.states, slopes)
}

fn group_change(theirs: [StateReadout?], ours: [StateReadout?], slopes: [List<F64>]) -> F64 {
  claim identical(result, group_change_at(theirs, ours, slopes))

  var total = 0.0
  for state, row in slopes {
    before = ours[state] else panic("a usable calibration has every state")
    after = theirs[state] else panic("a calibration that isn't thin has every state")
    var sum = 0.0
    for outcome, slope in row {
      invariant identical(sum, state_change_at(after.shares, before.shares, row[..outcome]))

      sum += slope * (after.shares[outcome].value() - before.shares[outcome].value())
    }

    total += sum
  }

  total
}

fn groups_change(other: Calibration, used: Correction, groups: [Group]) -> F64 {
  claim identical(result, groups_change_at(other, used, groups))

  var total = 0.0
  for at, group in groups {
    ours = used.calibration.group_readout(group)
    theirs = other.group_readout(group)
    total += group_change(theirs.states, ours.states, used.estimate.group_slopes[at])
  }

  total
}

// The run's change toward failing at each calibration next to it that isn't thin.
spec fn losses(each: RunResult, calibrations: [Calibration], passes: Side) -> [F64] {
  :corrected(used) = each.standing else return []
  (singles, groups) = (each.sensors.singles, each.sensors.groups)
  used.drift.full.map(at => {
    rise = if calibrations.get(at) is some(other) {
      change_at(other, used, singles, singles.size) + groups_change_at(other, used, groups)
    } else {
      0.0
    }

    if passes is :above { -rise } else { rise }
  })
}

spec fn largest_or_zero(values: [F64]) -> F64 {
  claim result >= 0.0 and every value in values { not (value > result) }
  claim result == 0.0 or any value in values { value == result }

  last = values.last() else return 0.0
  earlier = largest_or_zero(values[..values.size - 1])
  if last > earlier { last } else { earlier }
}

pub spec fn owed(results: [RunResult], calibrations: [Calibration], passes: Side) -> F64 {
  results.sum(each => largest_or_zero(losses(each, calibrations, passes)))
}

fn of_run(run: RunResult, calibrations: [Calibration], passes: Side) -> Amount {
  claim identical(result, largest_or_zero(losses(run, calibrations, passes)))

  :corrected(used) = run.standing else panic("every run was corrected")
  var largest = 0.0
  for done, at in used.drift.full {
    invariant identical(largest, largest_or_zero(losses(run, calibrations, passes)[..done]))

    rise = change(calibrations[at], used, run.sensors.singles)
      + groups_change(calibrations[at], used, run.sensors.groups)
    loss = if passes is :above { -rise } else { rise }
    if loss > largest { largest = loss }
  }

  largest
}

// The readout may have been different for each run, so one's gain doesn't make up another's loss.
pub fn of_test(results: [RunResult], calibrations: [Calibration], passes: Side) -> Amount {
  claim identical(result, owed(results, calibrations, passes))

  var sum = 0.0
  for run in results { sum += of_run(run, calibrations, passes) }

  sum
}
