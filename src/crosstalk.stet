// Detects sensors that aren't misread independently, from the parities of a calibration's shots.
import ./calibration { GroupReadout, Rate, Readout }
import ./method
import ./sensors { Group }

// How far one prepared state's share of wrong parities for these qubits is from the predicted
// share. `sigmas` can't be NaN, which would be over no limit.
pub data Gap { qubits: List<Size>, prepared: Text, sigmas: F64 } where sigmas >= 0.0

// A gap, and the name of the calibration that has it.
pub data Finding { calibration: Text, gap: Gap }

// The share of shots in which independent sensors would flip an odd number of these qubits.
fn predicted(
  qubits: [Size],
  prepared: Str,
  readouts: Map<Size, Readout>,
  shares: Map<Group, GroupReadout>,
) -> F64 {
  claim identical(result, method.independent_share(qubits, prepared, readouts, shares))
  claim 0.0 <= result <= 1.0

  var groups = List<Group>()
  for group, _ in shares {
    invariant groups == shares.keys()[..shares.size - _rest.size()]
      .filter(each => each.any(qubit => qubits.has(qubit)))

    if group.any(qubit => qubits.has(qubit)) { groups.push(group) }
  }

  singles = qubits.filter(qubit => not groups.any(group => group.has(qubit)))
  (
    1.0
      - surviving(singles, prepared, readouts) * surviving_groups(qubits, prepared, groups, shares)
  ) / 2.0
}

fn surviving(qubits: [Size], prepared: Str, readouts: Map<Size, Readout>) -> F64 {
  claim identical(result, method.surviving(qubits, prepared, readouts)) and -1.0 <= result <= 1.0

  var correlation = 1.0
  for done, qubit in qubits {
    invariant identical(correlation, method.surviving(qubits[..done], prepared, readouts))
    invariant -1.0 <= correlation <= 1.0

    readout = readouts.get(qubit) else panic("a calibration has every qubit that the test uses")
    rate = if prepared[qubit] == '1' { readout.one } else { readout.zero }
    proof method.rate_is_never_certain(rate)
    correlation *= 1.0 - 2.0 * rate.value()
  }

  correlation
}

fn surviving_groups(
  qubits: [Size],
  prepared: Str,
  groups: [Group],
  shares: Map<Group, GroupReadout>,
) -> F64 {
  claim identical(result, method.surviving_groups(qubits, prepared, groups, shares))
  claim -1.0 <= result <= 1.0

  var correlation = 1.0
  for done, group in groups {
    invariant identical(
      correlation,
      method.surviving_groups(qubits, prepared, groups[..done], shares),
    )
    invariant -1.0 <= correlation <= 1.0

    readout = shares.get(group) else panic("a calibration has every group that the test uses")
    rate = wrong_rate(qubits, prepared, group, readout)
    proof method.rate_is_never_certain(rate)
    correlation *= 1.0 - 2.0 * rate.value()
  }

  correlation
}

// How often the group's part of these qubits has the wrong parity, in the state that was prepared.
fn wrong_rate(qubits: [Size], prepared: Str, group: Group, readout: GroupReadout) -> Rate {
  claim identical(method.share(result), method.wrong_share(qubits, prepared, group, readout.states))

  state = sensors.state_in(group, prepared)
  mask = sensors.number_of(group.map(qubit => qubits.has(qubit)))
  of_state = readout.states[state] else panic("a calibration has the states that it prepared")
  var errors = 0
  for outcome, share in of_state.shares {
    invariant errors == method.wrong_shots(of_state.shares[..outcome], state, mask)

    if ((outcome ^ state) & mask).count_ones() % 2 == 1 { errors += share.count }
  }

  Rate { count: errors, shots: of_state.shots }
}

// `odd` of the prepared state's `shots` had an odd parity for these qubits.
pub fn gap(
  qubits: [Size],
  prepared: Str,
  odd: Int,
  shots: Int,
  readouts: Map<Size, Readout>,
  shares: Map<Group, GroupReadout>,
) -> Gap {
  claim result.qubits == qubits and result.prepared == prepared
  claim method.is_gap(result.sigmas, qubits, prepared, odd, shots, readouts, shares)

  is_prepared_odd = qubits.count(qubit => prepared[qubit] == '1') % 2 == 1
  wrong = Rate { count: if is_prepared_odd { shots - odd } else { odd }, shots }
  distance = (wrong.value() - predicted(qubits, prepared, readouts, shares)).abs()
  Gap { qubits, prepared, sigmas: distance / wrong.variance().sqrt() }
}
