// Pools the counts of a calibration's preparations into each qubit's rates and each group's shares.
import ./calibration { GroupReadout, Rate, Readout, StateReadout }
import ./counting { add_counts }
import ./method
import ./preparations { Counted }
import ./refusal { refusal }
import ./sensors { Group, state_in }

// The rate has the shots of every preparation with this digit for the qubit, and their misreadings.
spec fn pools(rate: Rate, counted: [Counted], qubit: Size, index: Size, digit: u8) -> Bool {
  matching = counted.filter(each => each.prepared.bytes.get(qubit) == digit)
  ones = matching.sum(each => each.ones.get(index) else 0)
  rate.shots == matching.sum(each => each.shots)
    and rate.count == if digit == '0' { ones } else { rate.shots - ones }
}

pub spec fn has_rates_from(
  readouts: Map<Size, Readout>,
  counted: [Counted],
  qubits: [Size],
) -> Bool {
  every index, qubit in qubits {
    readouts.get(qubit) is some(readout)
      and pools(readout.zero, counted, qubit, index, '0')
      and pools(readout.one, counted, qubit, index, '1')
  }
}

// It has the shots of every preparation of this state of the group, and their outcomes.
spec fn pools_state(
  pooled: StateReadout?,
  counted: [Counted],
  group: Group,
  index: Size,
  state: Int,
) -> Bool {
  matching = counted.filter(each => method.state_in(group, each.prepared) == state)
  of_state = pooled else return matching.is_empty()
  of_state.shots == matching.sum(each => each.shots)
    and of_state.shares.size == 1 << group.size
    and every outcome, share in of_state.shares {
      share.shots == of_state.shots
        and share.count == matching.sum(each => each.outcomes.get(index)?.get(outcome) else 0)
    }
}

spec fn pools_states(readout: GroupReadout, counted: [Counted], group: Group, index: Size) -> Bool {
  readout.states.size == 1 << group.size and every state, of_state in readout.states {
    pools_state(of_state, counted, group, index, state)
  }
}

pub spec fn has_shares_from(
  readouts: Map<Group, GroupReadout>,
  counted: [Counted],
  groups: [Group],
) -> Bool {
  (every group in groups { readouts.has(group) }) and every group, readout in readouts {
    any index, each in groups {
      each == group and pools_states(readout, counted, group, index)
    }
  }
}

pub fn readouts_from(name: Str, counted: [Counted], qubits: [Size]) -> Map<Size, Readout> {
  proved require every j, qubit in qubits {
    every i in 0..j { qubits[i] != qubit }
  }

  claim if succeeds { has_rates_from(result, counted, qubits) }

  var readouts = Map<Size, Readout>()
  for index, qubit in qubits {
    invariant has_rates_from(readouts, counted, qubits[..index])

    (some(zero), some(one)) = (
      pooled_rate(counted, qubit, index, '0'),
      pooled_rate(counted, qubit, index, '1'),
    ) else fail refusal("calibration {name} has to prepare qubit {qubit} in both 0 and 1")

    readouts[qubit] = Readout { zero, one }
  }

  readouts
}

// `index` is the qubit's place in `ones`. Returns none if it was never prepared in this state.
fn pooled_rate(counted: [Counted], qubit: Size, index: Size, state: u8) -> Rate? {
  claim if result is some(rate) { pools(rate, counted, qubit, index, state) }

  var errors = 0, shots = 0
  for each in counted {
    if each.prepared[qubit] != state { continue }
    errors += if state == '0' { each.ones[index] } else { each.shots - each.ones[index] }
    shots += each.shots
  }

  if shots == 0 { none } else { Rate { count: errors, shots } }
}

pub fn shares_from(counted: [Counted], groups: [Group]) -> Map<Group, GroupReadout> {
  claim has_shares_from(result, counted, groups)

  var readouts = Map<Group, GroupReadout>()
  for index, group in groups { readouts[group] = pooled_states(counted, group, index) }

  readouts
}

// `index` is the group's place in `outcomes`.
fn pooled_states(counted: [Counted], group: Group, index: Size) -> GroupReadout {
  claim pools_states(result, counted, group, index)

  GroupReadout {
    states: List.filled_by(1 << group.size, state => pooled_state(counted, group, index, state)),
  }
}

fn pooled_state(counted: [Counted], group: Group, index: Size, state: Int) -> StateReadout? {
  claim pools_state(result, counted, group, index, state)

  var shots = 0, counts = List.filled(1 << group.size, 0)
  for done, each in counted {
    spec matching = counted[..done].filter(other => method.state_in(group, other.prepared) == state)

    invariant shots == matching.sum(other => other.shots) and (shots == 0) == matching.is_empty()
    invariant counts.size == 1 << group.size and every outcome, count in counts {
      count == matching.sum(other => other.outcomes.get(index)?.get(outcome) else 0)
    }

    if state_in(group, each.prepared) != state { continue }
    add_counts(edit counts, each.outcomes[index])
    shots += each.shots
  }

  if shots == 0 { return none }
  StateReadout { shots, shares: counts.map(count => Rate { count, shots }) }
}
