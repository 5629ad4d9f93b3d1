// Finds one calibration's largest gap for each set of qubits, over all the states that it prepared.
import parallel
import ./calibration { GroupReadout, Readout }
import ./crosstalk { Gap }
import ./method
import ./preparations { Counted }
import ./sensors { Group }

// It's one prepared state's gap for sets[index], and no other state has a larger one.
spec fn is_largest_gap(
  gap: Gap,
  counted: [Counted],
  index: Size,
  readouts: Map<Size, Readout>,
  shares: Map<Group, GroupReadout>,
) -> Bool {
  is_real = any each in counted {
    gap.prepared == each.prepared
      and is_gap_of(gap.sigmas, gap.qubits, each.prepared, counted, index, readouts, shares)
  }

  is_real and every each in counted {
    any sigmas: F64 {
      is_gap_of(sigmas, gap.qubits, each.prepared, counted, index, readouts, shares)
        and sigmas <= gap.sigmas
    }
  }
}

// It goes by the shots of every preparation of exactly this state.
spec fn is_gap_of(
  sigmas: F64,
  set: [Size],
  prepared: Str,
  counted: [Counted],
  index: Size,
  readouts: Map<Size, Readout>,
  shares: Map<Group, GroupReadout>,
) -> Bool {
  matching = counted.filter(each => each.prepared == prepared)
  odd = matching.sum(each => each.odd.get(index) else 0)
  method.is_gap(sigmas, set, prepared, odd, matching.sum(each => each.shots), readouts, shares)
}

pub spec fn has_gaps_from(
  gaps: Map<List<Size>, Gap>,
  counted: [Counted],
  sets: [List<Size>],
  readouts: Map<Size, Readout>,
  shares: Map<Group, GroupReadout>,
) -> Bool {
  every set, gap in gaps {
    gap.qubits == set and any index, each in sets {
      each == set and is_largest_gap(gap, counted, index, readouts, shares)
    }
  }
}

pub fn gaps_from(
  counted: [Counted],
  sets: [List<Size>],
  readouts: Map<Size, Readout>,
  shares: Map<Group, GroupReadout>,
) -> Map<List<Size>, Gap> {
  claim has_gaps_from(result, counted, sets, readouts, shares)

  states = counted.group_by(each => copy each.prepared).values()
  unpooled: ProofOnly<List<Counted>> = proof_only(counted)
  found = parallel.filled_by(
    sets.size,
    index => largest_gap(states, sets[index], index, readouts, shares, unpooled),
  )
  var gaps = Map<List<Size>, Gap>()
  for index, set in sets {
    invariant has_gaps_from(gaps, counted, sets, readouts, shares)

    prove found[index].qubits == set
      and is_largest_gap(found[index], counted, index, readouts, shares)
    gaps[set] = found[index]
  }

  gaps
}

// Each of `states` has all the preparations of one state, and each state that was prepared is
// there.
spec fn are_by_state(states: [List<Counted>], counted: [Counted]) -> Bool {
  (every alike in states {
    alike.size > 0 and alike == counted.filter(each => each.prepared == alike[0].prepared)
  })
    and every each in counted {
      any alike in states { alike.size > 0 and alike[0].prepared == each.prepared }
    }
}

// `index` is the set's place in `odd`.
fn largest_gap(
  states: [List<Counted>],
  set: [Size],
  index: Size,
  readouts: Map<Size, Readout>,
  shares: Map<Group, GroupReadout>,
  counted: ProofOnly<List<Counted>>,
) -> Gap {
  proved require are_by_state(states, counted)
  claim result.qubits == set and is_largest_gap(result, counted, index, readouts, shares)

  gaps = states.map(alike => pooled_gap(alike, set, index, readouts, shares))
  prove every i, gap in gaps {
    gap.qubits == set
      and gap.prepared == states[i][0].prepared
      and is_gap_of(gap.sigmas, set, gap.prepared, counted, index, readouts, shares)
  }

  gaps.max_by(gap => gap.sigmas) else panic("a calibration with rates has preparations")
}

// These are preparations of one state.
fn pooled_gap(
  alike: [Counted],
  set: [Size],
  index: Size,
  readouts: Map<Size, Readout>,
  shares: Map<Group, GroupReadout>,
) -> Gap {
  claim result.qubits == set and result.prepared == alike[0].prepared
  claim method.is_gap(
    result.sigmas,
    set,
    result.prepared,
    alike.sum(each => each.odd.get(index) else 0),
    alike.sum(each => each.shots),
    readouts,
    shares,
  )

  var odd = 0, shots = 0
  for each in alike {
    odd += each.odd[index]
    shots += each.shots
  }

  crosstalk.gap(set, alike[0].prepared, odd, shots, readouts, shares)
}
