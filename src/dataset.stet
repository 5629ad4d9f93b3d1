// Opens the shot files that an experiment names, and counts its calibrations' errors.
import io
import parallel
import ./calibration { Calibration, GroupReadout, Rate, Readout, Tally }
import ./counting { add_counts }
import ./crosstalk { Gap }
import ./experiment { CalibrationEntry, Preparation }
import ./method
import ./packing { Positive }
import ./parity
import ./refusal { refusal }
import ./sensors { Group, state_in }
import ./shot_by_shot { odd_in_file, planes_in }
import ./shot_file { ShotFile }

// `opened` has each file's name, by its device and inode.
pub type Dataset { folder: Path, qubits: Size, opened: Map<(Int, Int), Text> }

pub fn Dataset.new(folder: Path, qubits: Size) -> Dataset {
  Dataset { folder, qubits, opened: Map() }
}

// A file can be opened only once, under any name. Uncertainties are added as if no two runs or
// preparations shared their shots, and would be too small if they did.
pub fn Dataset.open(edit self, name: Str) -> ShotFile {
  claim if succeeds {
    not (old @opened).has((result.stat.device, result.stat.inode))
      and @opened.has((result.stat.device, result.stat.inode))
  }

  claim every identity, _ in old @opened { @opened.has(identity) }
  claim if succeeds { result.header.qubits == @qubits }

  path = @folder.resolve_inside(name) catch e {
    fail refusal("{name} isn't inside the experiment's folder: {e}")
  }

  file = ShotFile.new(io.open(path))
  if file.header.qubits != @qubits {
    fail refusal("{name} has {file.header.qubits} qubits, but the experiment has {@qubits}")
  }

  identity = (file.stat.device, file.stat.inode)
  if @opened.get(identity) is some(earlier) {
    fail refusal("{name}: these shots were already used, as {earlier}")
  }

  @opened[identity] = name
  file
}

// One preparation's shots, with the number of them that read 1 for each qubit of interest, the
// number with each outcome of each group, and the number that are odd for each set of interest.
data Counted {
  prepared: Text,
  shots: Positive,
  ones: List<Int>,
  outcomes: List<List<Int>>,
  odd: List<Int>,
}

spec fn Counted.is_of(
  self,
  preparation: Preparation,
  qubits: [Size],
  groups: [Group],
  sets: [List<Size>],
) -> Bool {
  @prepared == preparation.prepared
    and any Dataset.open(_, name) returned file {
      name == preparation.file
        and @has_counts_of(file, qubits)
        and @has_outcomes_of(file, groups)
        and @has_parities_of(file, sets)
    }
}

spec fn Counted.has_counts_of(self, file: ShotFile, qubits: [Size]) -> Bool {
  @shots == file.header.shots and @ones.size == qubits.size and every contents: List<u8> {
    every i, qubit in qubits {
      if file.holds(contents) {
        @ones[i] == odd_in_file(contents, file.header.shots, [qubit])
      }
    }
  }
}

spec fn Counted.has_outcomes_of(self, file: ShotFile, groups: [Group]) -> Bool {
  @outcomes.size == groups.size and every contents: List<u8> {
    every i, group in groups {
      if file.holds(contents) {
        parity.are_outcome_counts(
          @outcomes[i],
          planes_in(contents, file.header.shots, group.reversed()),
          file.header.shots,
        )
      }
    }
  }
}

spec fn Counted.has_parities_of(self, file: ShotFile, sets: [List<Size>]) -> Bool {
  @odd.size == sets.size and every contents: List<u8> {
    every i, set in sets {
      if file.holds(contents) { @odd[i] == odd_in_file(contents, file.header.shots, set) }
    }
  }
}

fn Dataset.count(
  edit self,
  preparation: Preparation,
  qubits: [Size],
  groups: [Group],
  sets: [List<Size>],
) -> Counted {
  claim if succeeds { result.is_of(preparation, qubits, groups, sets) }

  file = @open(preparation.file)
  singles: List<List<Size>> = qubits.map(qubit => [qubit])
  counts = file.count_odd(singles + sets)
  counted = Counted {
    prepared: preparation.prepared,
    shots: file.header.shots,
    ones: counts[..qubits.size],
    outcomes: groups.map(group => file.count_outcomes(group.reversed())),
    odd: counts[qubits.size..],
  }

  prove counted.has_counts_of(file, qubits)
  prove counted.has_outcomes_of(file, groups)
  prove counted.has_parities_of(file, sets)
  counted
}

// The rate has the shots of every preparation with this digit for the qubit, and their misreadings.
spec fn pools(rate: Rate, counted: [Counted], qubit: Size, index: Size, digit: u8) -> Bool {
  matching = counted.filter(each => each.prepared.bytes.get(qubit) == digit)
  ones = matching.sum(each => each.ones.get(index) else 0)
  rate.shots == matching.sum(each => each.shots)
    and rate.errors == if digit == '0' { ones } else { rate.shots - ones }
}

spec fn has_rates_from(readouts: Map<Size, Readout>, counted: [Counted], qubits: [Size]) -> Bool {
  every index, qubit in qubits {
    readouts.get(qubit) is some(readout)
      and pools(readout.zero, counted, qubit, index, '0')
      and pools(readout.one, counted, qubit, index, '1')
  }
}

// It has the shots of every preparation of this state of the group, and their outcomes.
spec fn pools_state(
  pooled: Tally?,
  counted: [Counted],
  group: Group,
  index: Size,
  state: Int,
) -> Bool {
  matching = counted.filter(each => method.state_in(group, each.prepared) == state)
  tally = pooled else return matching.is_empty()
  tally.shots == matching.sum(each => each.shots)
    and tally.shares.size == 1 << group.size
    and every outcome, share in tally.shares {
      share.shots == tally.shots
        and share.errors == matching.sum(each => each.outcomes.get(index)?.get(outcome) else 0)
    }
}

spec fn pools_states(readout: GroupReadout, counted: [Counted], group: Group, index: Size) -> Bool {
  readout.tallies.size == 1 << group.size
    and every state, tally in readout.tallies { pools_state(tally, counted, group, index, state) }
}

spec fn has_shares_from(
  readouts: Map<Group, GroupReadout>,
  counted: [Counted],
  groups: [Group],
) -> Bool {
  (every group in groups { readouts.has(group) }) and every group, readout in readouts {
    any index, each in groups {
      each == group and pools_states(readout, counted, group, index)
    }
  }
}

// It's one prepared state's gap for sets[index], and no other state has a larger one.
spec fn is_largest_gap(
  gap: Gap,
  counted: [Counted],
  index: Size,
  readouts: Map<Size, Readout>,
  shares: Map<Group, GroupReadout>,
) -> Bool {
  is_real = any each in counted {
    gap.prepared == each.prepared
      and is_gap_of(gap.sigmas, gap.qubits, each.prepared, counted, index, readouts, shares)
  }

  is_real and every each in counted {
    any sigmas: F64 {
      is_gap_of(sigmas, gap.qubits, each.prepared, counted, index, readouts, shares)
        and sigmas <= gap.sigmas
    }
  }
}

// It goes by the shots of every preparation of exactly this state.
spec fn is_gap_of(
  sigmas: F64,
  set: [Size],
  prepared: Str,
  counted: [Counted],
  index: Size,
  readouts: Map<Size, Readout>,
  shares: Map<Group, GroupReadout>,
) -> Bool {
  matching = counted.filter(each => each.prepared == prepared)
  odd = matching.sum(each => each.odd.get(index) else 0)
  method.is_gap(sigmas, set, prepared, odd, matching.sum(each => each.shots), readouts, shares)
}

spec fn has_gaps_from(
  gaps: Map<List<Size>, Gap>,
  counted: [Counted],
  sets: [List<Size>],
  readouts: Map<Size, Readout>,
  shares: Map<Group, GroupReadout>,
) -> Bool {
  every set, gap in gaps {
    gap.qubits == set and any index, each in sets {
      each == set and is_largest_gap(gap, counted, index, readouts, shares)
    }
  }
}

pub spec fn is_as_declared(found: Calibration, entry: CalibrationEntry) -> Bool {
  found.name == entry.name
    and found.taken == entry.taken
    and found.validity.from == entry.valid_from
    and found.validity.until == entry.valid_until
}

// Pools all the preparations that put each qubit and group in each state. It also returns the
// largest gap for each of `sets`.
pub fn Dataset.calibrate(
  edit self,
  entry: CalibrationEntry,
  qubits: [Size],
  groups: [Group],
  sets: [List<Size>],
) -> (Calibration, Map<List<Size>, Gap>) {
  proved require every j, qubit in qubits {
    every i in 0..j { qubits[i] != qubit }
  }

  claim if succeeds {
    is_as_declared(result.0, entry) and identical(result.0.gaps, result.1)
  }

  // Its rates and gaps come from the shot-by-shot counts of its own files, and of all of them.
  claim if succeeds {
    any readouts_from(_, counted, _) returned _ {
      has_rates_from(result.0.readouts, counted, qubits)
        and has_shares_from(result.0.groups.value, counted, groups)
        and has_gaps_from(result.1, counted, sets, result.0.readouts, result.0.groups.value)
        and counted.size == entry.preparations.size
        and every i, each in counted { each.is_of(entry.preparations[i], qubits, groups, sets) }
    }
  }

  var counted = List<Counted>()
  for preparation in entry.preparations {
    invariant every i, each in counted {
      i < entry.preparations.size and each.is_of(entry.preparations[i], qubits, groups, sets)
    }

    counted.push(@count(preparation, qubits, groups, sets))
  }

  readouts = readouts_from(entry.name, counted, qubits)
  shares = shares_from(counted, groups)
  gaps = gaps_from(counted, sets, readouts, shares)
  (
    Calibration { ..entry.unread(), readouts, groups: Frozen.of(shares), gaps: proof_only(gaps) },
    gaps,
  )
}

fn gaps_from(
  counted: [Counted],
  sets: [List<Size>],
  readouts: Map<Size, Readout>,
  shares: Map<Group, GroupReadout>,
) -> Map<List<Size>, Gap> {
  claim has_gaps_from(result, counted, sets, readouts, shares)

  states = counted.group_by(each => copy each.prepared).values()
  unpooled: ProofOnly<List<Counted>> = proof_only(counted)
  found = parallel.filled_by(
    sets.size,
    index => largest_gap(states, sets[index], index, readouts, shares, unpooled),
  )
  var gaps = Map<List<Size>, Gap>()
  for index, set in sets {
    invariant has_gaps_from(gaps, counted, sets, readouts, shares)

    prove found[index].qubits == set
      and is_largest_gap(found[index], counted, index, readouts, shares)
    gaps[set] = found[index]
  }

  gaps
}

// Each of `states` has all the preparations of one state, and each state that was prepared is
// there.
spec fn are_by_state(states: [List<Counted>], counted: [Counted]) -> Bool {
  (every alike in states {
    alike.size > 0 and alike == counted.filter(each => each.prepared == alike[0].prepared)
  })
    and every each in counted {
      any alike in states { alike.size > 0 and alike[0].prepared == each.prepared }
    }
}

// `index` is the set's place in `odd`.
fn largest_gap(
  states: [List<Counted>],
  set: [Size],
  index: Size,
  readouts: Map<Size, Readout>,
  shares: Map<Group, GroupReadout>,
  counted: ProofOnly<List<Counted>>,
) -> Gap {
  proved require are_by_state(states, counted)
  claim result.qubits == set and is_largest_gap(result, counted, index, readouts, shares)

  gaps = states.map(alike => pooled_gap(alike, set, index, readouts, shares))
  prove every i, gap in gaps {
    gap.qubits == set
      and gap.prepared == states[i][0].prepared
      and is_gap_of(gap.sigmas, set, gap.prepared, counted, index, readouts, shares)
  }

  gaps.max_by(gap => gap.sigmas) else panic("a calibration with rates has preparations")
}

// These are preparations of one state.
fn pooled_gap(
  alike: [Counted],
  set: [Size],
  index: Size,
  readouts: Map<Size, Readout>,
  shares: Map<Group, GroupReadout>,
) -> Gap {
  claim result.qubits == set and result.prepared == alike[0].prepared
  claim method.is_gap(
    result.sigmas,
    set,
    result.prepared,
    alike.sum(each => each.odd.get(index) else 0),
    alike.sum(each => each.shots),
    readouts,
    shares,
  )

  var odd = 0, shots = 0
  for each in alike {
    odd += each.odd[index]
    shots += each.shots
  }

  crosstalk.gap(set, alike[0].prepared, odd, shots, readouts, shares)
}

fn readouts_from(name: Str, counted: [Counted], qubits: [Size]) -> Map<Size, Readout> {
  proved require every j, qubit in qubits {
    every i in 0..j { qubits[i] != qubit }
  }

  claim if succeeds { has_rates_from(result, counted, qubits) }

  var readouts = Map<Size, Readout>()
  for index, qubit in qubits {
    invariant has_rates_from(readouts, counted, qubits[..index])

    (some(zero), some(one)) = (
      pooled_rate(counted, qubit, index, '0'),
      pooled_rate(counted, qubit, index, '1'),
    ) else fail refusal("calibration {name} has to prepare qubit {qubit} in both 0 and 1")

    readouts[qubit] = Readout { zero, one }
  }

  readouts
}

// `index` is the qubit's place in `ones`. Returns none if it was never prepared in this state.
fn pooled_rate(counted: [Counted], qubit: Size, index: Size, state: u8) -> Rate? {
  claim if result is some(rate) { pools(rate, counted, qubit, index, state) }

  var errors = 0, shots = 0
  for each in counted {
    if each.prepared[qubit] != state { continue }
    errors += if state == '0' { each.ones[index] } else { each.shots - each.ones[index] }
    shots += each.shots
  }

  if shots == 0 { none } else { Rate { errors, shots } }
}

fn shares_from(counted: [Counted], groups: [Group]) -> Map<Group, GroupReadout> {
  claim has_shares_from(result, counted, groups)

  var readouts = Map<Group, GroupReadout>()
  for index, group in groups { readouts[group] = pooled_states(counted, group, index) }

  readouts
}

// `index` is the group's place in `outcomes`.
fn pooled_states(counted: [Counted], group: Group, index: Size) -> GroupReadout {
  claim pools_states(result, counted, group, index)

  GroupReadout {
    tallies: List.filled_by(1 << group.size, state => pooled_state(counted, group, index, state)),
  }
}

fn pooled_state(counted: [Counted], group: Group, index: Size, state: Int) -> Tally? {
  claim pools_state(result, counted, group, index, state)

  var shots = 0, counts = List.filled(1 << group.size, 0)
  for done, each in counted {
    spec matching = counted[..done].filter(other => method.state_in(group, other.prepared) == state)

    invariant shots == matching.sum(other => other.shots) and (shots == 0) == matching.is_empty()
    invariant counts.size == 1 << group.size and every outcome, count in counts {
      count == matching.sum(other => other.outcomes.get(index)?.get(outcome) else 0)
    }

    if state_in(group, each.prepared) != state { continue }
    add_counts(edit counts, each.outcomes[index])
    shots += each.shots
  }

  if shots == 0 { return none }
  Tally { shots, shares: counts.map(errors => Rate { errors, shots }) }
}
