// What calibration shots say about the readout.
import ./crosstalk { Gap }
import ./instant { Instant }
import ./method
import ./moments { Moments }
import ./sensors { Group, Sensors }

// Both ends are included.
pub data Period { from: Instant, until: Instant } where from <= until

pub fn Period.covers(self, other: Period) -> Bool { @from <= other.from and other.until <= @until }

// `count` of some shots were read in one way. For a qubit's error rate that's as the other state,
// and for a group's share it's as one outcome, which may be the right one.
pub data Rate { count: Int, shots: Int } where 0 <= count <= shots and shots > 0

pub fn Rate.value(self) -> F64 { F64(@count) / F64(@shots) }

pub fn Rate.variance(self) -> F64 {
  claim identical(result, method.rate_variance(self))

  // No rate counts as certain, even if none of its shots was misread, or all of them were.
  claim result > 0.0 and result.is_finite()

  proof method.rate_is_never_certain(self)
  rate = @value()
  centered = Moments { shots: F64(@shots), mean: rate - 0.5, squares: F64(@count) * (1.0 - rate) }
  centered.variance_of_mean(0.5)
}

// The error rates of one qubit, when it's prepared in 0 and when it's prepared in 1.
pub data Readout { zero: Rate, one: Rate }

// The share of a qubit's signal that survives being read.
pub fn Readout.contrast(self) -> F64 { 1.0 - @zero.value() - @one.value() }

const usable_sigmas = 5.0

// A correction divides by the contrast, so that has to be clearly above zero.
pub fn Readout.is_usable(self) -> Bool {
  claim result == method.tells_0_from_1(self)

  // A correction never divides by zero, or turns a correlation's sign around.
  claim if result { @contrast() > 0.0 }

  @contrast() > usable_sigmas * (@zero.variance() + @one.variance()).sqrt()
}

// The shots of one of a group's states, with the share of them that was read as each outcome.
pub data StateReadout { shots: Int, shares: List<Rate> }

// It has an entry for each of the group's states, which is none if that wasn't prepared.
pub data GroupReadout { states: List<StateReadout?> }

pub fn GroupReadout.shots_of(self, state: Size) -> Int { @states[state]?.shots else 0 }

// If there's none, each state is read rightly more often than not, so the shares can be inverted.
pub fn GroupReadout.unclear_state(self) -> Size? {
  claim if result is some(state) {
    state < @states.size and not method.reads_clearly(@states, state)
  }

  claim every state in 0..(result else @states.size) { method.reads_clearly(@states, state) }

  for state, prepared in @states {
    of_state = prepared else return state
    right = of_state.shares[state]
    if not (right.value() - 0.5 > usable_sigmas * right.variance().sqrt()) { return state }
  }

  none
}

// `groups` is frozen because every run that it corrects has a copy. For claims, `gaps` has the
// largest sign of crosstalk for the qubits of each term of the runs that it's valid for.
pub data Calibration {
  name: Text,
  taken: Instant,
  validity: Period,
  readouts: Map<Size, Readout>,
  groups: Frozen<Map<Group, GroupReadout>> = Frozen.of(Map()),
  gaps: ProofOnly<Map<List<Size>, Gap>> = proof_only(Map()),
}

pub fn Calibration.readout(self, qubit: Size) -> Readout {
  @readouts.get(qubit) else panic("a calibration has every qubit that the test uses")
}

pub fn Calibration.group_readout(self, group: Group) -> read GroupReadout {
  @groups.get(group) else panic("a calibration has every group that the test uses")
}

// What a calibration doesn't read clearly enough to correct.
pub type Flaw = qubit(Size) | group(qubits: Group, state: Size)

// Finds the first, with a group placed by its lowest qubit.
pub fn Calibration.flaw(self, sensors: Sensors) -> Flaw? {
  claim (result is none) == method.is_usable_for_all(self, sensors)
  claim if result is some(flaw) { method.is_flaw(flaw, self, sensors) }

  single = sensors.singles.first_where(qubit => not @readout(qubit).is_usable())
  for group in sensors.groups {
    if single is some(qubit) and qubit < group[0] { break }
    if @group_readout(group).unclear_state() is some(state) { return :group(group, state) }
  }

  :qubit(try single)
}
