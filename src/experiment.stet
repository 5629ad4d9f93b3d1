// The lab's record of an experiment: its runs and its calibrations, as experiment.json gives them.
import json { Json }
import ./calibration { Period }
import ./instant { Instant }
import ./packing { Positive }
import ./refusal { refusal }
import ./sensors { Group }

pub type Name = Text where not it.is_blank(), "can't be blank"

pub data Run { name: Name, file: Text, started: Instant, ended: Instant, calibration: Text? }
  where started <= ended, "a run can't end before it starts"

Run is Json { null_is_none = false }

pub fn Run.period(self) -> Period { Period { from: @started, until: @ended } }

// Shots of a known state. `prepared` has a digit for each qubit, starting with qubit 0.
pub data Preparation { prepared: Text, file: Text }

pub data CalibrationEntry {
  name: Name,
  taken: Instant,
  valid_from: Instant,
  valid_until: Instant,
  preparations: List<Preparation>,
} where valid_from <= valid_until, "valid_until is before valid_from"

pub fn CalibrationEntry.validity(self) -> Period {
  Period { from: @valid_from, until: @valid_until }
}

pub data Experiment is Json {
  qubits: Positive,
  read_together: List<Group> = [],
  runs: List<Run>,
  calibrations: List<CalibrationEntry>,
}

// A misspelled field is an error, since skipping it could loosen a test.
pub fn decode<T: Json + Owned>(source: [u8]) -> T {
  json.decode_strict<T>(source, accepts_non_finite: false) catch e { fail refusal("{e}") }
}

pub fn first_repeat<T: Key + Copy + Owned>(items: [T]) -> T? {
  claim (result is none) == every j in 0..items.size {
    every i in 0..j { items[i] != items[j] }
  }

  var seen = Set<T>()
  for at, item in items {
    invariant every each in seen { items[..at].has(each) }

    if seen.has(item) { return item }
    seen.add(item)
  }

  none
}

pub spec fn Experiment.is_consistent(self) -> Bool {
  are_runs_distinct = every j, run in @runs {
    every i in 0..j { @runs[i].name != run.name }
  }

  are_calibrations_distinct = every j, entry in @calibrations {
    every i in 0..j {
      @calibrations[i].name != entry.name and @calibrations[i].taken != entry.taken
    }
  }

  are_runs_distinct and are_calibrations_distinct and every entry in @calibrations {
    every each in entry.preparations {
      each.prepared.size == @qubits
        and every digit in each.prepared.bytes { digit == '0' or digit == '1' }
    }
  }
}

// They name only the experiment's qubits, and none twice.
spec fn are_separate(groups: [Group], qubits: Size) -> Bool {
  named = groups.flat_map(group => group)
  every j, qubit in named {
    qubit < qubits and every i in 0..j { named[i] != qubit }
  }
}

// Puts each group's qubits in ascending order, and the groups in the order of their lowest.
fn checked_groups(written: [Group], qubits: Size) -> List<Group> {
  claim if succeeds { are_separate(result, qubits) }

  groups = written.map(group => Group(group.sorted())).sorted()
  named = groups.flat_map(group => copy group)
  if named.any(qubit => qubit >= qubits) {
    fail refusal("read_together: the experiment has only qubits 0 to {qubits - 1}")
  }

  if first_repeat(named) is some(qubit) {
    fail refusal("read_together: qubit {qubit} is named twice")
  }

  groups
}

pub fn parse(source: [u8]) -> Experiment {
  claim if succeeds { result.is_consistent() }
  claim if succeeds { are_separate(result.read_together, result.qubits) }
  claim if succeeds {
    every run in result.runs {
      if run.calibration is some(name) {
        any entry in result.calibrations { entry.name == name }
      }
    }
  }

  var experiment = decode<Experiment>(source)
  experiment.read_together = checked_groups(experiment.read_together, experiment.qubits)
  if first_repeat(experiment.runs.map(run => copy run.name)) is some(name) {
    fail refusal("two runs are named {name}")
  }

  names = experiment.calibrations.map(entry => Text(entry.name))
  if first_repeat(names) is some(name) { fail refusal("two calibrations are named {name}") }

  known = Set.of(names)
  for run in experiment.runs {
    if run.calibration is some(name) and not known.has(name) {
      fail refusal("run {run.name}: there's no calibration named \"{name}\"")
    }
  }

  // Otherwise the order of the list would decide which of them a run gets.
  if first_repeat(experiment.calibrations.map(entry => entry.taken)) is some(time) {
    fail refusal("two calibrations were taken at {time}")
  }

  for entry in experiment.calibrations {
    for preparation in entry.preparations {
      state = preparation.prepared
      if state.size != experiment.qubits or not state.bytes.all(digit => digit is '0' | '1') {
        fail refusal("calibration {entry.name}: \"{state}\" isn't a 0 or a 1 for each qubit")
      }
    }
  }

  experiment
}
