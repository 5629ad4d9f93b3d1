// Counts all that's needed from a calibration's files, each of which is opened only once.
import ./dataset { Dataset }
import ./experiment { Preparation }
import ./packing { Positive }
import ./parity
import ./sensors { Group }
import ./shot_by_shot { odd_in_file, planes_in }
import ./shot_file { ShotFile }

// One preparation's shots, with the number of them that read 1 for each qubit of interest, the
// number with each outcome of each group, and the number that are odd for each set of interest.
pub data Counted {
  prepared: Text,
  shots: Positive,
  ones: List<Int>,
  outcomes: List<List<Int>>,
  odd: List<Int>,
}

spec fn Counted.is_of(
  self,
  preparation: Preparation,
  qubits: [Size],
  groups: [Group],
  sets: [List<Size>],
) -> Bool {
  @prepared == preparation.prepared
    and any Dataset.open(_, name) returned file {
      name == preparation.file
        and @has_counts_of(file, qubits)
        and @has_outcomes_of(file, groups)
        and @has_parities_of(file, sets)
    }
}

spec fn Counted.has_counts_of(self, file: ShotFile, qubits: [Size]) -> Bool {
  @shots == file.header.shots and @ones.size == qubits.size and every contents: List<u8> {
    every i, qubit in qubits {
      if file.holds(contents) {
        @ones[i] == odd_in_file(contents, file.header.shots, [qubit])
      }
    }
  }
}

spec fn Counted.has_outcomes_of(self, file: ShotFile, groups: [Group]) -> Bool {
  @outcomes.size == groups.size and every contents: List<u8> {
    every i, group in groups {
      if file.holds(contents) {
        parity.are_outcome_counts(
          @outcomes[i],
          planes_in(contents, file.header.shots, group.reversed()),
          file.header.shots,
        )
      }
    }
  }
}

spec fn Counted.has_parities_of(self, file: ShotFile, sets: [List<Size>]) -> Bool {
  @odd.size == sets.size and every contents: List<u8> {
    every i, set in sets {
      if file.holds(contents) { @odd[i] == odd_in_file(contents, file.header.shots, set) }
    }
  }
}

fn count(
  edit files: Dataset,
  preparation: Preparation,
  qubits: [Size],
  groups: [Group],
  sets: [List<Size>],
) -> Counted {
  claim if succeeds { result.is_of(preparation, qubits, groups, sets) }

  file = files.open(preparation.file)
  singles: List<List<Size>> = qubits.map(qubit => [qubit])
  counts = file.count_odd(singles + sets)
  counted = Counted {
    prepared: preparation.prepared,
    shots: file.header.shots,
    ones: counts[..qubits.size],
    outcomes: groups.map(group => file.count_outcomes(group.reversed())),
    odd: counts[qubits.size..],
  }

  prove counted.has_counts_of(file, qubits)
  prove counted.has_outcomes_of(file, groups)
  prove counted.has_parities_of(file, sets)
  counted
}

pub spec fn are_counts_of(
  counted: [Counted],
  preparations: [Preparation],
  qubits: [Size],
  groups: [Group],
  sets: [List<Size>],
) -> Bool {
  counted.size == preparations.size
    and every i, each in counted { each.is_of(preparations[i], qubits, groups, sets) }
}

pub fn count_all(
  edit files: Dataset,
  preparations: [Preparation],
  qubits: [Size],
  groups: [Group],
  sets: [List<Size>],
) -> List<Counted> {
  claim if succeeds { are_counts_of(result, preparations, qubits, groups, sets) }

  var counted = List<Counted>()
  for preparation in preparations {
    invariant every i, each in counted {
      i < preparations.size and each.is_of(preparations[i], qubits, groups, sets)
    }

    counted.push(count(edit files, preparation, qubits, groups, sets))
  }

  counted
}
