// Reads a calibration from its files.
import ./calibration { Calibration }
import ./crosstalk { Gap }
import ./dataset { Dataset }
import ./experiment { CalibrationEntry }
import ./calibration_gaps { gaps_from, has_gaps_from }
import ./method
import ./pooling { has_rates_from, has_shares_from, readouts_from, shares_from }
import ./preparations { Counted }
import ./sensors { Group }

// Pools all the preparations that put each qubit and group in each state. It also returns the
// largest gap for each of `sets`.
pub fn calibrate(
  edit files: Dataset,
  entry: CalibrationEntry,
  qubits: [Size],
  groups: [Group],
  sets: [List<Size>],
) -> (Calibration, Map<List<Size>, Gap>) {
  proved require every j, qubit in qubits {
    every i in 0..j { qubits[i] != qubit }
  }

  claim if succeeds {
    method.is_as_declared(result.0, entry) and identical(result.0.gaps, result.1)
  }

  // Its rates and gaps come from the shot-by-shot counts of its own files, and of all of them.
  claim if succeeds {
    any readouts_from(_, counted, _) returned _ {
      has_rates_from(result.0.readouts, counted, qubits)
        and has_shares_from(result.0.groups.value, counted, groups)
        and has_gaps_from(result.1, counted, sets, result.0.readouts, result.0.groups.value)
        and counted.size == entry.preparations.size
        and every i, each in counted { each.is_of(entry.preparations[i], qubits, groups, sets) }
    }
  }

  var counted = List<Counted>()
  for preparation in entry.preparations {
    invariant every i, each in counted {
      i < entry.preparations.size and each.is_of(entry.preparations[i], qubits, groups, sets)
    }

    counted.push(preparations.count(edit files, preparation, qubits, groups, sets))
  }

  readouts = readouts_from(entry.name, counted, qubits)
  shares = shares_from(counted, groups)
  gaps = gaps_from(counted, sets, readouts, shares)
  (
    Calibration {
      name: entry.name,
      taken: entry.taken,
      validity: entry.validity(),
      readouts,
      groups: Frozen.of(shares),
      gaps: proof_only(gaps),
    },
    gaps,
  )
}
