// Reads an experiment's calibrations from their files, and shows each to the search for crosstalk.
import ./calibration { Calibration }
import ./calibration_gaps { gaps_from, has_gaps_from }
import ./crosstalk_search { Search }
import ./dataset { Dataset }
import ./experiment { CalibrationEntry, Experiment }
import ./formula { Term }
import ./method
import ./pooling { has_rates_from, has_shares_from, readouts_from, shares_from }
import ./preparations
import ./sensors { Group, Sensors }
import ./shot_file

pub spec fn are_read_from(calibrations: [Calibration], entries: [CalibrationEntry]) -> Bool {
  method.are_as_declared(calibrations, entries) and every i, entry in entries {
    any read_next(_, _, _, given, _, _) returned found {
      given == entry and identical(found, calibrations[i])
    }
  }
}

// Each has rates and shares for the qubits that the terms name, and for the whole of their groups.
pub fn read_all(
  edit files: Dataset,
  edit search: Search,
  record: Experiment,
  terms: [Term],
) -> List<Calibration> {
  proved require search.has_searched([])
  claim if succeeds {
    are_read_from(result, record.calibrations) and search.has_searched(result)
  }

  claim identical(search.planned, old search.planned)

  named = shot_file.select(terms.map(term => copy term.qubits)).qubits
  groups = Sensors(named, record.read_together).groups
  qubits = shot_file.select([named, groups.flat_map(group => copy group)]).qubits
  var calibrations = List<Calibration>()
  for entry in record.calibrations {
    next = read_next(edit files, edit search, calibrations, entry, qubits, groups)
    calibrations.push(next)
  }

  calibrations
}

// Reads the calibration that comes after `earlier`.
fn read_next(
  edit files: Dataset,
  edit search: Search,
  earlier: [Calibration],
  entry: CalibrationEntry,
  qubits: [Size],
  groups: [Group],
) -> Calibration {
  proved require search.has_searched(earlier)
  proved require every j, qubit in qubits {
    every i in 0..j { qubits[i] != qubit }
  }

  claim if succeeds {
    method.is_as_declared(result, entry) and search.has_searched(earlier + [result])
  }

  claim identical(search.planned, old search.planned)

  // Its rates and gaps come from the shot-by-shot counts of its own files, and of all of them.
  claim if succeeds {
    any preparations.count_all(_, _, _, _, sets) returned counted {
      has_rates_from(result.readouts, counted, qubits)
        and has_shares_from(result.groups.value, counted, groups)
        and has_gaps_from(result.gaps, counted, sets, result.readouts, result.groups.value)
        and preparations.are_counts_of(counted, entry.preparations, qubits, groups, sets)
    }
  }

  sets = search.sets_within(entry.validity())
  counted = preparations.count_all(edit files, entry.preparations, qubits, groups, sets)
  readouts = readouts_from(entry.name, counted, qubits)
  shares = shares_from(counted, groups)
  gaps = gaps_from(counted, sets, readouts, shares)
  next = Calibration {
    name: entry.name,
    taken: entry.taken,
    validity: entry.validity(),
    readouts,
    groups: Frozen.of(shares),
    gaps: proof_only(gaps),
  }

  search.add(earlier, next, gaps)
  next
}
