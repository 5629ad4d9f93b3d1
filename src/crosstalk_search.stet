// Reads the calibrations, and finds each run's largest gap in all those that are valid for it.
// Thousands may be valid for thousands of runs, so a calibration's gaps are found once for all of
// those runs, and then dropped.
import ./calibrating
import ./calibration { Calibration, Period }
import ./crosstalk { Finding, Gap }
import ./dataset { Dataset }
import ./experiment { CalibrationEntry }
import ./method
import ./numbering
import ./planning { PlannedRun }
import ./runs
import ./sensors { Group }

// `numbers` has the place of each term's qubits among the search's sets. `largest` is none until a
// valid calibration has been read.
pub data Watched { planned: PlannedRun, numbers: List<Size>, largest: Finding? = none }

pub type Search {
  sets: List<List<Size>>,
  pub readonly calibrations: List<Calibration> = [],
  pub readonly watched: List<Watched>,
}
  claim every each in @watched { each.is_numbered_by(@sets) }
  claim every each in @watched { each.has_largest_of(@calibrations) }

spec fn Watched.is_numbered_by(self, sets: [List<Size>]) -> Bool {
  @numbers.size == @planned.terms.size and every i, number in @numbers {
    number < sets.size and sets[number] == @planned.terms[i].qubits
  }
}

spec fn Watched.has_largest_of(self, calibrations: [Calibration]) -> Bool {
  if @largest is some(found) {
    runs.is_largest_gap(found, calibrations, @planned.run, @planned.terms)
  } else {
    every each in calibrations { not method.is_valid_for(each, @planned.run) }
  }
}

pub spec fn Search.watches(self, planned: [PlannedRun]) -> Bool {
  @watched.size == planned.size
    and every i, each in @watched { identical(each.planned, planned[i]) }
}

pub fn Search.new(planned: [PlannedRun]) -> Search {
  claim result.watches(planned) and result.calibrations.is_empty()

  var numbered = Map<List<Size>, Size>(), watched = List<Watched>()
  for done, next in planned {
    invariant numbering.is_numbered(numbered) and watched.size == done
    invariant every i, each in watched {
      identical(each.planned, planned[i])
        and each.is_numbered_by(numbered.keys())
        and each.largest is none
    }

    sets = next.terms.map(term => copy term.qubits)
    watched.push(Watched { planned: next, numbers: numbering.number_sets(edit numbered, sets) })
  }

  Search { sets: numbered.keys(), watched }
}

// The numbers of the sets that the runs within this period have. Knowing them first lets one pass
// over a calibration's files count those parities, and no others.
fn Search.wanted(self, validity: Period) -> List<Size> {
  var is_wanted = List.filled(@sets.size, false), wanted = List<Size>()
  for each in @watched {
    if not validity.covers(each.planned.run.period()) { continue }
    for number in each.numbers {
      if not is_wanted[number] { wanted.push(number) }
      is_wanted[number] = true
    }
  }

  wanted
}

// Each set that has a size here has a gap of that size.
spec fn are_sizes_of(sigmas: [F64?], sets: [List<Size>], gaps: Map<List<Size>, Gap>) -> Bool {
  sigmas.size == sets.size and every number, known in sigmas {
    if known is some(size) {
      gaps.get(sets[number]) is some(gap) and identical(gap.sigmas, size)
    }
  }
}

// Takes in the gaps of the calibration that comes after `earlier`.
fn Watched.add(
  edit self,
  earlier: [Calibration],
  next: Calibration,
  gaps: Map<List<Size>, Gap>,
  sets: [List<Size>],
  sigmas: [F64?],
) {
  proved require identical(next.gaps, gaps), are_sizes_of(sigmas, sets, gaps)
  proved require @is_numbered_by(sets), @has_largest_of(earlier)
  claim @has_largest_of(earlier + [next])
  claim identical(self, Watched { ..old self, largest: @largest })

  if not next.validity.covers(@planned.run.period()) { return }
  var worst = 0, size = -1.0
  for term, number in @numbers {
    invariant if term == 0 {
      size < 0.0
    } else {
      0 <= worst < term
        and gaps.get(@planned.terms[worst].qubits) is some(gap)
        and identical(gap.sigmas, size)
    }

    invariant runs.has_gaps_within(next, @planned.terms[..term], size)

    its_size = sigmas[number] else panic("a valid calibration has every term of the run")
    if its_size > size { (worst, size) = (term, its_size) }
  }

  if @largest is some(largest) {
    wins_tie = @planned.own == earlier.size
    if size < largest.gap.sigmas or (size == largest.gap.sigmas and not wins_tie) { return }
  }

  @largest = Finding { calibration: next.name, gap: gaps[@planned.terms[worst].qubits] }
}

// Reads the record's next calibration.
pub fn Search.add(
  edit self,
  edit files: Dataset,
  entry: CalibrationEntry,
  qubits: [Size],
  groups: [Group],
) {
  proved require every j, qubit in qubits {
    every i in 0..j { qubits[i] != qubit }
  }

  claim if succeeds {
    any calibrating.calibrate(_, given, _, _, _) returned found {
      given == entry
        and method.is_as_declared(found.0, entry)
        and identical(@calibrations, old @calibrations + [found.0])
    }
  }

  claim watch_alike(@watched, old @watched)

  wanted = @wanted(entry.validity())
  (next, gaps) = calibrating.calibrate(
    edit files,
    entry,
    qubits,
    groups,
    wanted.map(number => copy @sets[number]),
  )
  var sigmas = List<F64?>.filled(@sets.size, none)
  for number in wanted {
    invariant are_sizes_of(sigmas, @sets, gaps)

    sigmas[number] = gaps[@sets[number]].sigmas
  }

  for done in 0..@watched.size {
    invariant watch_alike(@watched, old @watched)
    invariant every each in @watched { each.is_numbered_by(@sets) }
    invariant every i, each in @watched {
      if i < done {
        each.has_largest_of(@calibrations + [next])
      } else {
        each.has_largest_of(@calibrations)
      }
    }

    @watched[done].add(@calibrations, next, gaps, @sets, sigmas)
  }

  @calibrations.push(next)
}

spec fn watch_alike(now: [Watched], before: [Watched]) -> Bool {
  now.size == before.size and every i, each in now { identical(each.planned, before[i].planned) }
}
