// Finds each run's largest gap in all the calibrations that are valid for it. Thousands may be
// valid for thousands of runs, so a calibration's gaps are found once for all of those, and then
// dropped.
import ./calibration { Calibration, Period }
import ./crosstalk { Finding, Gap }
import ./method
import ./numbering { is_numbered, number_sets }
import ./planning { PlannedRun }
import ./runs { Evidence }

// What the search keeps for one run. `numbers` has the number of each term's set of qubits, and
// `largest` is none until a valid calibration has been added.
data Watch { numbers: List<Size>, largest: Finding? = none }

// It has a watch for each planned run, and a number for each different set of qubits.
pub type Search {
  pub readonly planned: [PlannedRun],
  watches: List<Watch>,
  numbers: Map<List<Size>, Size>,
}
  claim is_numbered(@numbers) and @watches.size == @planned.size
  claim every i, watch in @watches { are_numbers_of(watch.numbers, @planned[i], @numbers.keys()) }

spec fn are_numbers_of(numbers: [Size], planned: PlannedRun, sets: [List<Size>]) -> Bool {
  numbers.size == planned.terms.size and every i, number in numbers {
    number < sets.size and sets[number] == planned.terms[i].qubits
  }
}

spec fn is_largest_of(largest: Finding?, planned: PlannedRun, calibrations: [Calibration]) -> Bool {
  if largest is some(found) {
    method.is_crosstalk(found, calibrations, planned.run, planned.terms)
  } else {
    every each in calibrations { not method.is_valid_for(each, planned.run) }
  }
}

pub spec fn Search.has_searched(self, calibrations: [Calibration]) -> Bool {
  @watches.size == @planned.size
    and every i, watch in @watches { is_largest_of(watch.largest, @planned[i], calibrations) }
}

pub fn Search.new(planned: [PlannedRun]) -> Search {
  claim identical(result.planned, planned) and result.has_searched([])

  var numbers = Map<List<Size>, Size>(), watches = List<Watch>()
  for done, next in planned {
    invariant is_numbered(numbers) and watches.size == done

    watches.push(Watch {
      numbers: number_sets(edit numbers, next.terms.map(term => copy term.qubits)),
    })
  }

  Search { planned, watches, numbers }
}

// The different sets of qubits that the runs within this period have. Knowing them first lets one
// pass over a calibration's files count those parities, and no others.
pub fn Search.sets_within(self, validity: Period) -> List<List<Size>> {
  var is_listed = List.filled(@numbers.size, false), sets = List<List<Size>>()
  for at, each in @planned {
    if not validity.covers(each.run.period()) { continue }
    for term, number in @watches[at].numbers {
      if not is_listed[number] { sets.push(each.terms[term].qubits) }
      is_listed[number] = true
    }
  }

  sets
}

// Each set that has a size here has a gap of that size.
spec fn are_sizes_of(sigmas: [F64?], sets: [List<Size>], gaps: Map<List<Size>, Gap>) -> Bool {
  sigmas.size == sets.size and every number, known in sigmas {
    if known is some(size) {
      gaps.get(sets[number]) is some(gap) and identical(gap.sigmas, size)
    }
  }
}

// Takes in the calibration that comes after `earlier`, with its gaps for the sets within its
// period.
pub fn Search.add(
  edit self,
  earlier: [Calibration],
  next: Calibration,
  gaps: Map<List<Size>, Gap>,
) {
  proved require @has_searched(earlier), identical(next.gaps, gaps)
  claim @has_searched(earlier + [next]) and identical(@planned, old @planned)

  // Each set is looked up once, however many runs have it.
  var sigmas = List<F64?>.filled(@numbers.size, none)
  for set, gap in gaps {
    invariant are_sizes_of(sigmas, @numbers.keys(), gaps)

    sigmas[@numbers[set]] = gap.sigmas
  }

  for done in 0..@watches.size {
    // The runs that are done have taken in `next`, and the others are as they were.
    invariant every i, watch in @watches {
      if i < done {
        is_largest_of(watch.largest, @planned[i], earlier + [next])
      } else {
        is_largest_of(watch.largest, @planned[i], earlier)
      }
    }

    @watches[done].add(@planned[done], earlier, next, gaps, sigmas, proof_only(@numbers.keys()))
  }
}

fn Watch.add(
  edit self,
  planned: PlannedRun,
  earlier: [Calibration],
  next: Calibration,
  gaps: Map<List<Size>, Gap>,
  sigmas: [F64?],
  sets: ProofOnly<List<List<Size>>>,
) {
  proved require identical(next.gaps, gaps), are_sizes_of(sigmas, sets, gaps)
  proved require are_numbers_of(@numbers, planned, sets), is_largest_of(@largest, planned, earlier)
  claim is_largest_of(@largest, planned, earlier + [next]) and @numbers == old @numbers

  if not next.validity.covers(planned.run.period()) { return }
  var worst = 0, size = -1.0
  for term, number in @numbers {
    invariant if term == 0 {
      size < 0.0
    } else {
      0 <= worst < term
        and gaps.get(planned.terms[worst].qubits) is some(gap)
        and identical(gap.sigmas, size)
    }

    invariant method.has_gaps_within(next, planned.terms[..term], size)

    its_size = sigmas[number] else panic("a valid calibration has every term of the run")
    if its_size > size { (worst, size) = (term, its_size) }
  }

  if @largest is some(largest) {
    wins_tie = planned.own == earlier.size
    if size < largest.gap.sigmas or (size == largest.gap.sigmas and not wins_tie) { return }
  }

  @largest = Finding { calibration: next.name, gap: gaps[planned.terms[worst].qubits] }
}

// It's none just if planned[at] has no calibration of its own, since that one was searched too.
pub fn Search.evidence_for(self, at: Size) -> Evidence? {
  require at < @planned.size
  claim every calibrations: List<Calibration> {
    planned = @planned[at]
    if @has_searched(calibrations)
        and method.is_place_of_own(planned.own, calibrations, planned.run) {
      runs.is_evidence_for(result, calibrations, planned.run, planned.terms)
    }
  }

  Evidence { own: try @planned[at].own, crosstalk: try @watches[at].largest }
}
