// Sorts a test's terms into runs, and chooses each run's calibration, before any shots are read.
import ./calibration { Calibration }
import ./experiment { CalibrationEntry, Experiment, Run }
import ./formula { Term }
import ./instant { Instant }
import ./method

// `own` is the place of the run's own calibration among the experiment's.
pub data PlannedRun { run: Run, terms: List<Term>, own: Size? } where not terms.is_empty()

pub spec fn runs_named(recorded: [Run], terms: [Term]) -> [Run] {
  recorded.filter(run => terms.any(term => term.run == run.name))
}

pub spec fn terms_of(run: Run, terms: [Term]) -> [Term] {
  terms.filter(term => term.run == run.name)
}

// It's right whatever rates the calibrations turn out to have.
pub spec fn is_choice(own: Size?, entries: [CalibrationEntry], run: Run) -> Bool {
  every calibrations: List<Calibration> {
    if method.are_as_declared(calibrations, entries) {
      method.is_place_of_own(own, calibrations, run)
    }
  }
}

// The runs that the terms name, in the record's order.
pub fn plan(record: Experiment, terms: [Term]) -> List<PlannedRun> {
  claim result.map(each => each.run) == runs_named(record.runs, terms)
  claim every each in result {
    identical(each.terms, terms_of(each.run, terms))
      and is_choice(each.own, record.calibrations, each.run)
  }

  terms_by_run = terms.group_by(term => copy term.run)
  var planned = List<PlannedRun>()
  for done, run in record.runs {
    invariant planned.map(each => each.run) == runs_named(record.runs[..done], terms)
    invariant every each in planned {
      identical(each.terms, terms_of(each.run, terms))
        and is_choice(each.own, record.calibrations, each.run)
    }

    its_terms = terms_by_run.get(run.name) else continue
    planned.push(PlannedRun { run, terms: its_terms, own: choose(record.calibrations, run) })
  }

  planned
}

// Of the calibrations that are valid for the whole run, finds the one that it names. If it names
// none, finds the one that was taken nearest to it, and the earlier of two that are as near.
fn choose(entries: [CalibrationEntry], run: Run) -> Size? {
  claim if result is some(at) {
    at < entries.size and every time: Instant {
      if run.started <= time <= run.ended {
        entries[at].valid_from <= time <= entries[at].valid_until
      }
    }
  }

  claim is_choice(result, entries, run)
  claim every each in entries {
    if run.calibration == each.name
        and each.valid_from <= run.started
        and run.ended <= each.valid_until {
      result is some(at) and entries[at].name == each.name
    }
  }

  period = run.period()
  if run.calibration is some(name) {
    return entries.find_where(each => each.name == name and each.validity().covers(period))
  }

  var best: Size? = none
  for at, candidate in entries {
    if not candidate.validity().covers(period) { continue }
    if best is some(other) and rank(entries[other], run) <= rank(candidate, run) { continue }
    best = at
  }

  best
}

// By the nanoseconds between it and the run, and then by its time.
fn rank(entry: CalibrationEntry, run: Run) -> (i128, Instant) {
  taken = i128(entry.taken)
  (max(max(i128(run.started) - taken, taken - i128(run.ended)), 0), entry.taken)
}

pub proof fn naming_the_nearest_changes_no_choice(entries: [CalibrationEntry], run: Run) {
  require every j, each in entries {
    every i in 0..j { entries[i].name != each.name }
  }

  claim if choose(entries, Run { ..run, calibration: none }) is some(at) {
    choose(entries, Run { ..run, calibration: entries[at].name }) == at
  }
}
