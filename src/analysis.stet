// Combines the runs into the test's scores and its verdict.
import ./allowance
import ./calibrating
import ./calibration { Calibration, Period }
import ./calibration_error
import ./correction
import ./crosstalk { Finding }
import ./crosstalk_search { Search }
import ./dataset { Dataset }
import ./drift { Peaks }
import ./excess
import ./experiment { CalibrationEntry, Experiment, Run }
import ./formula { Term, Test }
import ./group_error
import ./method
import ./planning
import ./runs { RunResult }
import ./sensors { Group, Sensors }
import ./verdict { Score, Verdict }
import ./shot_file
import ./group_correction

// `excesses` follow `results`, and `corrected` is none unless every run was corrected.
pub type Analysis {
  pub readonly definition: Test,
  pub readonly calibrations: List<Calibration>,
  pub readonly results: List<RunResult>,
  pub readonly excesses: List<F64?>,
  pub readonly raw: Score,
  pub readonly corrected: Score?,
  pub readonly verdict: Verdict,
}
  // Unless it's inconclusive, a test passes just if its corrected score clears the bound.
  claim if @verdict is not :inconclusive {
    @corrected is some(score)
      and (@verdict is :passed) == verdict.clears(
        verdict.Criterion {
          side: @definition.passes,
          bound: @definition.bound,
          margin: @definition.margin,
        },
        score,
      )
  }
  claim if @verdict is :passed {
    every each in @results {
      each.standing is :corrected(used)
        and method.is_valid_for(used.calibration, each.run)
        and if used.drift.shift is some(shift) { not (shift.sigmas() > @definition.drift_sigmas) }
    }
  }
  // That score has every run's value and variance, and the variance of every rate and share it
  // used.
  claim if @corrected is some(score) { is_total_of(score, @definition.constant, @results) }
  claim if @corrected is some(score) {
    identical(score.drift_allowance, allowance.owed(@results, @calibrations, @definition.passes))
  }
  claim every each in @results { each.was_judged_by(@calibrations) }
  // The verdict is inconclusive just if some run's calibration is missing, is unusable, drifted or
  // shows crosstalk, or if some run is impossible.
  claim (@verdict is not :inconclusive) == every each in @results {
    is_sound(each, @calibrations, @definition.drift_sigmas)
      and is_independent(each, @calibrations, @definition.crosstalk_sigmas)
      and is_possible(each, @calibrations, @definition)
  }

// It was corrected with its own calibration, which is usable and steady for its sensors.
spec fn is_sound(each: RunResult, calibrations: [Calibration], limit: F64) -> Bool {
  period = Period { from: each.run.started, until: each.run.ended }
  each.standing is :corrected(used) and any at, chosen in calibrations {
    identical(chosen, used.calibration)
      and method.is_own(chosen, calibrations, each.run)
      and method.is_usable_for_all(chosen, each.sensors)
      and used.drift.is_of(calibrations, at, period, each.sensors)
      and method.is_steady(calibrations, at, period, each.sensors, limit)
  }
}

// No calibration that's valid for it has a gap over the limit, for any of its terms.
spec fn is_independent(each: RunResult, calibrations: [Calibration], limit: F64) -> Bool {
  every searched in calibrations {
    if method.is_valid_for(searched, each.run) { runs.has_gaps_within(searched, each.terms, limit) }
  }
}

spec fn is_possible(each: RunResult, calibrations: [Calibration], definition: Test) -> Bool {
  if excess.sigmas_beyond(each, calibrations, definition.passes) is some(sigmas) {
    not (sigmas > definition.excess_sigmas)
  }
}

pub fn has_crosstalk(run: RunResult, limit: F64) -> Bool {
  run.standing is :corrected(used) and used.crosstalk.gap.sigmas > limit
}

pub fn has_drifted(run: RunResult, limit: F64) -> Bool {
  run.standing is :corrected(used) and used.drift.shift is some(shift) and shift.sigmas() > limit
}

pub fn is_impossible(excess_sigmas: F64?, limit: F64) -> Bool {
  excess_sigmas is some(sigmas) and sigmas > limit
}

fn raw_score(constant: F64, results: [RunResult]) -> Score {
  Score {
    value: constant + results.sum(run => run.raw.value),
    shot_variance: results.sum(run => run.raw.shot_variance),
    calibration_variance: 0.0,
  }
}

spec fn corrected_value(each: RunResult) -> F64 {
  if each.standing is :corrected(used) { used.estimate.value } else { 0.0 }
}

spec fn corrected_variance(each: RunResult) -> F64 {
  if each.standing is :corrected(used) { used.estimate.shot_variance } else { 0.0 }
}

spec fn is_total_of(score: Score, constant: F64, results: [RunResult]) -> Bool {
  identical(score.value, constant + results.sum(each => corrected_value(each)))
    and identical(score.shot_variance, results.sum(each => corrected_variance(each)))
    and identical(
      score.calibration_variance,
      calibration_error.propagated(results) + group_error.propagated(results),
    )
    and every each in results {
      calibration_error.has_every_effect(each) and group_error.has_every_effect(each)
    }
}

fn corrected_score(definition: Test, calibrations: [Calibration], results: [RunResult]) -> Score? {
  claim (result is not none) == every run in results { run.standing is :corrected(_) }
  claim if result is some(score) { is_total_of(score, definition.constant, results) }
  claim if result is some(score) {
    identical(score.drift_allowance, allowance.owed(results, calibrations, definition.passes))
  }

  var value = 0.0, shot_variance = 0.0
  for done, run in results {
    invariant identical(value, results[..done].sum(each => corrected_value(each)))
    invariant identical(shot_variance, results[..done].sum(each => corrected_variance(each)))

    :corrected(used) = run.standing else return none
    value += used.estimate.value
    shot_variance += used.estimate.shot_variance
  }

  Score {
    value: definition.constant + value,
    shot_variance,
    calibration_variance: calibration_error.variance(results) + group_error.variance(results),
    drift_allowance: allowance.of_test(results, calibrations, definition.passes),
  }
}

fn conclude(
  definition: Test,
  take calibrations: List<Calibration>,
  take results: List<RunResult>,
) -> Analysis {
  proved require every each in results { each.was_judged_by(calibrations) }
  claim if succeeds {
    identical(result.definition, definition)
      and identical(result.calibrations, calibrations)
      and identical(result.results, results)
  }

  raw = raw_score(definition.constant, results)
  corrected = corrected_score(definition, calibrations, results)
  raw.check_meaningful()
  if corrected is some(score) { score.check_meaningful() }

  excesses = results.map(run => excess.of_run(run, calibrations, definition.passes))
  has_bad_readout = results.any(
    run => has_drifted(run, definition.drift_sigmas)
      or has_crosstalk(run, definition.crosstalk_sigmas)
  ) or excesses.any(sigmas => is_impossible(sigmas, definition.excess_sigmas))
  Analysis {
    definition,
    calibrations,
    results,
    excesses,
    raw,
    corrected,
    verdict: verdict.decide(definition.criterion(), corrected, has_bad_readout),
  }
}

spec fn has_its_terms(each: RunResult, definition: Test) -> Bool {
  identical(each.terms, planning.terms_of(each.run, definition.terms))
}

// Its counts are the shot-by-shot counts of the file that the experiment gives for its run.
spec fn is_counted_exactly(each: RunResult) -> Bool {
  any Dataset.open(_, name) returned file { name == each.run.file and each.has_counts_of(file) }
}

spec fn are_read_from(calibrations: [Calibration], entries: [CalibrationEntry]) -> Bool {
  calibrations.size == entries.size and every i, entry in entries {
    method.is_as_declared(calibrations[i], entry)
      and any calibrating.calibrate(_, given, _, _, _) returned found {
        given == entry and identical(found.0, calibrations[i])
      }
  }
}

fn measure_run(
  edit files: Dataset,
  run: Run,
  terms: [Term],
  read_together: [Group],
  calibrations: [Calibration],
  own: Size?,
  crosstalk: Finding?,
  edit peaks: Peaks,
) -> RunResult {
  proved require peaks.are_of(calibrations), method.is_place_of_own(own, calibrations, run)
  proved require if crosstalk is some(found) {
    runs.is_largest_gap(found, calibrations, run, terms)
  }

  claim if succeeds {
    result.run == run and identical(result.terms, terms) and result.was_judged_by(calibrations)
  }

  claim peaks.are_of(calibrations)
  claim if succeeds { is_counted_exactly(result) }
  claim if succeeds { result.has_its_groups(read_together) }

  runs.measure(
    files.open(run.file),
    run,
    terms,
    read_together,
    calibrations,
    own,
    crosstalk,
    edit peaks,
  )
}

pub fn analyze(folder: Path, record: Experiment, definition: Test) -> Analysis {
  proved require record.is_consistent(), every term in definition.terms { term.fits(record) }
  claim never uses correction.factor_for except [runs.factors_for]
  claim never uses group_correction.Model.new except [runs.correct_with_groups]
  claim never uses files except [files.read]
  claim if succeeds { identical(result.definition, definition) }

  // Each run that the test names is measured, once, for all of its terms. So no term is left out.
  claim if succeeds {
    result.results.map(each => each.run) == planning.runs_named(record.runs, definition.terms)
  }

  claim if succeeds {
    every each in result.results { has_its_terms(each, definition) and is_counted_exactly(each) }
  }

  claim if succeeds {
    every term in definition.terms {
      any each in result.results { each.run.name == term.run }
    }
  }

  claim if succeeds {
    every each in result.results { each.has_its_groups(record.read_together) }
  }

  // Every calibration in the record is considered, with its declared times and its own rates.
  claim if succeeds { are_read_from(result.calibrations, record.calibrations) }

  var files = Dataset.new(folder, record.qubits)
  named = shot_file.select(definition.terms.map(term => copy term.qubits)).qubits
  groups = Sensors(named, record.read_together).groups
  qubits = shot_file.select([named, groups.flat_map(group => copy group)]).qubits
  planned = planning.plan(record, definition.terms)
  var search = Search(planned)
  for done, entry in record.calibrations {
    invariant search.watches(planned)
    invariant are_read_from(search.calibrations, record.calibrations[..done])

    search.add(edit files, entry, qubits, groups)
  }

  calibrations = search.calibrations
  var results = List<RunResult>(), peaks = Peaks()
  for done, next in planned {
    invariant results.map(each => each.run) == planned[..done].map(each => each.run)
    invariant every each in results {
      has_its_terms(each, definition) and each.was_judged_by(calibrations)
    }

    invariant every each in results { is_counted_exactly(each) }
    invariant every each in results { each.has_its_groups(record.read_together) }
    invariant peaks.are_of(calibrations)

    results.push(
      measure_run(
        edit files,
        next.run,
        next.terms,
        record.read_together,
        calibrations,
        next.own,
        search.watched[done].largest,
        edit peaks,
      )
    )
  }

  conclude(definition, calibrations, results)
}
