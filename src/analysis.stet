// Combines the runs into the test's scores and its verdict.
import ./allowance
import ./calibrating
import ./calibration { Calibration, Period }
import ./calibration_error
import ./correction
import ./crosstalk { Finding }
import ./crosstalk_search { Search }
import ./dataset { Dataset }
import ./drift { Peaks }
import ./excess
import ./experiment { CalibrationEntry, Experiment, Run }
import ./formula { Term, Test }
import ./group_error
import ./method
import ./planning { PlannedRun }
import ./runs { RunResult }
import ./sensors { Group, Sensors }
import ./verdict { Score, Verdict }
import ./shot_file
import ./group_correction

// `excesses` follow `results`, and `corrected` is none unless every run was corrected.
pub type Analysis {
  pub readonly definition: Test,
  pub readonly calibrations: List<Calibration>,
  pub readonly results: List<RunResult>,
  pub readonly excesses: List<F64?>,
  pub readonly raw: Score,
  pub readonly corrected: Score?,
  pub readonly verdict: Verdict,
}
  // Unless it's inconclusive, a test passes just if its corrected score clears the bound.
  claim if @verdict is not :inconclusive {
    @corrected is some(score)
      and (@verdict is :passed) == verdict.clears(
        verdict.Criterion {
          side: @definition.passes,
          bound: @definition.bound,
          margin: @definition.margin,
        },
        score,
      )
  }
  claim if @verdict is :passed {
    every each in @results {
      each.standing is :corrected(used)
        and method.is_valid_for(used.calibration, each.run)
        and if used.drift.shift is some(shift) { not (shift.sigmas() > @definition.drift_sigmas) }
    }
  }
  // That score has every run's value and variance, and the variance of every rate and share it
  // used.
  claim if @corrected is some(score) { is_total_of(score, @definition.constant, @results) }
  claim if @corrected is some(score) {
    identical(score.drift_allowance, allowance.owed(@results, @calibrations, @definition.passes))
  }
  claim every each in @results { each.was_judged_by(@calibrations) }
  // The verdict is inconclusive just if some run's calibration is missing, is unusable, drifted or
  // shows crosstalk, or if some run is impossible.
  claim (@verdict is not :inconclusive) == every each in @results {
    is_sound(each, @calibrations, @definition.drift_sigmas)
      and is_independent(each, @calibrations, @definition.crosstalk_sigmas)
      and is_possible(each, @calibrations, @definition)
  }

// It was corrected with its own calibration, which is usable and steady for its sensors.
spec fn is_sound(each: RunResult, calibrations: [Calibration], limit: F64) -> Bool {
  period = Period { from: each.run.started, until: each.run.ended }
  each.standing is :corrected(used) and any at, chosen in calibrations {
    identical(chosen, used.calibration)
      and method.is_own(chosen, calibrations, each.run)
      and method.is_usable_for_all(chosen, each.sensors)
      and used.drift.is_of(calibrations, at, period, each.sensors)
      and method.is_steady(calibrations, at, period, each.sensors, limit)
  }
}

// No calibration that's valid for it has a gap over the limit, for any of its terms.
spec fn is_independent(each: RunResult, calibrations: [Calibration], limit: F64) -> Bool {
  every searched in calibrations {
    if method.is_valid_for(searched, each.run) {
      method.has_gaps_within(searched, each.terms, limit)
    }
  }
}

spec fn is_possible(each: RunResult, calibrations: [Calibration], definition: Test) -> Bool {
  if excess.sigmas_beyond(each, calibrations, definition.passes) is some(sigmas) {
    not (sigmas > definition.excess_sigmas)
  }
}

pub fn has_crosstalk(run: RunResult, limit: F64) -> Bool {
  run.standing is :corrected(used) and used.crosstalk.gap.sigmas > limit
}

pub fn has_drifted(run: RunResult, limit: F64) -> Bool {
  run.standing is :corrected(used) and used.drift.shift is some(shift) and shift.sigmas() > limit
}

pub fn is_impossible(excess_sigmas: F64?, limit: F64) -> Bool {
  excess_sigmas is some(sigmas) and sigmas > limit
}

fn raw_score(constant: F64, results: [RunResult]) -> Score {
  Score {
    value: constant + results.sum(run => run.raw.value),
    shot_variance: results.sum(run => run.raw.shot_variance),
    calibration_variance: 0.0,
  }
}

spec fn corrected_value(each: RunResult) -> F64 {
  if each.standing is :corrected(used) { used.estimate.value } else { 0.0 }
}

spec fn corrected_variance(each: RunResult) -> F64 {
  if each.standing is :corrected(used) { used.estimate.shot_variance } else { 0.0 }
}

spec fn is_total_of(score: Score, constant: F64, results: [RunResult]) -> Bool {
  identical(score.value, constant + results.sum(each => corrected_value(each)))
    and identical(score.shot_variance, results.sum(each => corrected_variance(each)))
    and identical(
      score.calibration_variance,
      calibration_error.propagated(results) + group_error.propagated(results),
    )
    and every each in results {
      calibration_error.has_every_effect(each) and group_error.has_every_effect(each)
    }
}

fn corrected_score(definition: Test, calibrations: [Calibration], results: [RunResult]) -> Score? {
  claim (result is not none) == every run in results { run.standing is :corrected(_) }
  claim if result is some(score) { is_total_of(score, definition.constant, results) }
  claim if result is some(score) {
    identical(score.drift_allowance, allowance.owed(results, calibrations, definition.passes))
  }

  var value = 0.0, shot_variance = 0.0
  for done, run in results {
    invariant identical(value, results[..done].sum(each => corrected_value(each)))
    invariant identical(shot_variance, results[..done].sum(each => corrected_variance(each)))

    :corrected(used) = run.standing else return none
    value += used.estimate.value
    shot_variance += used.estimate.shot_variance
  }

  Score {
    value: definition.constant + value,
    shot_variance,
    calibration_variance: calibration_error.variance(results) + group_error.variance(results),
    drift_allowance: allowance.of_test(results, calibrations, definition.passes),
  }
}

fn conclude(
  definition: Test,
  take calibrations: List<Calibration>,
  take results: List<RunResult>,
) -> Analysis {
  proved require every each in results { each.was_judged_by(calibrations) }
  claim if succeeds {
    identical(result.definition, definition)
      and identical(result.calibrations, calibrations)
      and identical(result.results, results)
  }

  raw = raw_score(definition.constant, results)
  corrected = corrected_score(definition, calibrations, results)
  raw.check_meaningful()
  if corrected is some(score) { score.check_meaningful() }

  excesses = results.map(run => excess.of_run(run, calibrations, definition.passes))
  has_bad_readout = results.any(
    run => has_drifted(run, definition.drift_sigmas)
      or has_crosstalk(run, definition.crosstalk_sigmas)
  ) or excesses.any(sigmas => is_impossible(sigmas, definition.excess_sigmas))
  Analysis {
    definition,
    calibrations,
    results,
    excesses,
    raw,
    corrected,
    verdict: verdict.decide(definition.criterion(), corrected, has_bad_readout),
  }
}

spec fn has_its_terms(each: RunResult, definition: Test) -> Bool {
  identical(each.terms, planning.terms_of(each.run, definition.terms))
}

// Its counts are the shot-by-shot counts of the file that the experiment gives for its run.
spec fn is_counted_exactly(each: RunResult) -> Bool {
  any Dataset.open(_, name) returned file { name == each.run.file and each.has_counts_of(file) }
}

fn measure_runs(
  edit files: Dataset,
  planned: [PlannedRun],
  read_together: [Group],
  calibrations: [Calibration],
  search: Search,
) -> List<RunResult> {
  proved require identical(search.planned, planned), search.has_searched(calibrations)
  proved require every each in planned { method.is_place_of_own(each.own, calibrations, each.run) }
  claim if succeeds {
    result.size == planned.size
      and every i, each in result { is_result_of(each, planned[i], read_together, calibrations) }
  }

  var results = List<RunResult>(), peaks = Peaks()
  for at, next in planned {
    invariant peaks.are_of(calibrations)
    invariant results.size == at
      and every i, each in results { is_result_of(each, planned[i], read_together, calibrations) }

    file = files.open(next.run.file)
    evidence = search.evidence_for(at)
    results.push(
      runs.measure(file, next.run, next.terms, read_together, calibrations, evidence, edit peaks)
    )
  }

  results
}

spec fn is_result_of(
  each: RunResult,
  planned: PlannedRun,
  read_together: [Group],
  calibrations: [Calibration],
) -> Bool {
  each.run == planned.run
    and identical(each.terms, planned.terms)
    and each.was_judged_by(calibrations)
    and each.has_its_groups(read_together)
    and is_counted_exactly(each)
}

pub fn analyze(folder: Path, record: Experiment, definition: Test) -> Analysis {
  proved require record.is_consistent(), every term in definition.terms { term.fits(record) }
  claim never uses correction.factor_for except [runs.factors_for]
  claim never uses group_correction.Model.new except [runs.correct_with_groups]
  claim never uses files except [files.read]
  claim if succeeds { identical(result.definition, definition) }

  // Each run that the test names is measured, once, for all of its terms. So no term is left out.
  claim if succeeds {
    result.results.map(each => each.run) == planning.runs_named(record.runs, definition.terms)
  }

  claim if succeeds {
    every each in result.results { has_its_terms(each, definition) and is_counted_exactly(each) }
  }

  claim if succeeds {
    every term in definition.terms {
      any each in result.results { each.run.name == term.run }
    }
  }

  claim if succeeds {
    every each in result.results { each.has_its_groups(record.read_together) }
  }

  // Every calibration in the record is considered, with its declared times and its own rates.
  claim if succeeds {
    calibrating.are_read_from(result.calibrations, record.calibrations)
  }

  planned = planning.plan(record, definition.terms)
  var files = Dataset.new(folder, record.qubits), search = Search(planned)
  calibrations = calibrating.read_all(edit files, edit search, record, definition.terms)
  results = measure_runs(edit files, planned, record.read_together, calibrations, search)
  conclude(definition, calibrations, results)
}
