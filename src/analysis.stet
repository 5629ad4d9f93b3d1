// Combines the runs into the test's scores and its verdict.
import ./allowance
import ./assessment { Assessment }
import ./calibrating
import ./calibration { Calibration }
import ./correction
import ./crosstalk_search { Search }
import ./dataset { Dataset }
import ./drift { Peaks }
import ./experiment { Experiment }
import ./formula { Test }
import ./group_correction
import ./group_error
import ./method
import ./planning { PlannedRun }
import ./runs { RunResult }
import ./sensors { Group }
import ./ungrouped_error
import ./verdict { Score, Verdict }

// `corrected` is none unless every run was corrected.
pub type Analysis {
  pub readonly definition: Test,
  pub readonly calibrations: List<Calibration>,
  pub readonly runs: List<Assessment>,
  pub readonly raw: Score,
  pub readonly corrected: Score?,
  pub readonly verdict: Verdict,
}
  // Unless it's inconclusive, a test passes just if its corrected score clears the bound.
  claim if @verdict is not :inconclusive {
    @corrected is some(score)
      and (@verdict is :passed) == verdict.clears(
        verdict.Criterion {
          side: @definition.passes,
          bound: @definition.bound,
          margin: @definition.margin,
        },
        score,
      )
  }
  // That score has every run's value and variance, and the variance of every rate and share it
  // used.
  claim if @corrected is some(score) { is_total_of(score, @definition.constant, results_of(@runs)) }
  claim if @corrected is some(score) {
    identical(
      score.drift_allowance,
      allowance.owed(results_of(@runs), @calibrations, @definition.passes),
    )
  }
  claim every each in @runs { each.measured.was_judged_by(@calibrations) }
  // The verdict is inconclusive just if some run's calibration is missing, is unusable, drifted or
  // shows crosstalk, or if some run is impossible.
  claim (@verdict is not :inconclusive) == every each in @runs {
    assessment.is_sound(each.measured, @calibrations, @definition)
  }

spec fn results_of(assessments: [Assessment]) -> [RunResult] {
  assessments.map(each => each.measured)
}

fn raw_score(constant: F64, results: [RunResult]) -> Score {
  Score {
    value: constant + results.sum(run => run.raw.value),
    shot_variance: results.sum(run => run.raw.shot_variance),
    calibration_variance: 0.0,
  }
}

spec fn corrected_value(each: RunResult) -> F64 {
  if each.standing is :corrected(used) { used.estimate.value } else { 0.0 }
}

spec fn corrected_variance(each: RunResult) -> F64 {
  if each.standing is :corrected(used) { used.estimate.shot_variance } else { 0.0 }
}

spec fn is_total_of(score: Score, constant: F64, results: [RunResult]) -> Bool {
  identical(score.value, constant + results.sum(each => corrected_value(each)))
    and identical(score.shot_variance, results.sum(each => corrected_variance(each)))
    and identical(
      score.calibration_variance,
      ungrouped_error.propagated(results) + group_error.propagated(results),
    )
    and every each in results {
      ungrouped_error.has_every_effect(each) and group_error.has_every_effect(each)
    }
}

fn corrected_score(definition: Test, calibrations: [Calibration], results: [RunResult]) -> Score? {
  claim (result is not none) == every run in results { run.standing is :corrected(_) }
  claim if result is some(score) { is_total_of(score, definition.constant, results) }
  claim if result is some(score) {
    identical(score.drift_allowance, allowance.owed(results, calibrations, definition.passes))
  }

  var value = 0.0, shot_variance = 0.0
  for done, run in results {
    invariant identical(value, results[..done].sum(each => corrected_value(each)))
    invariant identical(shot_variance, results[..done].sum(each => corrected_variance(each)))

    :corrected(used) = run.standing else return none
    value += used.estimate.value
    shot_variance += used.estimate.shot_variance
  }

  Score {
    value: definition.constant + value,
    shot_variance,
    calibration_variance: ungrouped_error.variance(results) + group_error.variance(results),
    drift_allowance: allowance.of_test(results, calibrations, definition.passes),
  }
}

fn conclude(
  definition: Test,
  take calibrations: List<Calibration>,
  take results: List<RunResult>,
) -> Analysis {
  proved require every each in results { each.was_judged_by(calibrations) }
  claim if succeeds {
    identical(result.definition, definition)
      and identical(result.calibrations, calibrations)
      and identical(results_of(result.runs), results)
  }

  raw = raw_score(definition.constant, results)
  corrected = corrected_score(definition, calibrations, results)
  raw.check_meaningful()
  if corrected is some(score) { score.check_meaningful() }

  var assessments = List<Assessment>()
  for run in take results {
    assessments.push(assessment.assess(run, calibrations, definition))
  }

  has_obstacle = assessment.first_obstacle(assessments) is not none
  Analysis {
    definition,
    calibrations,
    runs: assessments,
    raw,
    corrected,
    verdict: verdict.decide(definition.criterion(), corrected, has_obstacle),
  }
}

spec fn has_its_terms(each: RunResult, definition: Test) -> Bool {
  identical(each.terms, planning.terms_of(each.run, definition.terms))
}

// Its counts are the shot-by-shot counts of the file that the experiment gives for its run.
spec fn is_counted_exactly(each: RunResult) -> Bool {
  any Dataset.open(_, name) returned file { name == each.run.file and each.has_counts_of(file) }
}

fn measure_runs(
  edit files: Dataset,
  planned: [PlannedRun],
  read_together: [Group],
  calibrations: [Calibration],
  search: Search,
) -> List<RunResult> {
  proved require identical(search.planned, planned), search.has_searched(calibrations)
  proved require every each in planned { method.is_place_of_own(each.own, calibrations, each.run) }
  claim if succeeds {
    result.size == planned.size
      and every i, each in result { is_result_of(each, planned[i], read_together, calibrations) }
  }

  var results = List<RunResult>(), peaks = Peaks()
  for at, next in planned {
    invariant peaks.are_of(calibrations)
    invariant results.size == at
      and every i, each in results { is_result_of(each, planned[i], read_together, calibrations) }

    file = files.open(next.run.file)
    evidence = search.evidence_for(at)
    results.push(
      runs.measure(file, next.run, next.terms, read_together, calibrations, evidence, edit peaks)
    )
  }

  results
}

spec fn is_result_of(
  each: RunResult,
  planned: PlannedRun,
  read_together: [Group],
  calibrations: [Calibration],
) -> Bool {
  each.run == planned.run
    and identical(each.terms, planned.terms)
    and each.was_judged_by(calibrations)
    and each.has_its_groups(read_together)
    and is_counted_exactly(each)
}

pub fn analyze(folder: Path, record: Experiment, definition: Test) -> Analysis {
  proved require record.is_consistent(), every term in definition.terms { term.fits(record) }
  claim never uses correction.factor_for except [runs.factors_for]
  claim never uses group_correction.Model.new except [runs.correct_with_groups]
  claim never uses files except [files.read]
  claim if succeeds { identical(result.definition, definition) }

  // Each run that the test names is measured, once, for all of its terms. So no term is left out.
  claim if succeeds {
    results_of(result.runs).map(each => each.run)
      == planning.runs_named(record.runs, definition.terms)
  }

  claim if succeeds {
    every each in results_of(result.runs) {
      has_its_terms(each, definition) and is_counted_exactly(each)
    }
  }

  claim if succeeds {
    every term in definition.terms {
      any each in results_of(result.runs) { each.run.name == term.run }
    }
  }

  claim if succeeds {
    every each in results_of(result.runs) { each.has_its_groups(record.read_together) }
  }

  // Every calibration in the record is considered, with its declared times and its own rates.
  claim if succeeds {
    calibrating.are_read_from(result.calibrations, record.calibrations)
  }

  planned = planning.plan(record, definition.terms)
  var files = Dataset.new(folder, record.qubits), search = Search(planned)
  calibrations = calibrating.read_all(edit files, edit search, record, definition.terms)
  results = measure_runs(edit files, planned, record.read_together, calibrations, search)
  conclude(definition, calibrations, results)
}
