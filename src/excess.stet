// How far a run's part of the corrected score is beyond what any state could give.
import ./allowance
import ./calibration { Calibration }
import ./group_error
import ./runs { RunResult }
import ./ungrouped_error
import ./verdict { Score, Side }

// It's in sigmas of the run's part alone. A run that isn't beyond its reach has none.
pub spec fn sigmas_beyond(each: RunResult, calibrations: [Calibration], passes: Side) -> F64? {
  :corrected(used) = each.standing else return none
  toward_passing = if passes is :above { used.estimate.value } else { -used.estimate.value }
  beyond = toward_passing
    - each.terms.sum(term => term.coefficient.abs())
    - allowance.owed([each], calibrations, passes)
  of_calibration = ungrouped_error.propagated([each]) + group_error.propagated([each])
  if beyond > 0.0 {
    beyond / (used.estimate.shot_variance + of_calibration).sqrt()
  } else {
    none
  }
}

pub fn of_run(run: RunResult, calibrations: [Calibration], passes: Side) -> F64? {
  claim if succeeds { identical(result, sigmas_beyond(run, calibrations, passes)) }

  :corrected(used) = run.standing else return none
  alone: List<RunResult> = [run]
  part = Score {
    value: used.estimate.value,
    shot_variance: used.estimate.shot_variance,
    calibration_variance: ungrouped_error.variance(alone) + group_error.variance(alone),
    drift_allowance: allowance.of_test(alone, calibrations, passes),
  }

  reach = run.terms.sum(term => term.coefficient.abs())
  beyond = (if passes is :above { part.value } else { -part.value }) - reach - part.drift_allowance
  if not (beyond > 0.0) { return none }
  part.check_meaningful()
  beyond / part.uncertainty()
}
