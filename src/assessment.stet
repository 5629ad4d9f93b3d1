// Holds each run up to the test's limits, and gives it the status that the verdict and both reports
// go by.
import ./calibration { Calibration }
import ./excess
import ./formula { Test }
import ./method
import ./runs { RunResult }

// This is the order of precedence. A run has the first status that applies to it, and if any run's
// is an obstacle, the verdict is inconclusive and gives the first of those as its reason.
pub table Status       | obstacle: Str? {
  no_valid_calibration | "a run has no calibration that can correct it"
  unusable_calibration | "a run has no calibration that can correct it"
  drifted              | "the readout drifted"
  crosstalk            | "the readout has crosstalk"
  impossible           | "a run is impossible"
  unchecked            | none
  steady               | none
}

// `excess` is in sigmas, and is none unless the run is beyond its reach.
pub data Assessment { measured: RunResult, excess: F64?, status: Status }

// It was corrected, and its drift, its crosstalk and its excess are all within the test's limits.
pub spec fn is_sound(each: RunResult, calibrations: [Calibration], definition: Test) -> Bool {
  has_no_drift(each, definition.drift_sigmas)
    and is_independent(each, calibrations, definition.crosstalk_sigmas)
    and is_possible(each, calibrations, definition)
}

// `was_judged_by` says that this shift is the largest of all those around the run.
spec fn has_no_drift(each: RunResult, limit: F64) -> Bool {
  each.standing is :corrected(used)
    and if used.drift.shift is some(shift) { method.sigmas_apart(shift.used, shift.other) <= limit }
}

// No calibration that's valid for it has a gap over the limit, for any of its terms.
spec fn is_independent(each: RunResult, calibrations: [Calibration], limit: F64) -> Bool {
  every searched in calibrations {
    if method.is_valid_for(searched, each.run) {
      method.has_gaps_within(searched, each.terms, limit)
    }
  }
}

spec fn is_possible(each: RunResult, calibrations: [Calibration], definition: Test) -> Bool {
  if excess.sigmas_beyond(each, calibrations, definition.passes) is some(sigmas) {
    not (sigmas > definition.excess_sigmas)
  }
}

fn Status.applies(self, run: RunResult, excess_sigmas: F64?, limits: Test) -> Bool {
  match (self, run.standing) {
    (:no_valid_calibration, :no_valid_calibration) | (:unusable_calibration, :unusable(_, _)) =>
      true
    (:drifted, :corrected(used)) =>
      used.drift.shift is some(shift) and shift.sigmas() > limits.drift_sigmas
    (:crosstalk, :corrected(used)) => used.crosstalk.gap.sigmas > limits.crosstalk_sigmas
    (:impossible, :corrected(_)) => excess_sigmas is some(sigmas) and sigmas > limits.excess_sigmas
    (:unchecked, :corrected(used)) => used.drift.full.is_empty()
    else => false
  }
}

pub fn assess(
  take measured: RunResult,
  calibrations: [Calibration],
  definition: Test,
) -> Assessment {
  proved require measured.was_judged_by(calibrations)
  claim if succeeds {
    identical(result.measured, measured)
      and (result.status.obstacle is none) == is_sound(measured, calibrations, definition)
  }

  sigmas = excess.of_run(measured, calibrations, definition.passes)
  status = Status.all.first_where(each => each.applies(measured, sigmas, definition)) else :steady
  Assessment { measured, excess: sigmas, status }
}

// Why the verdict is inconclusive, if it is.
pub fn first_obstacle(assessments: [Assessment]) -> Str? {
  claim (result is none) == every each in assessments { each.status.obstacle is none }

  first = try assessments.map(each => each.status).min_by(status => Int(status))
  first.obstacle
}
