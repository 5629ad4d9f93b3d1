// Decides whether a score passes the lab's test.
import json { Json }
import ./refusal { refusal }

// The two uncertainties come from different shots, so they're independent and their variances add.
// `drift_allowance` isn't an uncertainty: it's how far drift may have moved the value toward a
// pass.
pub data Score {
  value: F64,
  shot_variance: F64,
  calibration_variance: F64,
  drift_allowance: Amount = 0.0,
}

pub fn Score.uncertainty(self) -> F64 { (@shot_variance + @calibration_variance).sqrt() }

// Fails if the score overflowed, or if underflow or rounding could have swallowed its uncertainty.
pub fn Score.check_meaningful(self) {
  uncertainty = @uncertainty()
  if not (uncertainty.is_finite() and uncertainty > 1e-140 and uncertainty > 1e-14 * @value.abs()) {
    fail refusal("the formula's numbers are too large or too small to compute with")
  }
}

pub type Side = above | below
pub Side is Json

// With no sigmas at all, a margin would leave the uncertainty out.
pub type Sigmas = F64 where it > 0.0, "must be more than 0"
pub type Amount = F64 where it >= 0.0, "can't be negative"

pub data Margin is Json { sigmas: Sigmas, absolute: Amount = 0.0 }
pub data Criterion { side: Side, bound: F64, margin: Margin }

// How far the score is on the passing side of the bound. It's negative on the other side.
pub fn Criterion.clearance(self, score: Score) -> F64 {
  match @side {
    :above => score.value - @bound
    :below => @bound - score.value
  }
}

pub fn Criterion.required(self, score: Score) -> F64 {
  @margin.absolute + @margin.sigmas * score.uncertainty() + score.drift_allowance
}

pub table Verdict | words: Str     | exit_code: u8 {
  passed          | "PASSED"       | 0
  not_passed      | "NOT PASSED"   | 1
  inconclusive    | "INCONCLUSIVE" | 3
}

// Spelled out apart from the methods above, so that a slip in one of them can't change the claims.
pub spec fn clears(criterion: Criterion, score: Score) -> Bool {
  needed = criterion.margin.absolute
    + criterion.margin.sigmas * (score.shot_variance + score.calibration_variance).sqrt()
    + score.drift_allowance
  match criterion.side {
    :above => score.value > criterion.bound and score.value - criterion.bound >= needed
    :below => score.value < criterion.bound and criterion.bound - score.value >= needed
  }
}

// `corrected` is none if some run couldn't be corrected. An obstacle is a run's status that rules
// out a conclusion.
pub fn decide(criterion: Criterion, corrected: Score?, has_obstacle: Bool) -> Verdict {
  claim (result is :inconclusive) == (corrected is none or has_obstacle)
  claim (result is :passed)
    == (not has_obstacle and corrected is some(score) and clears(criterion, score))

  // An allowance never makes a pass easier.
  claim if result is :passed and corrected is some(score) {
    clears(criterion, Score { ..score, drift_allowance: 0.0 })
  }

  // A score whose value or uncertainty isn't a number never passes.
  claim if result is :passed and corrected is some(score) {
    not score.value.is_nan()
      and not score.shot_variance.is_nan()
      and not score.calibration_variance.is_nan()
  }

  score = corrected else return :inconclusive
  if has_obstacle { return :inconclusive }
  clearance = criterion.clearance(score)
  if clearance > 0.0 and clearance >= criterion.required(score) { :passed } else { :not_passed }
}
