const above_two = Criterion { side: :above, bound: 2.0, margin: Margin { sigmas: 4.0 } }

// The uncertainty is 3/64 from the shots and 4/64 from the calibration, so 5/64 in all.
fn score_of(value: F64) -> Score {
  Score { value, shot_variance: 9.0 / 4096.0, calibration_variance: 16.0 / 4096.0 }
}

test "a score has to reach the margin exactly" {
  expect decide(above_two, score_of(2.3125), false) == :passed
  expect decide(above_two, score_of(2.3124), false) == :not_passed
}

test "the calibration's uncertainty can cost a pass" {
  expect decide(above_two, Score { ..score_of(2.3), calibration_variance: 0.0 }, false) == :passed
  expect decide(above_two, score_of(2.3), false) == :not_passed
}

test "an absolute margin is added to the sigmas" {
  criterion = Criterion { ..above_two, margin: Margin { sigmas: 4.0, absolute: 0.25 } }
  expect decide(criterion, score_of(2.5625), false) == :passed
  expect decide(criterion, score_of(2.56), false) == :not_passed
}

test "the drift allowance is added once, and not for each sigma" {
  expect decide(above_two, Score { ..score_of(2.5625), drift_allowance: 0.25 }, false) == :passed
  expect decide(above_two, Score { ..score_of(2.56), drift_allowance: 0.25 }, false) == :not_passed
}

test "a score far on the wrong side doesn't pass" {
  witness = Criterion { ..above_two, side: :below, bound: 0.0 }
  expect decide(witness, score_of(-0.4), false) == :passed
  expect decide(witness, score_of(0.4), false) == :not_passed
  expect decide(above_two, score_of(-2.8), false) == :not_passed
}

test "a score on the bound doesn't pass, however certain it is" {
  certain = Score { value: 2.0, shot_variance: 0.0, calibration_variance: 0.0 }
  expect decide(above_two, certain, false) == :not_passed
}

test "more uncertainty never turns a failure into a pass" (value: u16, less: u8, extra: u8) {
  score = Score { value: F64(value) / 1000.0, shot_variance: 0.01, calibration_variance: F64(less) }
  worse = Score { ..score, calibration_variance: F64(less) + F64(extra) }
  if decide(above_two, worse, false) is :passed {
    expect decide(above_two, score, false) == :passed
  }
}

expect decide(above_two, score_of(2.8), true) == :inconclusive
expect decide(above_two, none, false) == :inconclusive
