// A run's excess: how far its part of the score is beyond what its terms can reach.
import random
import server/scenarios { CommandResult }
import ../main { refused }
import ./lab { Lab }
import ./samples {
  day_of, opposites, overcorrected_day, stale_morning, whole_evening, whole_morning,
}

with scenarios

test "a run that's beyond what its terms can reach doesn't pass" {
  lab = overcorrected_day()
  expected = """
    Test: Witness

    run  qubits  coefficient  shots   odd       raw  corrected
    zz   0,1               1   4100    90  0.956098   1.480376
    xx   0,1               1   4100  1980  0.034146   0.036808

    run  calibration  readout
    zz   morning      impossible: 19.4 sigma beyond what its terms can reach
    xx   morning      not checked for drift: no other calibration is next to the run

    calibration  qubit  0 read as 1      1 read as 0
    morning      0      0.0929 ± 0.0046  0.1520 ± 0.0056
    morning      1      0.0929 ± 0.0046  0.1520 ± 0.0056

    raw score        0.990 ± 0.016
    corrected score  1.517 ± 0.037 (shots 0.028, calibration 0.025)
    to pass          above 1 by 5 sigma

    INCONCLUSIVE: a run is impossible

    """
  expect lab.score() == CommandResult { exit_code: 3, stdout: expected }
  expect lab.report().runs[0].status == "impossible"
}

test "an excess is toward passing, in sigmas of the run alone, up to the test's limit" {
  lab = Lab {
    ..day_of([stale_morning], zz: [4010, 45, 45, 0], xx: [3909, 146, 43, 2]),
    terms: [(-2.0, "zz", [0, 1]), (-2.0, "xx", [0, 1])],
  }

  Lab { ..lab, passes: "below", bound: -2.0, excess_sigmas: 18.0 }.expect_lines(3, [
    "xx   0,1              -2   4100  189  0.907805   1.400884",
    "zz   morning      impossible: 19.4 sigma beyond what its terms can reach",
    "xx   morning      not checked for drift: no other calibration is next to the run",
    "corrected score  -5.763 ± 0.095 (shots 0.028, calibration 0.091)",
    "INCONCLUSIVE: a run is impossible",
  ])
  expect Lab { ..lab, passes: "above", bound: -7.0 }.report().runs[0].status == "unchecked"
}

test "a run's drift allowance comes off its excess" {
  calibrations = [
    opposites("morning", "09:00", [581, 3241, 42, 236], [581, 42, 3241, 236]),
    opposites("evening", "11:50", [593, 3306, 31, 170], [593, 31, 3306, 170]),
  ]
  (zz, xx) = ([3811, 142, 142, 5], [1824, 464, 464, 1348])
  day_of(calibrations, zz, xx).expect_lines(0, [
    "zz   0,1               1   4100  284  0.861463   1.170075",
    "zz   morning      steady: the largest shift is 3.6 sigma, against evening",
    "drift allowance  0.152",
    "PASSED: the corrected score clears the bound by 1.049, and needs 0.328",
  ])
  expect day_of(calibrations[..1], zz, xx).report().runs[0].status == "impossible"
}

test "a run that counts for nothing isn't impossible, and one whose sigma is lost is refused" {
  var lab = overcorrected_day()
  lab.terms[0].0 = 0.0
  expect lab.report().runs[0].status == "unchecked"
  lab.terms[0].0 = 1e-200
  expect lab.score() == refused("the formula's numbers are too large or too small to compute with")
}

// Works it out from the report of a test that has only this run's terms.
fn excess_alone(lab: Lab, run: Str, toward_passing: F64) -> F64 {
  terms = lab.terms.filter(term => term.1 == run)
  report = Lab { ..lab, terms }.report()
  (some(score), some(allowance)) =
    (report.corrected, report.drift_allowance) else panic("it was corrected")
  (toward_passing * score.value - terms.sum(term => term.0.abs()) - allowance) / score.uncertainty
}

test "a test never passes if a run's excess is over the limit, and else it's no obstacle" {
  seed = each(0..24)
  var rng = random.new(seed)
  (side, sign) = if seed % 2 == 0 { ("above", 1.0) } else { ("below", -1.0) }
  var lab = day_of(
    [whole_morning, whole_evening][..1 + rng.below(2)],
    [rng.below(20), rng.below(20), rng.below(20), 1500],
    [rng.below(1000), rng.below(20), rng.below(20), 900],
  )
  if rng.chance(0.5) { lab.read_together = [[0, 1]] }
  lab.terms = [
    (sign * 3.0 * rng.float(), "zz", [0, 1]),
    (-sign * rng.float(), "zz", [1]),
    (sign * (rng.float() - 0.3), "xx", [1, 0]),
  ]
  lab = Lab { ..lab, passes: side, bound: -sign * 9.0, crosstalk_sigmas: 99.0 }

  largest = max(excess_alone(lab, "zz", sign), excess_alone(lab, "xx", sign))
  for (scale, verdict) in [(1.000001, "passed"), (0.999999, "inconclusive")] {
    expect Lab { ..lab, excess_sigmas: scale * largest }.report().verdict == verdict
  }
}
