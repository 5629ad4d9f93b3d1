// Drift between calibrations, thin calibrations, and the drift allowance.
import server/scenarios
import ./lab { Calibration, Lab }
import ./samples {
  bell_pair, better_noon, day_of, drifted_bell_pair, long_evening, long_morning, misreading,
  morning, retuned, runs_in_turn,
}

with scenarios

const drifted_noon = misreading("noon", "12:00", 130, 240, 1040)

test "score exits with 3 if the readout drifted" {
  lab = drifted_bell_pair()
  lab.expect_lines(3, [
    "zz   early        drifted by 7.3 sigma: qubit 1's 1 is misread at 0.100000, but at 0.220000 in late",
    "INCONCLUSIVE: the readout drifted",
  ])
}

test "score says when it couldn't check for drift" {
  var lab = bell_pair()
  lab.calibrations[1].taken = "08:00"
  lab.expect_lines(0, [
    "zz   early        not checked for drift: no other calibration is next to the run",
  ])
}

test "a nearer calibration shows drift from the named one" {
  lab = day_of([long_morning, retuned, long_evening]).naming(["zz", "xx"], "morning")
  lab.expect_lines(3, [
    "zz   0,1               1   1600  244  0.695000   0.960091",
    "xx   0,1               1   1600  280  0.650000   0.898365",
    "zz   morning      drifted by 8.1 sigma: qubit 1's 1 is misread at 0.131250, but at 0.297500 in retuned",
    "xx   morning      drifted by 8.1 sigma: qubit 1's 1 is misread at 0.131250, but at 0.297500 in retuned",
    "raw score        1.345 ± 0.026",
    "corrected score  1.858 ± 0.058 (shots 0.039, calibration 0.044)",
    "drift allowance  0.022",
    "INCONCLUSIVE: the readout drifted",
  ])
}

test "a thin check just after the runs doesn't hide the drift beyond it" {
  lab = runs_in_turn([morning, misreading("check", "10:21", 5, 4, 20), drifted_noon])
  lab.expect_lines(3, [
    "zz   morning      drifted by 7.3 sigma: qubit 0's 1 is misread at 0.250000, but at 0.125000 in noon",
    "xx   morning      drifted by 7.3 sigma: qubit 0's 1 is misread at 0.250000, but at 0.125000 in noon",
    "drift allowance  0.369",
    "INCONCLUSIVE: the readout drifted",
  ])
}

test "a run with only thin calibrations next to it is unchecked, and can pass" {
  lab = runs_in_turn([morning, misreading("check", "10:21", 20, 22, 103)])
  lab.expect_lines(0, [
    "zz   morning      not checked for drift: only thin calibrations are next to the run",
    "xx   morning      not checked for drift: only thin calibrations are next to the run",
    "PASSED: the corrected score clears the bound by 0.944, and needs 0.434",
  ])
  expect lab.report().runs[0].status == "unchecked"
}

test "a check with a tenth of the shots isn't thin, and sets the allowance" {
  lab = runs_in_turn([morning, misreading("check", "10:21", 25, 24, 104), drifted_noon])
  lab.expect_lines(0, [
    "zz   morning      steady: the largest shift is 0.2 sigma, against check",
    "drift allowance  0.053",
    "PASSED: the corrected score clears the bound by 0.944, and needs 0.486",
  ])
}

test "a shift under the drift limit can cost a pass" {
  lab = Lab { ..runs_in_turn([morning, better_noon]), bound: 1.3 }
  ending = """
    raw score        1.183 ± 0.036
    corrected score  1.944 ± 0.087 (shots 0.068, calibration 0.053)
    drift allowance  0.250
    to pass          above 1.3 by 5 sigma

    NOT PASSED: the corrected score clears the bound by 0.644, and needs 0.684

    """
  expect lab.score().stdout.ends_with(ending)
  lab.expect_lines(1, ["zz   morning      steady: the largest shift is 2.9 sigma, against noon"])

  report = lab.report()
  expect report.drift_allowance?.to_fixed(3) == "0.250" and report.required?.to_fixed(3) == "0.684"
}

test "a shift toward passing costs nothing" {
  lab = Lab { ..runs_in_turn([morning, better_noon]), passes: "below", bound: 2.6 }
  lab.expect_lines(0, ["PASSED: the corrected score clears the bound by 0.656, and needs 0.434"])
  expect not lab.score().stdout.contains("allowance")
  expect lab.report().drift_allowance?.to_fixed(3) == "0.000"
}

test "a thin check neither lowers the allowance nor raises it" {
  errors = each(0, 25, 40)
  check = misreading("check", each("09:30", "10:05", "10:21"), errors, errors, 103)
  lab = runs_in_turn([morning, check, better_noon])
  expect lab.report().drift_allowance?.to_fixed(3) == "0.250"
}

test "each run's allowance is its own largest" {
  // `best` is next to both runs, until `same` hides it from xx.
  best = misreading("best", "10:02", 150, 170, 1040)
  same = Calibration { name: "same", taken: "10:05", preparations: morning.preparations }
  (count, expected) = each((3, "0.500"), (4, "0.392"))
  lab = runs_in_turn([morning, best, better_noon, same][..count])
  expect lab.report().drift_allowance?.to_fixed(3) == expected
}
