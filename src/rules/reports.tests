// What the text and the JSON of `score` show, and its exit codes for a pass and a miss.
import server/scenarios { CommandResult }
import ./lab { Lab }
import ./samples { bell_pair, drifted_bell_pair, expired_bell_pair }

with scenarios

test "score reports a pass" {
  expected = """
    Test: witness

    run  qubits  coefficient  shots  odd       raw  corrected
    zz   0,1              -1   1000  180  0.640000   1.000000
    xx   1,0              -1   1000  180  0.640000   1.000000

    run  calibration  readout
    zz   early        steady: the largest shift is 0.0 sigma, against late
    xx   early        steady: the largest shift is 0.0 sigma, against late

    calibration  qubit  0 read as 1      1 read as 0
    early        0      0.1000 ± 0.0099  0.1000 ± 0.0099
    early        1      0.1000 ± 0.0099  0.1000 ± 0.0099

    raw score        -0.280 ± 0.035
    corrected score  -1.000 ± 0.074 (shots 0.055, calibration 0.049)
    to pass          below 0 by 5 sigma

    PASSED: the corrected score clears the bound by 1.000, and needs 0.368

    """
  expect bell_pair().score() == CommandResult { stdout: expected }
}

test "score exits with 1 if the margin is missed" {
  Lab { ..bell_pair(), absolute: 0.632 }.expect_lines(1, [
    "to pass          below 0 by 5 sigma + 0.632",
    "NOT PASSED: the corrected score clears the bound by 1.0000, and needs 1.0003",
  ])

  Lab { ..bell_pair(), passes: "above" }.expect_lines(1, [
    "NOT PASSED: the corrected score isn't above the bound",
  ])
}

test "the JSON report leaves out what couldn't be corrected" {
  expect expired_bell_pair().score(as_json: true).exit_code == 3

  report = expired_bell_pair().report()
  expect report.verdict == "inconclusive"
  expect report.corrected is none and report.drift_allowance is none
  expect report.runs[0].status == "steady" and report.runs[0].calibration == "early"
  expect report.runs[1].status == "no_valid_calibration" and report.runs[1].terms[0].odd == 180
}

test "the JSON report gives the margin, and both parts of the uncertainty" {
  report = bell_pair().report()
  expect report.clearance?.to_fixed(3) == "1.000"
  expect report.required?.to_fixed(3) == "0.368"
  expect report.corrected?.from_shots.to_fixed(3) == "0.055"
  expect report.corrected?.from_calibration.to_fixed(3) == "0.049"
}

test "the JSON report tells drift from an unchecked run and an unusable calibration" {
  var lab = drifted_bell_pair()
  expect lab.report().runs[0].status == "drifted"
  lab.calibrations[1].taken = "08:00"
  expect lab.report().runs[0].status == "unchecked"
  lab.calibrations[0].preparations[1].1 = [100, 0, 900, 0]
  expect lab.report().runs[0].status == "unusable_calibration"
}

test "both reports keep a run's terms apart, and a qubit's two rates" {
  // Qubit 0 now has a contrast of 0.78 and an offset of 0.02.
  var lab = bell_pair()
  lab.calibrations[0].preparations[1].1 = [10, 110, 90, 790]
  lab.terms[1] = (-1.0, "zz", [0])
  lab.expect_lines(1, [
    "zz   0,1              -1   1000  180  0.640000   1.025641",
    "zz   0                -1   1000  500  0.000000  -0.025641",
    "early        0      0.1000 ± 0.0099  0.120 ± 0.011",
  ])

  second = lab.report().runs[0].terms[1]
  expect second.odd == 500 and second.raw == 0.0 and second.corrected?.to_fixed(6) == "-0.025641"
}
