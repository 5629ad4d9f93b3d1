// Which calibration a run gets: the nearest that's valid for all of it, or the one that it names.
import server/scenarios { CommandResult }
import ../main { refused }
import ./lab { Lab, Run }
import ./samples {
  Drawn, bell_pair, blurred, day_of, drawn_day, expired_bell_pair, long_evening, long_morning,
  quick_check, whole_evening, whole_morning,
}

with scenarios

test "score exits with 3 if a calibration has expired" {
  lab = expired_bell_pair()
  lab.expect_lines(3, [
    "xx   -            no calibration is valid for the whole run",
    "raw score        -0.280 ± 0.035",
    "corrected score  -",
    "INCONCLUSIVE: a run has no calibration that can correct it",
  ])
}

test "a named calibration isn't used outside its period, and nor is another" {
  lab = bell_pair().naming(["zz"], "late")
  lab.expect_lines(3, [
    "zz   0,1              -1   1000  180  0.640000          -",
    "zz   late         not valid for the whole run",
    "xx   early        steady: the largest shift is 0.0 sigma, against late",
    "INCONCLUSIVE: a run has no calibration that can correct it",
  ])
  expect lab.report().runs[0].status == "no_valid_calibration"
}

test "runs that name the morning's calibration get it, and not a nearer check" {
  lab = day_of([long_morning, quick_check, long_evening]).naming(["zz", "xx"], "morning")
  expected = """
    Test: Witness

    run  qubits  coefficient  shots  odd       raw  corrected
    zz   0,1               1   1600  244  0.695000   0.960091
    xx   0,1               1   1600  280  0.650000   0.898365

    run  calibration  readout
    zz   morning      steady: the largest shift is 0.3 sigma, against evening
    xx   morning      steady: the largest shift is 0.3 sigma, against evening

    calibration  qubit  0 read as 1      1 read as 0
    morning      0      0.0225 ± 0.0067  0.140 ± 0.013
    morning      1      0.0300 ± 0.0073  0.131 ± 0.012

    raw score        1.345 ± 0.026
    corrected score  1.858 ± 0.058 (shots 0.039, calibration 0.044)
    drift allowance  0.022
    to pass          above 1 by 5 sigma

    PASSED: the corrected score clears the bound by 0.858, and needs 0.314

    """
  expect lab.score() == CommandResult { stdout: expected }
  expect lab.report().runs[0].calibration == "morning"
}

test "a run that names no calibration gets the nearest, though another run names one" {
  lab = day_of([long_morning, quick_check, long_evening]).naming(["zz"], "morning")
  lab.expect_lines(0, [
    "zz   0,1               1   1600  244  0.695000   0.960091",
    "xx   0,1               1   1600  280  0.650000   0.896504",
    "zz   morning      steady: the largest shift is 0.3 sigma, against evening",
    "xx   check        steady: the largest shift is 0.2 sigma, against evening",
    "morning      0      0.0225 ± 0.0067  0.140 ± 0.013",
    "morning      1      0.0300 ± 0.0073  0.131 ± 0.012",
    "check        0      0.018 ± 0.054    0.125 ± 0.059",
    "check        1      0.036 ± 0.055    0.143 ± 0.060",
    "raw score        1.345 ± 0.026",
    "corrected score  1.86 ± 0.13 (shots 0.04, calibration 0.12)",
    "drift allowance  0.02",
    "PASSED: the corrected score clears the bound by 0.86, and needs 0.67",
  ])
}

test "a run can name a calibration that was taken after it" {
  lab = day_of([long_morning, quick_check, long_evening])
    .naming(["zz"], "evening")
    .naming(["xx"], "morning")
  lab.expect_lines(0, [
    "zz   0,1               1   1600  244  0.695000   0.948750",
    "xx   0,1               1   1600  280  0.650000   0.898365",
    "zz   evening      steady: the largest shift is 0.3 sigma, against morning",
    "xx   morning      steady: the largest shift is 0.3 sigma, against evening",
    "raw score        1.345 ± 0.026",
    "corrected score  1.847 ± 0.049 (shots 0.038, calibration 0.031)",
    "drift allowance  0.011",
    "PASSED: the corrected score clears the bound by 0.847, and needs 0.256",
  ])
}

test "no other calibration stands in for a named one that's unusable" {
  lab = day_of([long_morning, blurred, quick_check, long_evening]).naming(["zz"], "blurred")
  lab.expect_lines(3, [
    "zz   0,1               1   1600  244  0.695000          -",
    "xx   0,1               1   1600  280  0.650000   0.896504",
    "zz   blurred      unusable: it doesn't clearly tell qubit 1's 0 from its 1",
    "xx   check        steady: the largest shift is 0.2 sigma, against evening",
    "raw score        1.345 ± 0.026",
    "corrected score  -",
    "INCONCLUSIVE: a run has no calibration that can correct it",
  ])
}

test "a group is corrected with the named calibration" {
  day = day_of([whole_morning, quick_check, whole_evening])
  lab = Lab { ..day, read_together: [[0, 1]] }.naming(["zz", "xx"], "morning")
  lab.expect_lines(0, [
    "zz   0,1               1   1600  244  0.695000   0.767819",
    "xx   0,1               1   1600  280  0.650000   0.710535",
    "zz   morning      steady: the largest shift is 0.7 sigma, against evening",
    "xx   morning      steady: the largest shift is 0.7 sigma, against evening",
    "morning      0,1    00        0.0525 ± 0.0088",
    "morning      0,1    01        0.151 ± 0.013",
    "morning      0,1    10        0.166 ± 0.013",
    "morning      0,1    11        0.200 ± 0.014",
    "raw score        1.345 ± 0.026",
    "corrected score  1.478 ± 0.045 (shots 0.034, calibration 0.030)",
    "drift allowance  0.023",
    "PASSED: the corrected score clears the bound by 0.478, and needs 0.249",
  ])
}

test "an unknown calibration is refused, even for a run that isn't tested" {
  var lab = day_of([long_morning, long_evening]).naming(["zz", "xx"], "morning")
  lab.runs.push(Run { name: "yy", shots: [5, 3, 4, 4], calibration: "Morning" })
  expect lab.score()
    == refused(`lab/experiment.json: run yy: there's no calibration named "Morning"`)
}

// What the text's table of runs gives as zz's calibration. The JSON leaves out an unusable one.
fn calibration_of_zz(printed: Str) -> Text {
  row = printed.lines().filter(line => line.starts_with("zz"))[1]
  row.words().get(1) else panic("it has a second column")
}

test "naming the calibration that a run gets anyway changes neither report" (
  first: Drawn,
  others: [Drawn],
  is_grouped: Bool,
) {
  lab = drawn_day([first.valid_throughout()] + others, is_grouped)
  unnamed = lab.both_reports()
  own = calibration_of_zz(unnamed[0].stdout)
  expect lab.naming(["zz"], own).both_reports() == unnamed
  expect lab.naming(["zz", "xx"], own).both_reports() == unnamed
}

test "but for crosstalk, a run that names a calibration is judged as if no other were valid" (
  named: Drawn,
  others: [Drawn],
  is_grouped: Bool,
) {
  var lab = Lab { ..drawn_day([named] + others, is_grouped), crosstalk_sigmas: 1000.0 }
  name = lab.calibrations[0].name
  lab.calibrations.sort_by(each => each.taken[..])
  var with_name = lab.naming(["zz"], name).report()

  for edit each in lab.calibrations {
    if each.name != name { each.validity = ("08:00", "08:00") }
  }

  alone = lab.report()
  with_name.runs[0].crosstalk_sigmas = alone.runs[0].crosstalk_sigmas
  expect with_name.runs[0] == alone.runs[0] and with_name.raw == alone.raw
}
