// Which status a run gets if several apply, and which reason an inconclusive verdict gives.
import server/scenarios { CommandResult }
import ./lab { Calibration, Lab, Run }
import ./samples { better_noon, coupled_morning, opposites, overcorrected_day, runs_in_turn }

with scenarios

test "drift is named before crosstalk" {
  lab = runs_in_turn([coupled_morning, better_noon])
  lab.expect_lines(3, ["INCONCLUSIVE: the readout drifted"])
  expect lab.score().stdout.contains("zz   morning      drifted by")
  expect lab.report().runs[0].status == "drifted"
}

test "drift and crosstalk are named before an excess" {
  var lab = overcorrected_day()
  later = opposites("later", "11:00", [575, 3144, 58, 323], [565, 58, 3154, 323])
  lab.calibrations.push(later.valid("09:00", "19:00"))
  expect lab.report().runs[0].status == "impossible"

  (strict, status, reason) = each(
    (Lab { ..lab, drift_sigmas: 0.001 }, "drifted", "the readout drifted"),
    (Lab { ..lab, crosstalk_sigmas: 0.001 }, "crosstalk", "the readout has crosstalk"),
  )
  strict.expect_lines(3, ["INCONCLUSIVE: {reason}"])
  expect strict.report().runs[0].status == status
}

test "the reason is the first status that any run has, whichever run that is" {
  // The noon calibration is next to xx alone, since `same` hides it from zz.
  same = Calibration { name: "same", taken: "10:10", preparations: coupled_morning.preparations }
  var lab = runs_in_turn([coupled_morning, same, better_noon])
  if each(false, true) { lab.runs.reverse() }
  lab.expect_lines(3, ["INCONCLUSIVE: the readout drifted"])
  expect lab.report().runs.map(run => (copy run.name, copy run.status)).sorted()
    == [("xx", "drifted"), ("zz", "crosstalk")]
}

test "a run that can't be corrected is the reason, and not another's crosstalk" {
  lab = runs_in_turn([coupled_morning.valid("09:00", "10:15")])
  lab.expect_lines(3, [
    "zz   morning      crosstalk of 36.5 sigma: qubits 0,1 in preparation 00",
    "INCONCLUSIVE: a run has no calibration that can correct it",
  ])
}

test "a run is impossible even if another can't be corrected, which is the reason" {
  var lab = overcorrected_day()
  lab.runs[1].period = ("10:00", "20:00")
  lab.expect_lines(3, [
    "zz   morning      impossible: 19.4 sigma beyond what its terms can reach",
    "INCONCLUSIVE: a run has no calibration that can correct it",
  ])
}

test "each run has a status of its own" {
  lab = Lab {
    calibrations: [
      opposites("morning", "09:00", [290, 1600, 27, 160], [285, 31, 1599, 162])
        .valid("09:00", "11:00"),
      opposites("noon", "12:00", [292, 1596, 29, 160], [287, 28, 1605, 157])
        .valid("12:00", "14:00"),
    ],
    runs: [
      Run { name: "zz", shots: [2020, 27, 30, 0], period: ("10:00", "10:10") },
      Run {
        name: "xx",
        shots: [900, 170, 160, 847],
        period: ("10:20", "10:30"),
        calibration: "noon",
      },
      Run { name: "yy", shots: [310, 770, 760, 237], period: ("10:50", "11:10") },
    ],
    terms: [(1.0, "zz", [0, 1]), (1.0, "xx", [0, 1]), (-1.0, "yy", [0, 1])],
  }

  expected = """
    Test: Witness

    run  qubits  coefficient  shots   odd        raw  corrected
    zz   0,1               1   2077    57   0.945113   1.452314
    xx   0,1               1   2077   330   0.682234          -
    yy   0,1              -1   2077  1530  -0.473279          -

    run  calibration  readout
    zz   morning      impossible: 12.7 sigma beyond what its terms can reach
    xx   noon         not valid for the whole run
    yy   -            no calibration is valid for the whole run

    calibration  qubit  0 read as 1      1 read as 0
    morning      0      0.0900 ± 0.0064  0.1521 ± 0.0080
    morning      1      0.0929 ± 0.0065  0.1526 ± 0.0080

    raw score        2.101 ± 0.026
    corrected score  -
    to pass          above 1 by 5 sigma

    INCONCLUSIVE: a run has no calibration that can correct it

    """
  expect lab.score() == CommandResult { exit_code: 3, stdout: expected }
}
