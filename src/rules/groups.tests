// Qubits that share a sensor, and are corrected as a group.
import json
import server/scenarios { CommandResult }
import ../main { refused }
import ./lab { Calibration, Lab, Run, Shots }
import ./samples { morning, opposites }

with scenarios

const shared_sensor = Calibration {
  ..morning,
  preparations: [
    ("00", [720, 24, 16, 40]),
    ("01", [128, 624, 8, 40]),
    ("10", [120, 8, 600, 72]),
    ("11", [120, 24, 16, 640]),
  ],
}

fn Calibration.reading(take self, state: Size, shots: Shots) -> Calibration {
  @preparations[state].1 = shots
  self
}

// It prepares each qubit in both 0 and 1, but lacks two of the pair's states.
fn short_check(taken: Str) -> Calibration {
  Calibration {
    name: "check",
    taken,
    preparations: [("00", [724, 24, 14, 38]), ("11", [124, 18, 12, 646])],
  }
}

// The one run zz, of two qubits that are read together.
fn pair_with(calibrations: [Calibration]) -> Lab {
  Lab {
    calibrations,
    runs: [Run { name: "zz", shots: [840, 48, 32, 680] }],
    read_together: [[0, 1]],
    terms: [(1.0, "zz", [0, 1])],
  }
}

fn zz_and_xx(zz: Shots, xx: Shots, later: Calibration) -> Lab {
  Lab {
    calibrations: [shared_sensor, later],
    runs: [Run { name: "zz", shots: zz }, Run { name: "xx", shots: xx }],
    read_together: [[0, 1]],
  }
}

test "crosstalk within a group is corrected, and the pair passes" {
  preparations: List<(Text, Shots)> = [
    ("00", [724, 24, 14, 38]),
    ("01", [126, 630, 6, 38]),
    ("10", [118, 8, 604, 70]),
    ("11", [124, 18, 12, 646]),
  ]
  evening = Calibration { name: "evening", taken: "17:00", preparations }
  var lab = zz_and_xx([840, 48, 32, 680], [4053, 463, 230, 3254], evening)
  lab.read_together = [[1, 0]]
  expected = """
    Test: Witness

    run  qubits  coefficient  shots  odd       raw  corrected
    zz   0,1               1   1600   80  0.900000   1.000000
    xx   0,1               1   8000  693  0.826750   0.900000

    run  calibration  readout
    zz   morning      steady: the largest shift is 0.8 sigma, against evening
    xx   morning      steady: the largest shift is 0.8 sigma, against evening

    calibration  group  prepared  misread
    morning      0,1    00        0.100 ± 0.011
    morning      0,1    01        0.220 ± 0.015
    morning      0,1    10        0.250 ± 0.015
    morning      0,1    11        0.200 ± 0.014

    raw score        1.727 ± 0.013
    corrected score  1.900 ± 0.038 (shots 0.018, calibration 0.033)
    drift allowance  0.040
    to pass          above 1 by 5 sigma

    PASSED: the corrected score clears the bound by 0.900, and needs 0.228

    """
  expect lab.score() == CommandResult { stdout: expected }

  lab.read_together = []
  lab.expect_lines(3, ["raw score        1.727 ± 0.013", "INCONCLUSIVE: the readout has crosstalk"])
}

test "an unentangled pair doesn't pass as a group, and a check that lacks a state is thin" {
  lab = zz_and_xx([1440, 48, 32, 80], [2646, 1773, 1672, 1909], short_check("17:00"))
  lab.expect_lines(1, [
    "xx   0,1               1   8000  3445  0.138750  -0.050000",
    "zz   morning      not checked for drift: only thin calibrations are next to the run",
    "raw score        1.039 ± 0.016",
    "corrected score  0.950 ± 0.040 (shots 0.022, calibration 0.034)",
    "NOT PASSED: the corrected score isn't above the bound",
  ])
}

test "crosstalk with a qubit outside the group still counts" {
  preparations: List<(Text, Shots)> = [
    ("000", [660, 60, 14, 10, 14, 2, 24, 16]),
    ("010", [117, 11, 364, 260, 7, 1, 24, 16]),
    ("100", [110, 10, 5, 3, 550, 50, 42, 30]),
    ("110", [110, 10, 14, 10, 14, 2, 374, 266]),
    ("001", [360, 360, 4, 20, 8, 8, 7, 33]),
  ]
  lab = Lab {
    calibrations: [Calibration { ..morning, preparations }],
    runs: [Run { name: "z", shots: [720, 120, 18, 30, 22, 10, 131, 549] }],
    read_together: [[0, 1]],
    terms: [(1.0, "z", [0, 1]), (1.0, "z", [1, 2])],
  }

  lab.expect_lines(3, [
    "z    1,2               1   1600  279  0.651250   2.951645",
    "z    morning      crosstalk of 12.7 sigma: qubits 1,2 in preparation 000",
    "morning      2      0.2366 ± 0.0075  0.474 ± 0.018",
    "corrected score  3.95 ± 0.23 (shots 0.10, calibration 0.21)",
    "INCONCLUSIVE: the readout has crosstalk",
  ])
}

// Qubits 3 and 4 are never prepared in 1, or read as it.
fn parts_of_a_group() -> Lab {
  of_three: List<(Text, Shots)> = [
    ("000", [630, 21, 90, 3, 14, 35, 2, 5]),
    ("001", [112, 546, 16, 78, 7, 35, 1, 5]),
    ("100", [105, 7, 15, 1, 525, 63, 75, 9]),
    ("101", [105, 21, 15, 3, 14, 560, 2, 80]),
    ("010", [180, 6, 540, 18, 4, 10, 12, 30]),
  ]
  preparations = of_three.map(((state, shots)) => (state + "00", with_two_zeros(shots)))
  Lab {
    calibrations: [Calibration { ..morning, preparations }],
    runs: [Run { name: "z", shots: with_two_zeros([3000, 124, 600, 52, 2164, 712, 332, 1016]) }],
    read_together: [[4, 3], [2, 0]],
    terms: [(-1.0, "z", [2]), (-2.0, "z", [1, 2]), (0.5, "z", [0, 1, 2])],
    passes: "below",
    bound: -1.0,
  }
}

fn with_two_zeros(shots: Shots) -> Shots { shots.flat_map(count => [count, 0, 0, 0]) }

test "a term with part of a group goes by the whole group's reading" {
  lab = parts_of_a_group()
  expected = """
    Test: Witness

    run  qubits  coefficient  shots   odd       raw  corrected
    z    2                -1   8000  1904  0.524000   0.600000
    z    1,2              -2   8000  1768  0.558000   1.000000
    z    0,1,2           0.5   8000  3904  0.024000  -0.200000

    run  calibration  readout
    z    morning      not checked for drift: no other calibration is next to the run

    calibration  qubit  0 read as 1      1 read as 0
    morning      1      0.1250 ± 0.0059  0.250 ± 0.015

    calibration  group  prepared  misread
    morning      0,2    00        0.1000 ± 0.0077
    morning      0,2    01        0.220 ± 0.015
    morning      0,2    10        0.250 ± 0.015
    morning      0,2    11        0.200 ± 0.014

    raw score        -1.628 ± 0.024
    corrected score  -2.700 ± 0.077 (shots 0.045, calibration 0.062)
    to pass          below -1 by 5 sigma

    PASSED: the corrected score clears the bound by 1.700, and needs 0.383

    """
  expect lab.score() == CommandResult { stdout: expected }
  expect lab.report().runs[0].read_together == [[0, 2]]
}

test "unused groups change neither report" {
  lab = Lab { ..parts_of_a_group(), terms: [(-9.0, "z", [1])] }
  reports = lab.both_reports()
  expect reports.all(each => each.exit_code == 0 and not each.stdout.contains("read_together"))
  expect Lab { ..lab, read_together: none }.both_reports() == reports
}

test "drift in a group names the share that moved" {
  later = shared_sensor.reading(1, [304, 1136, 96, 64])
  evening = Calibration { name: "evening", taken: "17:00", preparations: later.preparations }
  var lab = pair_with([shared_sensor.reading(1, [400, 1040, 0, 160]), evening])
  lab.runs[0].shots = [320, 528, 600, 152]
  (lab.passes, lab.bound) = ("below", -0.5)
  lab.expect_lines(3, [
    "zz   morning      drifted by 9.1 sigma: group 0,1's 01 is read as 10 at 0.000000, but at 0.060000 in evening",
    "corrected score  -1.000 ± 0.046 (shots 0.036, calibration 0.029)",
    "drift allowance  0.184",
    "INCONCLUSIVE: the readout drifted",
  ])
}

test "a calibration that lacks a group's state is unusable, and no other is tried" {
  check = short_check("09:50").valid("09:50", "12:50")
  lab = Lab { ..pair_with([check, shared_sensor]), terms: [(1.0, "zz", [0])] }
  lab.expect_lines(3, [
    "zz   0                 1   1600  712  0.110000          -",
    "zz   check        unusable: it doesn't clearly read group 0,1's 01",
    "raw score        0.110 ± 0.025",
    "INCONCLUSIVE: a run has no calibration that can correct it",
  ])
}

test "a calibration that reads a state rightly little more than half the time is unusable" {
  lab = pair_with([shared_sensor.reading(2, [160, 8, 464, 168])])
  lab.expect_lines(3, [
    "zz   morning      unusable: it doesn't clearly read group 0,1's 10",
    "corrected score  -",
  ])
  expect lab.report().runs[0].status == "unusable_calibration"
}

test "a group isn't corrected outside its calibration's validity period" {
  lab = pair_with([shared_sensor.valid("09:00", "10:00:59.999999999")])
  lab.expect_lines(3, ["zz   0,1               1   1600   80  0.900000          -"])
  run = lab.report().runs[0]
  expect run.status == "no_valid_calibration" and run.read_together == [[0, 1]]
  expect not lab.score().stdout.contains("misread")
}

test "the JSON has the groups and raw numbers of runs that can't be corrected, and no others" {
  lab = Lab {
    calibrations: [
      opposites("morning", "09:00", [281, 1730, 9, 57], [279, 8, 1735, 55]).valid("09:00", "11:00"),
      opposites("noon", "12:00", [290, 1600, 27, 160], [285, 31, 1599, 162])
        .valid("12:00", "14:00"),
    ],
    runs: [
      Run { name: "zz", shots: [480, 48, 16, 480], calibration: "noon" },
      Run { name: "xx", shots: [448, 64, 64, 448] },
    ],
    read_together: [[1, 0]],
    terms: [(1.0, "zz", [0, 1]), (0.5, "xx", [1, 0])],
  }

  expected = """
    \{"name": "Witness", "verdict": "inconclusive",
     "raw": \{"value": 1.25, "uncertainty": 0.019439054923184963,
             "from_shots": 0.019439054923184963, "from_calibration": 0},
     "runs": [
      \{"name": "zz", "shots": 1024, "status": "no_valid_calibration", "read_together": [[0, 1]],
       "terms": [\{"qubits": [0, 1], "coefficient": 1, "odd": 64, "raw": 0.875}]},
      \{"name": "xx", "shots": 1024, "status": "unusable_calibration", "read_together": [[0, 1]],
       "terms": [\{"qubits": [1, 0], "coefficient": 0.5, "odd": 128, "raw": 0.75}]}]}
    """
  expect lab.score(as_json: true)
    == CommandResult { exit_code: 3, stdout: json.pretty(expected) + "\n" }
}

test "every calibration has to prepare each qubit of a used group both ways" {
  var check = short_check("17:00")
  check.preparations[1].0 = "10"
  lab = Lab { ..pair_with([shared_sensor, check]), terms: [(1.0, "zz", [0])] }
  expect lab.score() == refused("calibration check has to prepare qubit 1 in both 0 and 1")
}

test "a qubit can't be in two groups" {
  expect Lab { ..parts_of_a_group(), read_together: [[0, 1], [1, 2]] }.score()
    == refused("lab/experiment.json: read_together: qubit 1 is named twice")
}
