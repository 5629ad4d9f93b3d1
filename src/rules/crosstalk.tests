// Crosstalk: its limit, the calibrations that it's looked for in, and the pooling of their files.
import random
import server/scenarios { CommandResult }
import ./lab { Calibration, Lab }
import ./samples {
  Drawn, Pick, coupled_morning, day_of, drawn_day, leaky, long_evening, long_morning, opposites,
  runs_in_turn,
}

with scenarios

test "score exits with 3 if the readout has crosstalk, and still shows the score" {
  lab = runs_in_turn([coupled_morning])
  expected = """
    Test: Witness

    run  qubits  coefficient  shots  odd       raw  corrected
    zz   0,1               1   1040  170  0.673077   1.314998
    xx   0,1               1   1040  255  0.509615   0.977891

    run  calibration  readout
    zz   morning      crosstalk of 36.5 sigma: qubits 0,1 in preparation 00
    xx   morning      crosstalk of 36.5 sigma: qubits 0,1 in preparation 00

    calibration  qubit  0 read as 1      1 read as 0
    morning      0      0.0000 ± 0.0017  0.250 ± 0.014
    morning      1      0.1226 ± 0.0073  0.240 ± 0.013

    raw score        1.183 ± 0.036
    corrected score  2.29 ± 0.10 (shots 0.08, calibration 0.07)
    to pass          above 1 by 5 sigma

    INCONCLUSIVE: the readout has crosstalk

    """
  expect lab.score() == CommandResult { exit_code: 3, stdout: expected }
  expect lab.report().runs[0].status == "crosstalk"
}

test "crosstalk up to the test's own limit can pass" {
  lab = Lab { ..runs_in_turn([coupled_morning]), crosstalk_sigmas: 50.0 }
  lab.expect_lines(0, [
    "zz   morning      not checked for drift: no other calibration is next to the run",
    "PASSED: the corrected score clears the bound by 1.29, and needs 0.52",
  ])

  gap = lab.report().runs[0].crosstalk_sigmas else panic("it was corrected")
  expect gap.to_fixed(1) == "36.5"
  expect Lab { ..lab, crosstalk_sigmas: gap }.score().exit_code == 0
  expect Lab { ..lab, crosstalk_sigmas: gap - 1e-9 }.score().exit_code == 3
}

test "crosstalk is looked for in every valid calibration, whichever a run names" {
  nearest = Calibration { ..long_evening, name: "retuned", taken: "09:50" }
  day = Lab { ..day_of([long_morning, leaky, nearest]), drift_sigmas: 20.0 }
  lab = day.naming(["zz"], "leaky").naming(["xx"], "morning")
  lab.expect_lines(3, [
    "zz   0,1               1   1600  244  0.695000   1.372137",
    "xx   0,1               1   1600  280  0.650000   0.898365",
    "zz   leaky        crosstalk of 18.5 sigma: qubits 0,1 in preparation 01",
    "xx   morning      crosstalk of 18.5 sigma: qubits 0,1 in preparation 01 of leaky",
    "raw score        1.345 ± 0.026",
    "corrected score  2.271 ± 0.072 (shots 0.049, calibration 0.052)",
    "drift allowance  0.525",
    "INCONCLUSIVE: the readout has crosstalk",
  ])
}

// In both, qubit 1 copies qubit 0's reading on the same share of shots.
const copying_morning = Calibration {
  name: "morning",
  taken: "09:00",
  preparations: [
    ("00", [2925, 79, 79, 17]),
    ("01", [839, 2165, 12, 84]),
    ("10", [459, 12, 2165, 464]),
  ],
}

const copying_check = Calibration {
  name: "check",
  taken: "09:59",
  preparations: [("00", [358, 10, 10, 2]), ("01", [103, 265, 2, 10]), ("10", [56, 2, 265, 57])],
}

fn copying_day(calibrations: [Calibration]) -> Lab {
  day_of(calibrations, zz: [774, 151, 151, 574], xx: [763, 161, 161, 565])
}

test "a short check doesn't hide the crosstalk that a full calibration shows" {
  lab = copying_day([copying_morning, copying_check])
  expected = """
    Test: Witness

    run  qubits  coefficient  shots  odd       raw  corrected
    zz   0,1               1   1650  302  0.633939   1.204362
    xx   0,1               1   1650  322  0.609697   1.157929

    run  calibration  readout
    zz   check        crosstalk of 16.3 sigma: qubits 0,1 in preparation 00 of morning
    xx   check        crosstalk of 16.3 sigma: qubits 0,1 in preparation 00 of morning

    calibration  qubit  0 read as 1      1 read as 0
    check        0      0.0316 ± 0.0077  0.153 ± 0.019
    check        1      0.093 ± 0.011    0.276 ± 0.023

    raw score        1.244 ± 0.028
    corrected score  2.36 ± 0.13 (shots 0.06, calibration 0.12)
    to pass          above 1 by 5 sigma

    INCONCLUSIVE: the readout has crosstalk

    """
  expect lab.score() == CommandResult { exit_code: 3, stdout: expected }
}

test "a calibration shows crosstalk only for the runs that it's valid for" {
  var lab = copying_day([copying_morning, copying_check])
  lab.calibrations[0].validity = ("09:00", "10:01")
  lab.runs[1].period = ("10:00", "10:15")
  lab.expect_lines(3, [
    "zz   check        crosstalk of 16.3 sigma: qubits 0,1 in preparation 00 of morning",
    "xx   check        not checked for drift: no other calibration is next to the run",
    "corrected score  2.36 ± 0.13 (shots 0.06, calibration 0.12)",
    "INCONCLUSIVE: the readout has crosstalk",
  ])
}

test "an unusable calibration still shows crosstalk" {
  // Every parity is wrong, where half should be: 0.5 / sqrt(12.5 / 825 / 800) sigma.
  tied = opposites("tied", "08:00", [400, 0, 0, 400], [400, 0, 0, 400])
  lab = day_of([tied, long_morning])
  lab.expect_lines(3, [
    "zz   morning      crosstalk of 114.9 sigma: qubits 0,1 in preparation 01 of tied",
    "INCONCLUSIVE: the readout has crosstalk",
  ])
}

test "a run's own calibration wins a tie for crosstalk, and otherwise the first that's listed" {
  twin = Calibration { ..copying_morning, name: "twin", taken: "09:10" }
  (name, ending) = each(("morning", ""), ("twin", ""), ("check", " of morning"))
  lab = copying_day([copying_morning, twin, copying_check]).naming(["zz"], name)
  lab.expect_lines(3, [
    "zz   {name.pad_end(11)}  crosstalk of 16.3 sigma: qubits 0,1 in preparation 00{ending}",
  ])
}

test "each run settles a tie for itself, and by the order of the list and not of the day" {
  preparations: List<(Text, List<Int>)> = [
    ("00", [1960, 52, 53, 12]),
    ("01", [562, 1451, 8, 56]),
    ("10", [308, 8, 1450, 311]),
  ]
  var lab = copying_day([
    Calibration { name: "evening", taken: "17:00", preparations },
    Calibration { name: "morning", taken: "09:00", preparations },
    copying_check,
  ]).naming(["xx"], "morning")
  (lab.runs[0].period, lab.runs[1].period) = (("10:00", "10:10"), ("10:10", "10:20"))
  expected = """
    Test: Witness

    run  qubits  coefficient  shots  odd       raw  corrected
    zz   0,1               1   1650  302  0.633939   1.204362
    xx   0,1               1   1650  322  0.609697   1.150830

    run  calibration  readout
    zz   check        crosstalk of 13.3 sigma: qubits 0,1 in preparation 00 of evening
    xx   morning      crosstalk of 13.3 sigma: qubits 0,1 in preparation 00

    calibration  qubit  0 read as 1      1 read as 0
    check        0      0.0316 ± 0.0077  0.153 ± 0.019
    check        1      0.093 ± 0.011    0.276 ± 0.023
    morning      0      0.0311 ± 0.0028  0.1521 ± 0.0080
    morning      1      0.0922 ± 0.0045  0.2744 ± 0.0098

    raw score        1.244 ± 0.028
    corrected score  2.355 ± 0.085 (shots 0.056, calibration 0.064)
    drift allowance  0.007
    to pass          above 1 by 5 sigma

    INCONCLUSIVE: the readout has crosstalk

    """
  expect lab.score() == CommandResult { exit_code: 3, stdout: expected }
}

test "adding a calibration, or naming one, never lowers a run's crosstalk" {
  // Every two kinds are tried, and the second is valid for the runs unless it expires early.
  first = Drawn { kind: each(0..6), time: 0, from: 0, until: 5 }
  (time, until) = each<(Pick, Pick)>((1, 5), (5, 5), (1, 2))
  whole = drawn_day([first, Drawn { kind: each(0..6), time, from: 0, until }], each(false, true))
  var labs = List<Lab>()
  for count in 1..=whole.calibrations.size {
    labs.push(Lab { ..whole, calibrations: whole.calibrations[..count] })
  }

  for each in whole.calibrations { labs.push(whole.naming(["zz"], each.name)) }
  expect labs.filter_map(lab => lab.report().runs[0].crosstalk_sigmas).is_sorted()
}

test "saving a calibration in batches doesn't hide its crosstalk" {
  preparations = List.filled(5, copying_check.preparations).flatten()
  lab = copying_day([Calibration { ..copying_morning, preparations }])
  lab.expect_lines(3, [
    "zz   morning      crosstalk of 12.3 sigma: qubits 0,1 in preparation 00",
    "xx   morning      crosstalk of 12.3 sigma: qubits 0,1 in preparation 00",
    "morning      0      0.0316 ± 0.0030  0.1526 ± 0.0083",
    "corrected score  2.362 ± 0.075 (shots 0.056, calibration 0.051)",
    "INCONCLUSIVE: the readout has crosstalk",
  ])
}

test "batches that differ from each other aren't crosstalk" {
  var uneven = opposites("morning", "09:00", [137, 910, 0, 3], [383, 16, 1631, 70])
  uneven.preparations.push(("01", [241, 726, 21, 62]))
  lab = day_of([uneven], zz: [747, 201, 201, 501], xx: [737, 211, 211, 491])
  lab.expect_lines(0, [
    "zz   morning      not checked for drift: no other calibration is next to the run",
    "morning      1      0.0410 ± 0.0046  0.1900 ± 0.0086",
    "corrected score  1.618 ± 0.060 (shots 0.052, calibration 0.029)",
    "PASSED: the corrected score clears the bound by 0.618, and needs 0.299",
  ])
}

// It has the same shots, in files of any sizes. Each state's first file stays in its place.
fn Calibration.divided(take self, edit rng: random.Rng) -> Calibration {
  for _ in 0..1 + rng.below(8) {
    edit whole = @preparations[rng.below(@preparations.size)]
    moved = whole.1.map(count => rng.below(count + 1))
    if moved.sum() == 0 or moved == whole.1 { continue }
    for outcome, count in moved { whole.1[outcome] -= count }
    batch = (whole.0, moved)
    @preparations.push(batch)
  }

  self
}

test "how a preparation's shots are divided among files changes neither report" (
  first: Drawn,
  others: [Drawn],
  is_grouped: Bool,
  seed: u32,
) {
  var rng = random.new(seed)
  lab = drawn_day([first.valid_throughout()] + others, is_grouped)
  divided = Lab { ..lab, calibrations: lab.calibrations.map(each => each.divided(edit rng)) }
  expect divided.both_reports() == lab.both_reports()
}
