// The tests in rules/ run the real main on this simulated machine, with a file for each subject.
import json
import random
import server/scenarios { CommandResult, read_file_bytes, run_command, write_file }
import ./helpers

pub fn with_tool(scene: fn()) {
  scenarios.run(main, autostart: false, files: [("shots.txt", "001\n011\n110\n")], scene)
}

pub fn refused(message: Str) -> CommandResult {
  CommandResult { exit_code: 2, stderr: "qshot: {message}\n" }
}

// Scores the witness, and checks the exit code and some lines of the report.
fn expect_report(exit_code: u8, lines: [Str]) {
  outcome = run_command("score lab witness.json")
  expect outcome.exit_code == exit_code
  for line in lines { expect outcome.stdout.lines().has(line) }
}

fn first_status() -> Text {
  found = json.parse(run_command("score lab witness.json --json").stdout)
  found.at("runs").item(0).at("status").text()
}

// A calibration's name and time, and each preparation's state and its shots of each outcome.
data Taken {
  name: Text,
  time: Text,
  preparations: List<(Text, List<Int>)>,
  validity: (Text, Text)? = none,
}

// It prepares 10 and 01, and never misreads a 0. Each qubit's 1 is misread this many times.
fn misreading(name: Str, time: Str, first: Int, second: Int, shots: Int) -> Taken {
  Taken {
    name,
    time,
    preparations: [("10", [first, 0, shots - first, 0]), ("01", [second, shots - second, 0, 0])],
  }
}

fn morning() -> Taken { misreading("morning", "09:00", 260, 250, 1040) }

// Unless they say otherwise, the first is valid until noon, and the others for no time at all.
fn write_calibrations(calibrations: [Taken]) -> Text {
  var entries = List<Text>()
  for at, each in calibrations {
    preparations = List.filled_by(each.preparations.size, i => {
      (state, counts) = each.preparations[i]
      write_file("lab/{each.name}-{i}", helpers.packed_counts(counts))
      "\{'prepared': '{state}', 'file': '{each.name}-{i}'}"
    })

    (from, until) = each.validity else (each.time, if at == 0 { "12:00" } else { each.time })
    entries.push("""
      \{'name': '{each.name}', 'taken': '2027-01-08T{each.time}:00Z',
       'valid_from': '2027-01-08T{from}:00Z', 'valid_until': '2027-01-08T{until}:00Z',
       'preparations': [{preparations.join(", ")}]}
      """)
  }

  entries.join(", ")
}

// Two runs from 10:00 to 10:20, and a test of whether ZZ + XX meets `criterion` by 5 sigma.
fn with_pair(calibrations: [Taken], criterion: Str, scene: fn()) {
  with_tool(() => {
    write_file("lab/zz", helpers.packed_counts([540, 85, 85, 330]))
    write_file("lab/xx", helpers.packed_counts([495, 130, 125, 290]))
    record = """
      \{'qubits': 2, 'calibrations': [{write_calibrations(calibrations)}], 'runs': [
       \{'name': 'zz', 'file': 'zz', 'started': '2027-01-08T10:00:00Z', 'ended': '2027-01-08T10:10:00Z'},
       \{'name': 'xx', 'file': 'xx', 'started': '2027-01-08T10:10:00Z', 'ended': '2027-01-08T10:20:00Z'}]}
      """
    witness = """
      \{'name': 'Witness', {criterion}, 'margin': \{'sigmas': 5}, 'terms': [
       \{'coefficient': 1, 'run': 'zz', 'qubits': [0, 1]},
       \{'coefficient': 1, 'run': 'xx', 'qubits': [0, 1]}]}
      """
    write_file("lab/experiment.json", record.replace("'", "\""))
    write_file("witness.json", witness.replace("'", "\""))
    scene()
  })
}

const above_one = "'passes': 'above', 'bound': 1"

fn better_noon() -> Taken { misreading("noon", "12:00", 205, 210, 1040) }

// Its qubits aren't misread independently: qubit 1 is right in all of 00, and often wrong in 10.
fn with_crosstalk() -> Taken {
  preparations: List<(Text, List<Int>)> = [
    ("00", [1040, 0, 0, 0]),
    ("01", [250, 790, 0, 0]),
    ("10", [195, 65, 590, 190]),
  ]
  Taken { ..morning(), preparations }
}

test "drift is named before crosstalk" with scenarios {
  with_pair([with_crosstalk(), better_noon()], above_one, () => {
    expect_report(3, ["INCONCLUSIVE: the readout drifted"])
    expect run_command("score lab witness.json").stdout.contains("zz   morning      drifted by")
    expect first_status() == "drifted"
  })
}

test "so is a run that can't be corrected" with scenarios {
  with_pair([with_crosstalk()], above_one, () => {
    record = scenarios.read_file("lab/experiment.json") else panic("it was written")
    write_file("lab/experiment.json", record.replace("T12:00", "T10:15"))
    expect_report(3, [
      "zz   morning      crosstalk of 36.5 sigma: qubits 0,1 in preparation 00",
      "INCONCLUSIVE: a run has no calibration that can correct it",
    ])
  })
}

// Each run has a name and its shots of each outcome, and each term a coefficient, a run and qubits.
data Grouped {
  groups: Text = "[[0, 1]]",
  calibrations: List<Taken> = [shared_sensor()],
  runs: List<(Text, List<Int>)> = [("zz", [840, 48, 32, 680])],
  terms: List<(F64, Text, List<Int>)> = [(1.0, "zz", [0, 1])],
  criterion: Text = above_one,
}

fn shared_sensor() -> Taken {
  preparations: List<(Text, List<Int>)> = [
    ("00", [720, 24, 16, 40]),
    ("01", [128, 624, 8, 40]),
    ("10", [120, 8, 600, 72]),
    ("11", [120, 24, 16, 640]),
  ]
  Taken { ..morning(), preparations }
}

fn with_groups(lab: Grouped, scene: fn()) {
  with_tool(() => {
    runs = lab.runs.map(((name, counts)) => {
      write_file("lab/{name}", helpers.packed_counts(counts))
      "\{'name': '{name}', 'file': '{name}', 'started': '2027-01-08T10:00:00Z', 'ended': '2027-01-08T10:01:00Z'}"
    })

    terms = lab.terms.map(
      ((
        coefficient,
        run,
        qubits,
      )) => "\{'coefficient': {coefficient}, 'run': '{run}', 'qubits': {qubits}}"
    )
    record = """
      \{'qubits': {lab.calibrations[0].preparations[0].0.size}, 'read_together': {lab.groups},
       'calibrations': [{write_calibrations(lab.calibrations)}], 'runs': [{runs.join(", ")}]}
      """
    witness = "\{'name': 'Witness', {lab.criterion}, 'margin': \{'sigmas': 5}, 'terms': [{terms.join(", ")}]}"
    write_file("lab/experiment.json", record.replace("'", "\""))
    write_file("witness.json", witness.replace("'", "\""))
    scene()
  })
}

fn edit_record(original: Str, replacement: Str) {
  record = scenarios.read_file("lab/experiment.json") else panic("it was written")
  expect record.contains(original)
  write_file("lab/experiment.json", record.replace(original, replacement))
}

fn opposites(name: Str, time: Str, of_01: [Int], of_10: [Int]) -> Taken {
  Taken { name, time, preparations: [("01", of_01), ("10", of_10)] }
}

const long_morning = opposites("morning", "09:00", [103, 679, 2, 16], [109, 3, 667, 21])
const quick_check = opposites("check", "09:55", [8, 47, 0, 1], [7, 0, 47, 2])
const long_evening = opposites("evening", "17:00", [101, 683, 3, 13], [106, 3, 672, 19])
const retuned = opposites("retuned", "09:50", [233, 549, 5, 13], [107, 3, 670, 20])
const blurred = opposites("blurred", "09:20", [391, 395, 7, 7], [105, 102, 301, 292])
const leaky = opposites("leaky", "09:20", [101, 563, 131, 5], [105, 3, 673, 19])

fn Taken.with_every_state(take self, of_00: [Int], of_11: [Int]) -> Taken {
  @preparations.insert(0, ("00", of_00))
  @preparations.push(("11", of_11))
  self
}

const whole_morning = long_morning.with_every_state([758, 23, 18, 1], [102, 31, 27, 640])
const whole_evening = long_evening.with_every_state([763, 19, 17, 1], [105, 25, 28, 642])

fn day_of(calibrations: [Taken]) -> Grouped {
  Grouped {
    groups: "[]",
    calibrations: calibrations.map(each => Taken { ..each, validity: ("09:00", "19:00") }),
    runs: [("zz", [797, 125, 119, 559]), ("xx", [773, 143, 137, 547])],
    terms: [(1.0, "zz", [0, 1]), (1.0, "xx", [0, 1])],
  }
}

fn day_with(calibrations: [Taken], zz: [Int], xx: [Int]) -> Grouped {
  Grouped { ..day_of(calibrations), runs: [("zz", zz), ("xx", xx)] }
}

// It misreads more than the runs did, so it corrects too much.
const stale_morning = opposites("morning", "09:00", [565, 3154, 58, 323], [565, 58, 3154, 323])

fn overcorrected_day() -> Grouped {
  day_with([stale_morning], [4010, 45, 45, 0], [1349, 990, 990, 771])
}

test "a run that's beyond what its terms can reach doesn't pass" with scenarios {
  with_groups(overcorrected_day(), () => {
    expected = """
      Test: Witness

      run  qubits  coefficient  shots   odd       raw  corrected
      zz   0,1               1   4100    90  0.956098   1.480376
      xx   0,1               1   4100  1980  0.034146   0.036808

      run  calibration  readout
      zz   morning      impossible: 19.4 sigma beyond what its terms can reach
      xx   morning      not checked for drift: no other calibration is next to the run

      calibration  qubit  0 read as 1      1 read as 0
      morning      0      0.0929 ± 0.0046  0.1520 ± 0.0056
      morning      1      0.0929 ± 0.0046  0.1520 ± 0.0056

      raw score        0.990 ± 0.016
      corrected score  1.517 ± 0.037 (shots 0.028, calibration 0.025)
      to pass          above 1 by 5 sigma

      INCONCLUSIVE: a run is impossible

      """
    expect run_command("score lab witness.json") == CommandResult { exit_code: 3, stdout: expected }
    expect first_status() == "impossible"
  })
}

test "an excess is toward passing, in sigmas of the run alone, up to the test's limit"
    with scenarios {
  lab = Grouped {
    ..day_with([stale_morning], [4010, 45, 45, 0], [3909, 146, 43, 2]),
    terms: [(-2.0, "zz", [0, 1]), (-2.0, "xx", [0, 1])],
    criterion: "'passes': 'below', 'bound': -2, 'excess_sigmas': 18",
  }

  with_groups(lab, () => {
    expect_report(3, [
      "xx   0,1              -2   4100  189  0.907805   1.400884",
      "zz   morning      impossible: 19.4 sigma beyond what its terms can reach",
      "xx   morning      not checked for drift: no other calibration is next to the run",
      "corrected score  -5.763 ± 0.095 (shots 0.028, calibration 0.091)",
      "INCONCLUSIVE: a run is impossible",
    ])
  })

  with_groups(Grouped { ..lab, criterion: "'passes': 'above', 'bound': -7" }, () => {
    expect first_status() == "unchecked"
  })
}

test "a run's drift allowance comes off its excess" with scenarios {
  calibrations = [
    opposites("morning", "09:00", [581, 3241, 42, 236], [581, 42, 3241, 236]),
    opposites("evening", "11:50", [593, 3306, 31, 170], [593, 31, 3306, 170]),
  ]
  (zz, xx) = ([3811, 142, 142, 5], [1824, 464, 464, 1348])
  with_groups(day_with(calibrations, zz, xx), () => {
    expect_report(0, [
      "zz   0,1               1   4100  284  0.861463   1.170075",
      "zz   morning      steady: the largest shift is 3.6 sigma, against evening",
      "drift allowance  0.152",
      "PASSED: the corrected score clears the bound by 1.049, and needs 0.328",
    ])
  })

  with_groups(day_with(calibrations[..1], zz, xx), () => { expect first_status() == "impossible" })
}

test "a run is impossible even if another can't be corrected, which is the reason" with scenarios {
  with_groups(overcorrected_day(), () => {
    edit_record(`10:01:00Z"}]`, `20:00:00Z"}]`)
    expect_report(3, [
      "zz   morning      impossible: 19.4 sigma beyond what its terms can reach",
      "INCONCLUSIVE: a run has no calibration that can correct it",
    ])
  })
}

test "drift and crosstalk are named before an excess" with scenarios {
  (limit, status, reason) = each(
    ("drift_sigmas", "drifted", "the readout drifted"),
    ("crosstalk_sigmas", "crosstalk", "the readout has crosstalk"),
  )
  var lab = overcorrected_day()
  lab.calibrations.push(opposites("later", "11:00", [575, 3144, 58, 323], [565, 58, 3154, 323]))
  lab.calibrations[1].validity = ("09:00", "19:00")
  with_groups(lab, () => { expect first_status() == "impossible" })
  lab.criterion += ", '{limit}': 0.001"
  with_groups(lab, () => {
    expect_report(3, ["INCONCLUSIVE: {reason}"])
    expect first_status() == status
  })
}

test "a run that counts for nothing isn't impossible, and one whose sigma is lost is refused"
    with scenarios {
  var lab = overcorrected_day()
  lab.terms[0].0 = 0.0
  with_groups(lab, () => { expect first_status() == "unchecked" })
  lab.terms[0].0 = 1e-200
  with_groups(lab, () => {
    expect run_command("score lab witness.json")
      == refused("the formula's numbers are too large or too small to compute with")
  })
}

fn json_report_of(lab: Grouped) -> Text {
  var report = ""
  with_groups(lab, () => { report = run_command("score lab witness.json --json").stdout })
  report
}

fn number_in(value: json.Node) -> F64 { value.as_float() else panic("the report has it") }

// Works it out from the report of a test that has only this run's terms.
fn excess_alone(lab: Grouped, run: Str, toward_passing: F64) -> F64 {
  terms = lab.terms.filter(term => term.1 == run)
  found = json.parse(json_report_of(Grouped { ..lab, terms }))
  beyond = toward_passing * number_in(found.at("corrected").at("value"))
    - terms.sum(term => term.0.abs())
    - number_in(found.at("drift_allowance"))
  beyond / number_in(found.at("corrected").at("uncertainty"))
}

test "a test never passes if a run's excess is over the limit, and else it's no obstacle"
    with scenarios {
  seed = each(0..24)
  var rng = random.new(seed)
  (side, sign) = if seed % 2 == 0 { ("above", 1.0) } else { ("below", -1.0) }
  var lab = day_with(
    [whole_morning, whole_evening][..1 + rng.below(2)],
    [rng.below(20), rng.below(20), rng.below(20), 1500],
    [rng.below(1000), rng.below(20), rng.below(20), 900],
  )
  if rng.chance(0.5) { lab.groups = "[[0, 1]]" }
  lab.terms = [
    (sign * 3.0 * rng.float(), "zz", [0, 1]),
    (-sign * rng.float(), "zz", [1]),
    (sign * (rng.float() - 0.3), "xx", [1, 0]),
  ]
  lab.criterion = "'passes': '{side}', 'bound': {-sign * 9.0}, 'crosstalk_sigmas': 99"

  largest = max(excess_alone(lab, "zz", sign), excess_alone(lab, "xx", sign))
  for (scale, verdict) in [(1.000001, "passed"), (0.999999, "inconclusive")] {
    limited = Grouped { ..lab, criterion: lab.criterion + ", 'excess_sigmas': {scale * largest}" }
    expect json.parse(json_report_of(limited)).at("verdict").text() == verdict
  }
}

test "help describes each command" with scenarios {
  with_tool(() => {
    (command, words) = each(("pack", "pack lines"), ("count", "count the"), ("score", "score a"))
    expect run_command("{command} --help").stdout.lines()[1].starts_with(words)
  })
}
