import system { FakeDisk }
import ./refusal { Refusal }
import ./rules/lab { Lab }
import ./rules/samples { bell_pair, drifted_bell_pair }

with Fs, Disk, FileInfo, FileControl = FakeDisk.new()

// `record_json` stands in for the lab's own.
fn analyzed(lab: Lab, record_json: Text? = none) -> Analysis {
  for (path, contents) in lab.files() { Fs.files[path] = contents }
  record = experiment.parse(record_json else lab.record_json())
  analyze("lab", record, formula.parse(lab.test_json(), record))
}

fn corrected_of(lab: Lab) -> Score { analyzed(lab).corrected else panic("every run is corrected") }

// The second run gets the late calibration.
fn with_second_run_later(take lab: Lab) -> Lab {
  lab.runs[1].period = ("12:20", "12:30")
  lab
}

test "correction recovers a perfect Bell pair's score" {
  found = analyzed(bell_pair())
  expect (found.raw.value + 0.28).abs() < 1e-12
  expect (corrected_of(bell_pair()).value + 1.0).abs() < 1e-12
  expect found.verdict == :passed
}

test "runs that share a calibration share its error" {
  // Each run has a slope of 1 / 0.8 for each of four rates.
  rate_variance = calibration.Rate { count: 100, shots: 1000 }.variance()
  shared_variance = corrected_of(bell_pair()).calibration_variance
  expect (shared_variance - 4.0 * 2.5 * 2.5 * rate_variance).abs() < 1e-12

  apart = with_second_run_later(bell_pair())
  expect (corrected_of(apart).calibration_variance * 2.0 - shared_variance).abs() < 1e-12
}

test "runs share an error by the calibration that they name, and not by the nearest" {
  var both_valid = bell_pair()
  both_valid.calibrations[1].validity = ("09:00", "13:00")
  shared_variance = corrected_of(both_valid).calibration_variance
  apart = both_valid.naming(["zz"], "late")
  expect (corrected_of(apart).calibration_variance * 2.0 - shared_variance).abs() < 1e-12

  together = both_valid.naming(["zz", "xx"], "late")
  expect (corrected_of(together).calibration_variance - shared_variance).abs() < 1e-12
}

test "a short calibration fails a test that the shots alone would pass" {
  var lab = bell_pair()
  lab.calibrations[0].preparations = [("00", [81, 9, 9, 1]), ("11", [1, 9, 9, 81])]
  score = corrected_of(lab)
  expect -score.value > 5.0 * score.shot_variance.sqrt()
  expect analyzed(lab).verdict == :not_passed
}

test "a run that outlasts its calibration isn't corrected" {
  var lab = bell_pair()
  lab.calibrations[0].validity = ("09:50", "10:29:59")
  found = analyzed(lab)
  expect found.runs[0].measured.standing is :corrected(_)
  expect found.runs[1].measured.standing is :no_valid_calibration
  expect found.raw == analyzed(bell_pair()).raw
  expect found.corrected is none and found.verdict == :inconclusive
}

test "a run that outlasts its calibration by less than a microsecond isn't corrected" {
  var lab = bell_pair()
  lab.runs[1].period = ("10:20", "11:00:00.0000009")
  expect analyzed(lab).verdict == :inconclusive
}

test "a calibration that can't tell 0 from 1 corrects nothing" {
  var lab = bell_pair()
  lab.calibrations[0].preparations[1].1 = [100, 0, 900, 0]
  found = analyzed(lab)
  expect found.runs[0].measured.standing is :unusable("early", :qubit(1))
  expect found.verdict == :inconclusive
}

test "drift withholds a pass, but doesn't change the score" {
  drifted = analyzed(drifted_bell_pair())
  expect drifted.verdict == :inconclusive
  expect drifted.corrected == analyzed(bell_pair()).corrected
  expect analyzed(Lab { ..drifted_bell_pair(), drift_sigmas: 8.0 }).verdict == :passed
}

test "one run's gain from a shift doesn't make up another's loss" {
  // Qubit 1's 1 is misread 0.02 less, and each run's slope for that is 1 / 0.8 in size.
  var lab = bell_pair()
  lab.calibrations[1].preparations[0].1 = [70, 830, 10, 90]
  expect (corrected_of(lab).drift_allowance - 0.05).abs() < 1e-12

  lab.terms[1].0 = 1.0
  expect (corrected_of(lab).drift_allowance - 0.025).abs() < 1e-12
}

fn gaps_of(lab: Lab) -> List<Text> {
  analyzed(lab).runs.map(each => {
    :corrected(used) = each.measured.standing else panic("every run is corrected")
    gap = used.crosstalk.gap
    "{gap.sigmas.to_fixed(1)} {gap.qubits} {gap.prepared}"
  })
}

test "a run's crosstalk is found in the calibrations that are valid for it, for its own terms" {
  // The rates stay at a tenth, but both qubits are now misread together, where 18% should differ.
  var lab = bell_pair()
  lab.calibrations[1].preparations[1].1 = [0, 100, 900, 0]
  expect gaps_of(lab).all(gap => gap.starts_with("0.0"))

  lab = with_second_run_later(lab)
  gaps = gaps_of(lab)
  expect gaps[0].starts_with("0.0") and gaps[1] == "51.5 [1, 0] 10"

  lab.terms[1].2 = [1]
  expect gaps_of(lab).all(gap => gap.starts_with("0.0"))
}

test "no two runs or preparations can share a file" {
  names = ["zz", "xx", "early-0", "early-1", "late-0", "late-1"]
  (kept, dropped) = (each(names), each(names))
  if kept == dropped { return }
  twice = bell_pair().record_json().replace("\"file\":\"{dropped}\"", "\"file\":\"{kept}\"")
  message = "{kept}: these shots were already used, as {kept}"
  expect (analyzed(bell_pair(), twice).verdict.words catch Refusal(e) { e.message }) == message
}

test "a few lucky shots don't pass" {
  var lab = bell_pair()
  for edit run in lab.runs { run.shots = [2, 0, 0, 2] }
  expect analyzed(lab).verdict == :not_passed
}

test "a formula whose uncertainty would be lost is refused" {
  // With the last, only the corrected score overflows.
  (coefficient, constant) = each((-1e-200, 0.0), (-1e200, 0.0), (-1.0, -1e17), (-4.5e152, 0.0))
  var extreme = Lab { ..bell_pair(), constant }
  for edit term in extreme.terms { term.0 = coefficient }
  expect analyzed(extreme) fails Refusal {
    message: "the formula's numbers are too large or too small to compute with",
  }
}
