import io
import system { FakeDisk }
import ./helpers { experiment_json, packed_counts, witness_json }
import ./refusal { Refusal }

fn lab_disk() -> FakeDisk {
  var disk = FakeDisk.new()
  for (path, contents) in helpers.lab_files() { disk.files[path] = contents }
  disk
}

with Fs, Disk, FileInfo, FileControl = lab_disk()

fn analyzed(record_json: Str = experiment_json, test_json: Str = witness_json) -> Analysis {
  record = experiment.parse(record_json)
  analyze("lab", record, formula.parse(test_json, record))
}

fn corrected_of(found: Analysis) -> Score { found.corrected else panic("every run is corrected") }

test "correction recovers a perfect Bell pair's score" {
  found = analyzed()
  expect (found.raw.value + 0.28).abs() < 1e-12
  expect (corrected_of(found).value + 1.0).abs() < 1e-12
  expect found.verdict == :passed
}

test "runs that share a calibration share its error" {
  // Each run has a slope of 1 / 0.8 for each of four rates.
  rate_variance = calibration.Rate { errors: 100, shots: 1000 }.variance()
  shared_variance = corrected_of(analyzed()).calibration_variance
  expect (shared_variance - 4.0 * 2.5 * 2.5 * rate_variance).abs() < 1e-12

  second_run_later = experiment_json.replace("T10:20", "T12:20").replace("T10:30", "T12:30")
  expect (
    corrected_of(analyzed(second_run_later)).calibration_variance * 2.0 - shared_variance
  ).abs() < 1e-12
}

test "runs share an error by the calibration that they name, and not by the nearest" {
  both_valid = experiment_json.replace(`from": "2027-01-08T12`, `from": "2027-01-08T09`)
  shared_variance = corrected_of(analyzed(both_valid)).calibration_variance
  apart = helpers.naming(both_valid, "zz", "late")
  expect (corrected_of(analyzed(apart)).calibration_variance * 2.0 - shared_variance).abs() < 1e-12

  together = helpers.naming(apart, "xx", "late")
  expect (corrected_of(analyzed(together)).calibration_variance - shared_variance).abs() < 1e-12
}

test "a short calibration fails a test that the shots alone would pass" {
  io.save("lab/e00", packed_counts([81, 9, 9, 1]))
  io.save("lab/e11", packed_counts([1, 9, 9, 81]))
  found = analyzed()
  score = corrected_of(found)
  expect -score.value > 5.0 * score.shot_variance.sqrt()
  expect found.verdict == :not_passed
}

test "a run that outlasts its calibration isn't corrected" {
  found = analyzed(experiment_json.replace("T11:00:00Z", "T10:29:59Z"))
  expect found.results[0].standing is :corrected(_)
  expect found.results[1].standing is :no_valid_calibration
  expect found.raw == analyzed().raw
  expect found.corrected is none and found.verdict == :inconclusive
}

test "nor is one that outlasts it by less than a microsecond" {
  found = analyzed(experiment_json.replace("T10:30:00Z", "T11:00:00.0000009Z"))
  expect found.verdict == :inconclusive
}

test "a calibration that can't tell 0 from 1 corrects nothing" {
  io.save("lab/e11", packed_counts([100, 0, 900, 0]))
  found = analyzed()
  expect found.results[0].standing is :unusable("early", :qubit(1))
  expect found.verdict == :inconclusive
}

test "drift withholds a pass, but doesn't change the score" {
  steady = analyzed()
  io.save("lab/l01", packed_counts([200, 700, 20, 80]))
  expect analyzed().verdict == :inconclusive
  expect analyzed().corrected == steady.corrected

  tolerant = witness_json.replace(`"bound"`, `"drift_sigmas": 8, "bound"`)
  expect analyzed(test_json: tolerant).verdict == :passed
}

test "one run's gain from a shift doesn't make up another's loss" {
  // Qubit 1's 1 is misread 0.02 less, and each run's slope for that is 1 / 0.8 in size.
  io.save("lab/l01", packed_counts([70, 830, 10, 90]))
  expect (corrected_of(analyzed()).drift_allowance - 0.05).abs() < 1e-12

  opposed = witness_json.replace(`-1, "run": "xx"`, `1, "run": "xx"`)
  expect (corrected_of(analyzed(test_json: opposed)).drift_allowance - 0.025).abs() < 1e-12
}

fn gaps_of(found: Analysis) -> List<Text> {
  found.results.map(each => {
    :corrected(used) = each.standing else panic("every run is corrected")
    gap = used.crosstalk.gap
    "{gap.sigmas.to_fixed(1)} {gap.qubits} {gap.prepared}"
  })
}

test "a run's crosstalk is found in the calibrations that are valid for it, for its own terms" {
  // The rates stay at a tenth, but both qubits are now misread together, where 18% should differ.
  io.save("lab/l10", packed_counts([0, 100, 900, 0]))
  expect gaps_of(analyzed()).all(gap => gap.starts_with("0.0"))

  second_run_later = experiment_json.replace("T10:20", "T12:20").replace("T10:30", "T12:30")
  gaps = gaps_of(analyzed(second_run_later))
  expect gaps[0].starts_with("0.0") and gaps[1] == "51.5 [1, 0] 10"

  one_qubit = witness_json.replace("[1, 0]", "[1]")
  expect gaps_of(analyzed(second_run_later, one_qubit)).all(gap => gap.starts_with("0.0"))
}

test "no two runs or preparations can share a file" {
  names = ["zz", "xx", "e00", "e11", "l01", "l10"]
  (kept, dropped) = (each(names), each(names))
  if kept == dropped { return }
  twice = experiment_json.replace("\"file\": \"{dropped}\"", "\"file\": \"{kept}\"")
  message = "{kept}: these shots were already used, as {kept}"
  expect (analyzed(twice).verdict.words catch Refusal(e) { e.message }) == message
}

test "a few lucky shots don't pass" {
  for run in ["zz", "xx"] { io.save("lab/{run}", packed_counts([2, 0, 0, 2])) }
  expect analyzed().verdict == :not_passed
}

test "a formula whose uncertainty would be lost is refused" {
  // With the last, only the corrected score overflows.
  (coefficient, constant) =
    each(("-1e-200", "0"), ("-1e200", "0"), ("-1", "-1e17"), ("-4.5e152", "0"))
  extreme =
    witness_json.replace("-1", coefficient).replace(`"constant": 1`, "\"constant\": {constant}")
  expect analyzed(test_json: extreme) fails Refusal {
    message: "the formula's numbers are too large or too small to compute with",
  }
}
