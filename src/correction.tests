import random
import ./calibration { Rate }
import ./helpers { block_of, random_shots, readout_of, shots_of }

fn term(coefficient: F64, planes: [Size]) -> PlaneTerm { PlaneTerm { coefficient, planes } }

fn estimate_of(shots: [List<Bool>], terms: [PlaneTerm], factors: [Factor]) -> Estimate {
  model = Model { terms, factors }
  model.estimate(model.sums(block_of(shots), _ => 1.0))
}

fn is_close(a: F64, b: F64) -> Bool { (a - b).abs() <= 1e-9 * (1.0 + b.abs()) }

test "readout errors are undone exactly" {
  // Half of 20,000 shots were 00 and half were 11. Qubit 0 misreads a tenth of its 0s and a fifth
  // of its 1s, and qubit 1 a twentieth and three tenths.
  counts = [8550.0 + 600.0, 450.0 + 1400.0, 950.0 + 2400.0, 50.0 + 5600.0]
  model = Model {
    terms: [term(2.0, [0, 1]), term(1.0, [0]), term(1.0, [1])],
    factors: [factor_for(readout_of(100, 200, 1000)), factor_for(readout_of(50, 300, 1000))],
  }

  estimate = model.estimate(model.sums(block_of(shots_of("00 01 10 11")), shot => counts[shot]))
  for i, expected in [1.0, 0.0, 0.0] { expect is_close(estimate.correlations[i], expected) }
  expect is_close(estimate.value, 2.0)
}

test "uncorrected correlations are the shot-by-shot ones" (seed: u32, size: u8) {
  shots = random_shots(seed, 1 + 3 * Int(size), 3)
  estimate = estimate_of(shots, [term(1.0, [0, 2]), term(-1.0, [1])], [uncorrected; 3])
  expect estimate.correlations == [
    parity.correlation(helpers.plain_odd(shots, [0, 2]), shots.size),
    parity.correlation(helpers.plain_odd(shots, [1]), shots.size),
  ]
}

test "terms that move together are as uncertain as one term of their total size" {
  copies = random_shots(1, 1200, 1).map(shot => shot + shot)
  apart = estimate_of(copies, [term(1.0, [0]), term(1.0, [1])], [uncorrected; 2])
  whole = estimate_of(copies, [term(2.0, [0])], [uncorrected; 2])
  expect is_close(apart.shot_variance, whole.shot_variance)
  expect (whole.shot_variance / (4.0 * 0.96 / 1200.0) - 1.0).abs() < 0.05
}

test "a slope is the change that a slightly different calibration makes" {
  shots = random_shots(2, 700, 3)
  terms = [term(1.5, [0, 1, 2]), term(-0.5, [1, 0]), term(2.0, [2])]
  readouts: List<Readout> = [20, 50, 90].map(n => readout_of(n * 100_000, n * 250_000, 100_000_000))
  plane = each(0..3)
  is_one = each(false, true)

  var nudged = copy readouts
  edit rate = if is_one { nudged[plane].one } else { nudged[plane].zero }
  rate = Rate { ..rate, count: rate.count + 1 }

  before = estimate_of(shots, terms, readouts.map(factor_for))
  after = estimate_of(shots, terms, nudged.map(factor_for))
  slope = if is_one { before.slopes[plane].one } else { before.slopes[plane].zero }
  expect ((after.value - before.value) * 1e8 - slope).abs() < 1e-5
}

test "multiplying out many terms at once agrees with multiplying out each" (seed: u32) {
  var rng = random.new(seed), planes = List.filled_by(1 + rng.below(8), plane => Size(plane))
  terms = List.filled_by(strategy.few_terms + 1 + rng.below(100), _ => {
    rng.shuffle(edit planes)
    term(rng.float() - 0.5, planes[..1 + rng.below(planes.size)])
  })

  factors = planes.map(_ => factor_for(readout_of(rng.below(200), rng.below(300), 1000)))
  counts = List.filled_by(1 << planes.size, outcome => Int(outcome == 0) + rng.below(3))
  model = Model { terms, factors }
  helpers.expect_alike(
    model.estimate(model.sum_outcomes(counts)),
    model.estimate(model.sums(parity.every_outcome(planes.size), outcome => F64(counts[outcome]))),
  )
}
