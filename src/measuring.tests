import io
import random
import system { FakeDisk }
import ./helpers { plain_odd, readout_of }
import ./packing

with Fs, Disk, FileInfo, FileControl = FakeDisk.new()

fn file_of(shots: [List<Bool>]) -> ShotFile {
  io.save("shots", helpers.packed(shots))
  ShotFile.new(io.open("shots"))
}

fn numbers_of(estimate: Estimate?) -> List<F64> {
  found = estimate else panic("there's an estimate")
  slopes = found.slopes.flat_map(slope => [slope.zero, slope.one])
  found.correlations + slopes + [found.value, found.shot_variance]
}

test "scoring each outcome and scoring each shot agree" (seed: u32, size: u8) {
  shots = helpers.random_shots(seed, 1 + Int(size), 5)
  file = file_of(shots)
  qubits: List<Size> = [0, 2, 4]
  terms: List<PlaneTerm> = [
    PlaneTerm { coefficient: 2.0, planes: [2, 0] },
    PlaneTerm { coefficient: -1.0, planes: [0, 1, 2] },
  ]
  raw = Model { terms, factors: List.filled(3, correction.uncorrected) }
  factors = [10, 40, 90].map(n => correction.factor_for(readout_of(n, 2 * n, 1000)))

  first = by_outcome(file, qubits, raw, Model { terms, factors })
  second = by_shot(file, qubits, raw, Model { terms, factors })
  expect first.odd == [plain_odd(shots, [4, 0]), plain_odd(shots, [0, 2, 4])]
  expect second.odd == first.odd

  expected = numbers_of(second.corrected) + [second.raw.value, second.raw.shot_variance]
  for i, number in numbers_of(first.corrected) + [first.raw.value, first.raw.shot_variance] {
    expect (number - expected[i]).abs() < 1e-10
  }
}

test "subsets' parities and a tally give the same counts" {
  file = file_of(helpers.random_shots(1, 1100, 10))
  qubits: List<Size> = [0, 1, 2, 3, 5, 6, 7, 8, 9]
  sets: List<List<Size>> = [[8, 0], [1, 2, 7]]
  expect count_subsets(file, qubits, sets) == count_by_tally(file, qubits, sets)
}

test "a term can have more qubits than a word has bits" {
  shots = helpers.random_shots(1, 100, 70)
  qubits = List.filled_by(70, qubit => Size(qubit))
  measured = measure(file_of(shots), qubits, [PlaneTerm { coefficient: 1.0, planes: qubits }], none)
  expect measured.odd == [plain_odd(shots, qubits)]
  expect measured.raw.value == parity.correlation(measured.odd[0], 100)
}

test "a file that changed since it was opened is refused" {
  file = file_of(helpers.shots_of("01 11"))
  io.open_to_write("shots").add([0])
  expect file.count_odd([[0]]) fails io.Error { reason: :changed, .. }
}

// What a reading of 0 and a reading of 1 are worth, from the inverse of the confusion matrix.
fn plain_worth(rates: [F64; 2]) -> [F64; 2] {
  (a, b, c, d) = (1.0 - rates[0], rates[1], rates[0], 1.0 - rates[1])
  [(d + c) / (a * d - b * c), (-b - a) / (a * d - b * c)]
}

fn plain_score(terms: [PlaneTerm], worth_of: fn(Size) -> F64) -> F64 {
  terms.sum(term => {
    var product = term.coefficient
    for plane in term.planes { product *= worth_of(plane) }
    product
  })
}

// README.md's method, one shot at a time.
fn plain_mean(shots: [List<Bool>], terms: [PlaneTerm], rates: [[F64; 2]]) -> Mean {
  worths = rates.map(plain_worth)
  scores = shots.map(shot => plain_score(terms, plane => worths[plane][Int(shot[plane])]))
  reach = terms.sum(
    term => plain_score([term], plane => max(worths[plane][0].abs(), worths[plane][1].abs())).abs()
  )
  count = F64(shots.size)
  value = scores.sum() / count
  padding = 12.5 * ((reach - value).powi(2) + (reach + value).powi(2))
  squares = scores.sum(score => (score - value).powi(2)) + padding
  Mean { value, shot_variance: squares / (count + 25.0) / count }
}

fn expect_mean(found: Mean, expected: Mean) {
  expect (found.value - expected.value).abs() < 1e-9 * expected.shot_variance.sqrt()
  expect (found.shot_variance / expected.shot_variance - 1.0).abs() < 1e-9
}

// It has terms of any width, a term that's repeated, and at times every pair of ten qubits.
fn any_terms(edit rng: random.Rng, qubits: [Size]) -> List<PlaneTerm> {
  var planes = copy qubits, terms = List<PlaneTerm>()
  for _ in 0..2 + rng.below(3) {
    rng.shuffle(edit planes)
    terms.push(PlaneTerm {
      coefficient: rng.float() - 0.5,
      planes: planes[..1 + rng.below(planes.size)],
    })
  }

  terms.push(terms[0])
  if planes.size > strategy.Kind.ungrouped.few_qubits and rng.chance(0.5) {
    for a in 0..10 {
      for b in 0..a {
        terms.push(PlaneTerm { coefficient: -3.0, planes: [planes[a], planes[b]] })
      }
    }
  }

  terms
}

test "each way of measuring gives the plain score, variance and slopes" (seed: u32, size: u8) {
  // By subsets, by tally and by shot.
  qubits = List.filled_by(each(3, 9, 18), qubit => Size(qubit))
  var rng = random.new(seed)
  terms = any_terms(edit rng, qubits)
  shots = helpers.random_shots(seed, 1 + size % 40, qubits.size)
  errors = qubits.map(_ => (rng.below(200), rng.below(300)))
  rates = errors.map(((zero, one)) => [F64(zero) / 1000.0, F64(one) / 1000.0])
  factors = errors.map(((zero, one)) => correction.factor_for(readout_of(zero, one, 1000)))

  measured = measure(file_of(shots), qubits, terms, factors)
  found = measured.corrected else panic("factors were given")
  expected = plain_mean(shots, terms, rates)
  expect_mean(measured.raw, plain_mean(shots, terms, rates.map(_ => [0.0, 0.0])))
  expect_mean(Mean { value: found.value, shot_variance: found.shot_variance }, expected)

  plane = terms[0].planes[0]
  for state, slope in [found.slopes[plane].zero, found.slopes[plane].one] {
    var up = copy rates, down = copy rates
    up[plane][state] += 1e-6
    down[plane][state] -= 1e-6
    change = plain_mean(shots, terms, up).value - plain_mean(shots, terms, down).value
    expect (change / 2e-6 - slope).abs() < 1e-6 * expected.shot_variance.sqrt()
  }
}

test "in any order, and whatever fails, a file's parts give the whole tally or none" {
  shots = helpers.random_shots(1, 40, 2)
  planes = helpers.block_of(shots).planes.flat_map(plane => List.filled(1700, plane).flatten())
  io.save("shots", packing.Header { qubits: 2, shots: 68_000 }.bytes() + planes)  // Three parts.
  file = ShotFile.new(io.open("shots"))
  expected = Counts {
    odd: [1700 * plain_odd(shots, [0, 1])],
    outcomes: helpers.shots_of("00 10 01 11")
      .map(outcome => 1700 * shots.count(shot => shot == outcome)),
  }

  expect count_by_tally(file, [0, 1], [[0, 1]]) == expected
  simulate(() => {
    counts = count_by_tally(file, [0, 1], [[0, 1]]) catch _ { return }
    expect counts == expected
  })
}
