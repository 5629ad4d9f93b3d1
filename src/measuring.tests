import io
import system { FakeDisk }
import ./helpers { plain_odd, readout_of }

with Fs, Disk, FileInfo, FileControl = FakeDisk.new()

fn file_of(shots: [List<Bool>]) -> ShotFile {
  io.save("shots", helpers.packed(shots))
  ShotFile.new(io.open("shots"))
}

fn numbers_of(estimate: Estimate?) -> List<F64> {
  found = estimate else panic("there's an estimate")
  slopes = found.slopes.flat_map(slope => [slope.zero, slope.one])
  found.correlations + slopes + [found.value, found.shot_variance]
}

test "scoring each outcome and scoring each shot agree" (seed: u32, size: u8) {
  shots = helpers.random_shots(seed, 1 + Int(size), 5)
  file = file_of(shots)
  qubits: List<Size> = [0, 2, 4]
  terms: List<Term> = [
    Term { coefficient: 2.0, planes: [2, 0] },
    Term { coefficient: -1.0, planes: [0, 1, 2] },
  ]
  raw = Model { terms, factors: List.filled(3, correction.uncorrected) }
  factors = [10, 40, 90].map(n => correction.factor_for(readout_of(n, 2 * n, 1000)))

  first = by_outcome(file, qubits, raw, Model { terms, factors })
  second = by_shot(file, qubits, raw, Model { terms, factors })
  expect first.odd == [plain_odd(shots, [4, 0]), plain_odd(shots, [0, 2, 4])]
  expect second.odd == first.odd

  expected = numbers_of(second.corrected) + [second.raw.value, second.raw.shot_variance]
  for i, number in numbers_of(first.corrected) + [first.raw.value, first.raw.shot_variance] {
    expect (number - expected[i]).abs() < 1e-10
  }
}

test "subsets' parities and a tally give the same counts" {
  file = file_of(helpers.random_shots(1, 1100, 10))
  qubits: List<Size> = [0, 1, 2, 3, 5, 6, 7, 8, 9]
  sets: List<List<Size>> = [[8, 0], [1, 2, 7]]
  expect count_subsets(file, qubits, sets) == count_by_tally(file, qubits, sets)
}

test "a term can have more qubits than a word has bits" {
  shots = helpers.random_shots(1, 100, 70)
  qubits = List.filled_by(70, qubit => Size(qubit))
  measured = measure(file_of(shots), qubits, [Term { coefficient: 1.0, planes: qubits }], none)
  expect measured.odd == [plain_odd(shots, qubits)]
  expect measured.raw.value == parity.correlation(measured.odd[0], 100)
}

test "a file that changed since it was opened is refused" {
  file = file_of(helpers.shots_of("01 11"))
  io.open_to_write("shots").add([0])
  expect file.count_odd([[0]]) fails io.Error { reason: :changed, .. }
}
