import ./helpers { block_of, plain_odd, random_shots }

test "two qubits have odd parity where they disagree" {
  block = block_of(helpers.shots_of("00 01 10 11 01"))
  expect block.count_odd([0, 1]) == 3
  expect block.count_odd([0]) == 2
  expect block.count_odd([]) == 0
}

test "a count equals the shot-by-shot count" (seed: u32, size: u8, picks: List<u8>) {
  shots = random_shots(seed, 1 + Int(size), 5)
  chosen = picks.map(pick => Size(pick % 5))
  expect block_of(shots).count_odd(chosen) == plain_odd(shots, chosen)
}

test "counts are exact on either side of a tile's edge" {
  shots = random_shots(1, each(8184, 8191, 8192, 8193, 16_384, 17_001), 3)
  chosen: List<Size> = each([1], [0, 2], [2, 1, 0])
  expect block_of(shots).count_odd(chosen) == plain_odd(shots, chosen)
}

test "no lane overflows when every shot is odd" {
  block = Block { shots: 80_000, planes: [List.filled(10_000, u8(255))] }
  expect block.count_odd([0]) == 80_000
}

fn planes_in(mask: Int) -> List<Size> {
  all: List<Size> = [0, 1, 2, 3]
  all.filter(plane => (mask >> plane) & 1 == 1)
}

test "every subset's count equals the shot-by-shot count" (seed: u32, size: u8, planes: u8) {
  shots = random_shots(seed, 1 + Int(size), 1 + planes % 4)
  odd = block_of(shots).count_odd_subsets()
  expect odd == List.filled_by(1 << shots[0].size, mask => plain_odd(shots, planes_in(mask)))
}

test "subsets are counted exactly on either side of a tile's edge" {
  shots = random_shots(1, each(4095, 4096, 4097, 8191, 8192, 8193, 9001), 3)
  odd = block_of(shots).count_odd_subsets()
  expect odd == List.filled_by(8, mask => plain_odd(shots, planes_in(mask)))
}

test "parities give the exact count of each outcome" (seed: u32, size: u8, planes: u8) {
  shots = random_shots(seed, 1 + Int(size), 1 + planes % 4)
  outcomes = every_outcome(shots[0].size)
  expected = List.filled_by(outcomes.shots, n => {
    outcome = outcomes.planes.map(plane => bit_at(plane, n))
    shots.count(shot => shot == outcome)
  })

  expect outcome_counts(block_of(shots).count_odd_subsets(), shots.size) == expected
}
