import ./helpers { block_of, random_shots }

test "a tally has the exact count of each outcome" (seed: u32, size: u8, planes: u8) {
  shots = random_shots(seed, 1 + 5 * Int(size), 1 + planes % 12)
  var expected = List.filled(1 << shots[0].size, 0), counts = copy expected
  for shot in shots {
    var outcome = 0
    for plane, is_one in shot { outcome += Int(is_one) << plane }
    expected[outcome] += 1
  }

  tally(edit counts, block_of(shots))
  expect counts == expected
}
