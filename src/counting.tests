import random
import ./helpers { block_of, plain_odd, random_shots }

test "a plan's counts equal the shot-by-shot counts" (seed: u32, size: u8, planes: u8) {
  shots = random_shots(seed, 1 + 5 * Int(size), 6 + planes % 6)
  var rng = random.new(seed), sets: List<List<Size>> = [[3], [5, 0, 2]]
  for a in 0..shots[0].size {
    for b in 0..shots[0].size {
      if a != b and rng.chance(0.4) { sets.push([a, b]) }
    }
  }

  var totals = List.filled(sets.size, 0)
  Plan.new(sets).add_block(edit totals, block_of(shots))
  expect totals == sets.map(set => plain_odd(shots, set))
}
