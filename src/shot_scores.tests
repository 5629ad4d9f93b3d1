import random
import ./helpers { block_of, plain_odd, random_shots, readout_of }

fn numbers_of(sums: Sums) -> List<F64> {
  sums.products + sums.without + [sums.score.shots, sums.score.mean, sums.score.squares]
}

// Compares the tables' totals with those of `Model.sums`, which multiplies out every shot's terms.
fn expect_plain_totals(shots: [List<Bool>], terms: [PlaneTerm]) {
  block = block_of(shots)
  factors =
    List.filled_by(block.planes.size, n => correction.factor_for(readout_of(n, 80 - n, 2000)))
  scorer = Scorer.new(Model { terms, factors })
  var unfinished = scorer.no_totals(), odd = List.filled(scorer.parities.sets.size, 0)
  scorer.parities.add_block(edit odd, block)
  scorer.add_block(edit unfinished, block)
  totals = scorer.finish(unfinished, odd, shots.size)
  expect scorer.odd_of_terms(odd) == terms.map(term => plain_odd(shots, term.planes))

  raw = Model { terms, factors: factors.map(_ => correction.uncorrected) }.sums(block, _ => 1.0)
  expected = numbers_of(Model { terms, factors }.sums(block, _ => 1.0)) + numbers_of(raw)
  for i, number in numbers_of(totals.corrected) + numbers_of(Sums { ..raw, score: totals.raw }) {
    expect (number - expected[i]).abs() <= 1e-9 * (1.0 + expected[i].abs())
  }
}

test "tables give the plain totals for any terms" (seed: u32, size: u8) {
  var rng = random.new(seed), planes = List.filled_by(75, plane => Size(plane))
  terms = List.filled_by(1 + rng.below(6), _ => {
    width = 1 + rng.below([2, 8, 75][rng.below(3)])
    rng.shuffle(edit planes[..max(width, 12)])
    PlaneTerm { coefficient: rng.float() - 0.5, planes: planes[..width] }
  })

  expect_plain_totals(random_shots(seed, 1 + 3 * Int(size), planes.size), terms)
}

test "a chain and a product are right with any number of octets" {
  count = 7 * each(1..11)
  chain = List.filled_by(count - 1, i => PlaneTerm { coefficient: F64(i - 3), planes: [i + 1, i] })
  whole = PlaneTerm { coefficient: -2.0, planes: List.filled_by(count, plane => Size(plane)) }
  expect_plain_totals(random_shots(1, 515, count), chain + [whole])
}

test "a block can have several stretches" {
  expect_plain_totals(random_shots(1, stretch_shots + 700, 7), [
    PlaneTerm { coefficient: 1.0, planes: [0, 1] },
    PlaneTerm { coefficient: 0.5, planes: [5, 1, 2, 3, 4, 0, 6] },
  ])
}

fn pairs_of(from: Size, until: Size, coefficient: F64) -> List<PlaneTerm> {
  var terms = List<PlaneTerm>()
  for a in from..until {
    for b in from..a { terms.push(PlaneTerm { coefficient, planes: [a, b] }) }
  }

  terms
}

test "every pair of some planes is scored as one square" {
  expect as_all_pairs(pairs_of(1, 12, 0.25), [correction.uncorrected; 12]) is not none
  terms = pairs_of(1, 12, 0.25) + pairs_of(5, 22, -1.5) + pairs_of(0, 3, 2.0)
  expect_plain_totals(random_shots(1, 600, 22), terms)
}

test "terms that are nearly every pair are scored as they are" {
  var terms = pairs_of(0, 10, 1.0)
  terms[0] = each(
    PlaneTerm { coefficient: 1.0, planes: [0, 2] },
    PlaneTerm { coefficient: 1.5, planes: [1, 0] },
    PlaneTerm { coefficient: 1.0, planes: [1, 0, 2] },
  )
  expect_plain_totals(random_shots(1, 100, 10), terms)
}

test "a short batch ignores the outcomes that an earlier part left behind" {
  octets = octets_of(List.filled_by(255, plane => Size(plane)))
  tables = octets.map(octet => sums_and_squares(octet, [correction.uncorrected; 255]))
  var stretch = Stretch { outcomes: List.filled(octets.size, [u8(255); batch_shots]) }
  stretch.restart(0, 1, 1)
  stretch.add_all_pairs(block_of([List.filled(255, true)]), AllPairs {
    coefficient: 1.0,
    planes: 255,
    sums: TabledSum { octets, tables },
  })

  expect stretch.moments == [Moments { shots: 1.0, mean: 255.0 * 254.0 / 2.0 }; 2]
}

test "as many triples as there would be pairs aren't taken for them" {
  subsets = subsets_of(List.filled_by(9, plane => Size(plane)))
  triples = subsets
    .filter(set => set.size == 3)
    .last_items(36)
    .map(planes => PlaneTerm { coefficient: 1.0, planes })
  expect_plain_totals(random_shots(1, 20, 9), triples)
}

test "the pairs of more planes than a byte can count aren't scored as one square" {
  expect as_all_pairs(pairs_of(0, 256, 1.0), [correction.uncorrected; 256]) is none
}
