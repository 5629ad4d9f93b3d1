// Scores every shot of a run that has too many qubits to count each outcome. It works from tables
// of what the readings of up to eight planes are worth.
import math
import ./correction { Factor, Model, Sums, PlaneTerm }
import ./counting
import ./lookups { PairTable, Pairs, ProductTable }
import ./moments { Moments }
import ./numbering { is_numbered, number_sets }
import ./outcomes { Octet, Outcomes, batch_shots, octet_planes, octets_of }
import ./parity { Block }
import ./strategy { Lookups }

// A narrow term's sums follow from the parities of its subsets, and it shares a table with other
// terms. A wide one is a product of tables.
const most_narrow_planes = 6

fn is_narrow(term: PlaneTerm) -> Bool { term.planes.size <= most_narrow_planes }

// A sum of one entry from each octet's table.
data TabledSum { octets: List<Octet> = [], tables: List<PairTable> = [] }

// Terms with one coefficient for every pair of some planes, as in a collective spin's square. The
// pairs' products add up to half of the squared sum of the factors, less the sum of their squares,
// and `sums` gives those two.
data AllPairs { coefficient: F64, planes: u8, sums: TabledSum }

data WideTerm { index: Size, octets: List<Octet> }

// - `parities` counts the sets whose numbers each term has in `subsets`. For a narrow term that's
//   every subset, by its mask, and for a wide one just the term itself.
// - `narrow` has the raw and corrected scores of the narrow terms that aren't in `all_pairs`.
pub type Scorer {
  pub readonly model: Model,
  pub readonly parities: counting.Plan,
  subsets: List<List<Size>>,
  all_pairs: List<AllPairs>,
  narrow: TabledSum,
  wide: List<WideTerm>,
}
  claim ends_in_terms(@subsets, @parities.sets, @model.terms)

// The last of each term's subsets is the term itself.
spec fn ends_in_terms(subsets: [List<Size>], sets: [List<Size>], terms: [PlaneTerm]) -> Bool {
  subsets.size == terms.size and every i, term in terms {
    subsets[i].last() is some(number) and number < sets.size and sets[number] == term.planes
  }
}

pub fn Scorer.new(model: Model) -> Scorer {
  claim identical(result.model, model)

  var numbers = Map<List<Size>, Size>(), subsets = List<List<Size>>(), wide = List<WideTerm>()
  for index, term in model.terms {
    invariant is_numbered(numbers) and ends_in_terms(subsets, numbers.keys(), model.terms[..index])

    sets: List<List<Size>> = if is_narrow(term) { subsets_of(term.planes) } else { [term.planes] }
    subsets.push(number_sets(edit numbers, sets))
    if not is_narrow(term) {
      wide.push(WideTerm { index, octets: octets_of(term.planes) })
    }
  }

  var all_pairs = List<AllPairs>(), others = List<PlaneTerm>()
  for _, alike in model.terms.filter(is_narrow)
      .group_by(term => (term.planes.size, term.coefficient.bits())) {
    if as_all_pairs(alike, model.factors) is some(found) {
      all_pairs.push(found)
    } else {
      others.extend(alike)
    }
  }

  narrow = tabulate(others, model.factors)
  Scorer { model, parities: counting.Plan.new(numbers.keys()), subsets, all_pairs, narrow, wide }
}

// The terms are alike in their coefficient and their number of planes.
fn as_all_pairs(terms: [PlaneTerm], factors: [Factor]) -> AllPairs? {
  if terms[0].planes.size != 2 { return none }
  planes = Set.of(terms.flat_map(term => copy term.planes)).keys()
  if planes.size <= octet_planes or 2 * terms.size != planes.size * (planes.size - 1) {
    return none
  }

  if Set.of(terms.map(term => term.planes.sorted())).size < terms.size { return none }

  octets = octets_of(planes)
  AllPairs {
    coefficient: terms[0].coefficient,
    planes: try u8.of(planes.size),
    sums: TabledSum { octets, tables: octets.map(octet => sums_and_squares(octet, factors)) },
  }
}

fn sums_and_squares(octet: Octet, factors: [Factor]) -> PairTable {
  var table = [[0.0; 2]; 256]
  for outcome, edit entry in table {
    for bit, plane in octet {
      factor = factors[plane].of((outcome >> bit) & 1 == 1)
      entry = [entry[0] + factor, entry[1] + factor * factor]
    }
  }

  table
}

fn subsets_of(planes: [Size]) -> List<List<Size>> {
  claim result.size > 0 and result[result.size - 1] == planes

  var subsets = List.filled(1, List<Size>())
  for plane in planes { subsets.append(subsets.map(subset => subset + [plane])) }
  subsets
}

// Narrow terms that share a table, and the planes that they have between them.
data Sharers { octet: Octet, terms: List<PlaneTerm> }

// Puts terms that have nearby planes in one octet, for as long as they fit.
fn share_octets(terms: [PlaneTerm]) -> List<Sharers> {
  var shared = List<Sharers>()
  for term in take terms.sorted_by(each => each.planes.map(plane => plane / 4).sorted()) {
    if edit shared.last() is some(last) {
      joined = last.octet + term.planes.filter(plane => not last.octet.has(plane))
      if joined.size <= octet_planes {
        last.octet = joined
        last.terms.push(term)
        continue
      }
    }

    shared.push(Sharers { octet: term.planes, terms: [term] })
  }

  shared
}

fn tabulate(terms: [PlaneTerm], factors: [Factor]) -> TabledSum {
  shared = share_octets(terms)
  TabledSum {
    octets: shared.map(each => copy each.octet),
    tables: shared.map(each => each.table(factors)),
  }
}

fn Sharers.table(self, factors: [Factor]) -> PairTable {
  var table = [[0.0; 2]; 256]
  for term in @terms {
    bits = term.planes.map(plane => @octet.find(plane) else panic("it has its terms' planes"))
    for outcome, edit entry in table {
      var raw = term.coefficient, corrected = term.coefficient
      for i, plane in term.planes {
        is_one = (outcome >> bits[i]) & 1 == 1
        raw *= correction.uncorrected.of(is_one)
        corrected *= factors[plane].of(is_one)
      }

      entry = [entry[0] + raw, entry[1] + corrected]
    }
  }

  table
}

// It can count a few tables too many, for terms that would be scored as all the pairs.
pub fn lookups_for(terms: [PlaneTerm]) -> Lookups {
  narrow = terms.filter(is_narrow)
  Lookups { tables: share_octets(narrow).size, lone_terms: terms.size - narrow.size }
}

// Sets each outcome's entry to the product of these planes' factors.
simd fn fill_products(edit table: [F64], planes: [Size], factors: [Factor]) {
  table[0] = 1.0
  for bit, plane in planes {
    half = 1 << bit
    branch(edit table[..half], edit table[half..2 * half], factors[plane])
  }
}

inline fn branch(edit zeros: [F64], edit ones: [F64], factor: Factor) {
  require zeros.size == ones.size

  for i in 0..zeros.size {
    (zeros[i], ones[i]) = (zeros[i] * factor.zero, zeros[i] * factor.one)
  }
}

// `totals` has a term's products, added up by the outcome of some of its planes, and is used up.
// This adds to `without` for those planes, and returns the sum of all the products.
simd fn add_without(
  edit without: [F64],
  edit totals: [F64],
  planes: [Size],
  coefficient: F64,
  factors: [Factor],
) -> F64 {
  for bit, plane in reverse planes {
    half = 1 << bit
    (zeros, ones) = (math.sum(totals[..half]), math.sum(totals[half..2 * half]))
    without[plane] += coefficient * (zeros / factors[plane].zero + ones / factors[plane].one)
    correction.add_scaled(edit totals[..half], 1.0, totals[half..2 * half])
  }

  totals[0]
}

// `corrected` leaves out the narrow terms, except in its score, until `finish` adds them.
pub data Totals { raw: Moments, corrected: Sums }

pub fn Scorer.no_totals(self) -> Totals { Totals { raw: Moments {}, corrected: @model.no_sums() } }

pub fn Totals.merge(edit self, other: Totals) {
  @raw.merge(other.raw)
  @corrected.merge(other.corrected)
}

// A wide term's tables are made again for this many shots, so that many such terms take no memory.
const stretch_shots = 64 * batch_shots

// Some shots of a block, which the parts of the formula go through in turn.
// Each shot has a pair of scores, raw and corrected. `outcomes` is scratch space.
// - `carried` has each batch's scores from the earlier parts, so a formula of one part needs none.
// - `moments` are those of the shots that have all their parts, in this stretch or an earlier one.
data Stretch {
  first: Size = 0,
  shots: Size = 0,
  parts_left: Size = 0,
  outcomes: List<Outcomes> = [],
  carried: List<Pairs> = [],
  moments: [Moments; 2] = [Moments {}; 2],
}

pub fn Scorer.add_block(self, edit totals: Totals, block: Block) {
  has_narrow = not @narrow.octets.is_empty()
  parts = Int(has_narrow) + @all_pairs.size + @wide.size
  var stretch = Stretch {}
  for first in 0..block.shots by stretch_shots {
    stretch.restart(first, min(stretch_shots, block.shots - first), parts)
    if has_narrow { stretch.add_narrow(block, @narrow) }
    for pairs in @all_pairs { stretch.add_all_pairs(block, pairs) }
    for term in @wide { stretch.add_wide(block, term, @model, edit totals.corrected) }
  }

  totals.raw.merge(stretch.moments[0])
  totals.corrected.score.merge(stretch.moments[1])
}

fn Stretch.restart(edit self, first: Size, shots: Size, parts: Size) {
  (@first, @shots, @parts_left) = (first, shots, parts)
  @carried.clear()
}

// Goes through the batches for one part. `score` gets the outcomes of `octets` and the number of
// shots, and sets those shots' scores.
inline fn Stretch.add_part(
  edit self,
  block: Block,
  octets: [Octet],
  score: fn(edit Pairs, [Outcomes], Size),
) {
  if @outcomes.size < octets.size { @outcomes.grow_to(octets.size, [0; batch_shots]) }
  @parts_left -= 1

  var scores = [0.0; 2 * batch_shots]
  for at in 0..@shots by batch_shots {
    shots = min(batch_shots, @shots - at)
    outcomes.find(block, @first + at, octets, edit @outcomes)
    score(edit scores, @outcomes, shots)
    @add_batch(at / batch_shots, scores, shots)
  }
}

fn Stretch.add_batch(edit self, batch: Size, scores: Pairs, shots: Size) {
  if batch < @carried.size {
    correction.add_scaled(edit @carried[batch], 1.0, scores)
  } else if @parts_left > 0 {
    @carried.push(scores)
  }

  if @parts_left > 0 { return }
  whole = if batch < @carried.size { @carried[batch][..] } else { scores[..] }
  for i, each in moments.of_pairs(whole[..2 * shots]) { @moments[i].merge(each) }
}

simd fn Stretch.add_narrow(edit self, block: Block, narrow: TabledSum) {
  @add_part(block, narrow.octets, (edit scores, found, _) => {
    lookups.add_entries(edit scores, found, narrow.tables)
  })
}

simd fn Stretch.add_all_pairs(edit self, block: Block, pairs: AllPairs) {
  half = pairs.coefficient / 2.0
  planes = F64(pairs.planes)
  @add_part(block, pairs.sums.octets, (edit scores, found, shots) => {
    // Past `shots` are another part's outcomes, which may have more ones than a byte can count.
    var ones = [u8(0); batch_shots]
    for octet in found[..pairs.sums.octets.size] {
      for shot in 0..min(shots, batch_shots) { ones[shot] += u8(octet[shot].count_ones()) }
    }

    lookups.add_entries(edit scores, found, pairs.sums.tables)
    for shot in 0..batch_shots {
      (sum, squares) = (scores[2 * shot], scores[2 * shot + 1])
      raw_sum = planes - 2.0 * F64(ones[shot])
      scores[2 * shot] = half * (raw_sum * raw_sum - planes)
      scores[2 * shot + 1] = half * (sum * sum - squares)
    }
  })
}

simd fn Stretch.add_wide(edit self, block: Block, term: WideTerm, model: Model, edit sums: Sums) {
  coefficient = model.terms[term.index].coefficient
  var tables =
    List.filled(term.octets.size, ProductTable { factors: [0.0; 256], totals: [0.0; 256] })
  for i, octet in term.octets { fill_products(edit tables[i].factors, octet, model.factors) }

  var products = [0.0; batch_shots]
  @add_part(block, term.octets, (edit scores, found, shots) => {
    lookups.multiply_entries(edit products[..shots], found, edit tables)

    // Only a reading of 1 has a negative factor, so a product's sign is the shot's parity.
    for shot in 0..batch_shots {
      scores[2 * shot] = if products[shot] < 0.0 { -coefficient } else { coefficient }
      scores[2 * shot + 1] = coefficient * products[shot]
    }
  })

  var total = 0.0
  for i, octet in term.octets {
    total = add_without(edit sums.without, edit tables[i].totals, octet, coefficient, model.factors)
  }

  sums.products[term.index] += total
}

// Completes the totals of all of a run's shots. `odd` has the counts of `parities`.
pub fn Scorer.finish(self, take totals: Totals, odd: [Int], shots: Size) -> Totals {
  var sums = take totals.corrected, products = [0.0; 1 << most_narrow_planes]
  for index, term in @model.terms {
    if not is_narrow(term) { continue }
    fill_products(edit products, term.planes, @model.factors)
    counts = parity.outcome_counts(@subsets[index].map(set => odd[set]), shots)
    for outcome, count in counts { products[outcome] *= F64(count) }
    sums.products[index] =
      add_without(edit sums.without, edit products, term.planes, term.coefficient, @model.factors)
  }

  Totals { raw: totals.raw, corrected: sums }
}

// Picks each term's count from those of `parities`.
pub fn Scorer.odd_of_terms(self, odd: [Int]) -> List<Int> {
  claim result.size == @model.terms.size
  claim every i, term in @model.terms {
    any number, set in @parities.sets { set == term.planes and odd.get(number) == result[i] }
  }

  @subsets.map(sets => odd[sets[sets.size - 1]])
}
