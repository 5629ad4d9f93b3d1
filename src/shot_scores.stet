// Scores every shot of a run that has too many qubits to count each outcome. It works from tables
// of what the readings of up to eight planes are worth.
import math
import ./correction { Factor, Model, Sums, Term }
import ./counting { add_counts }
import ./lookups { Pair, PairTable, ProductTable, Table }
import ./moments { Moments }
import ./outcomes { Group, Outcomes, batch_shots, group_planes, groups_of }
import ./parity { Block }

// A narrow term's sums follow from the parities of its subsets, and it shares a table with other
// terms. A wide one is a product of tables.
const most_narrow_planes = 4

fn is_narrow(term: Term) -> Bool { term.planes.size <= most_narrow_planes }

// A sum of one entry from each group's table.
data TabledSum { groups: List<Group> = [], tables: List<PairTable> = [] }

data WideTerm { index: Size, groups: List<Group> }

// - `parities` counts the sets whose numbers each term has in `subsets`. For a narrow term that's
//   every subset, by its mask, and for a wide one just the term itself.
// - `narrow` has the narrow terms' raw and corrected scores.
pub type Scorer {
  model: Model,
  parities: counting.Plan,
  subsets: List<List<Size>>,
  narrow: TabledSum,
  wide: List<WideTerm>,
}

pub fn Scorer.new(model: Model) -> Scorer {
  var numbers = Map<List<Size>, Size>(), subsets = List<List<Size>>(), wide = List<WideTerm>()
  for index, term in model.terms {
    sets: List<List<Size>> = if is_narrow(term) { subsets_of(term.planes) } else { [term.planes] }
    subsets.push(sets.map(set => numbers.get_or_insert(set, numbers.size)))
    if not is_narrow(term) {
      wide.push(WideTerm { index, groups: groups_of(term.planes) })
    }
  }

  narrow = tabulate(model.terms.filter(is_narrow), model.factors)
  Scorer { model, parities: counting.Plan.new(numbers.keys()), subsets, narrow, wide }
}

fn subsets_of(planes: [Size]) -> List<List<Size>> {
  var subsets = List.filled(1, List<Size>())
  for plane in planes { subsets.append(subsets.map(subset => subset + [plane])) }
  subsets
}

// Puts terms that have nearby planes in one group, for as long as they fit.
fn tabulate(terms: [Term], factors: [Factor]) -> TabledSum {
  var sum = TabledSum {}
  for term in terms.sorted_by(each => each.planes.map(plane => plane / 4).sorted()) {
    joined = sum.groups.last().map(last => last + term.planes.filter(plane => not last.has(plane)))
    if joined is some(planes) and planes.size <= group_planes {
      sum.groups[sum.groups.size - 1] = planes
    } else {
      sum.groups.push(term.planes)
      sum.tables.push([[0.0; 2]; 256])
    }

    last = sum.groups.size - 1
    bits = term.planes.map(plane => sum.groups[last].find(plane) else panic("it was just added"))
    for outcome, edit entry in sum.tables[last] {
      var raw = term.coefficient, corrected = term.coefficient
      for i, plane in term.planes {
        is_one = (outcome >> bits[i]) & 1 == 1
        raw *= correction.uncorrected.of(is_one)
        corrected *= factors[plane].of(is_one)
      }

      entry = [entry[0] + raw, entry[1] + corrected]
    }
  }

  sum
}

// Sets each outcome's entry to the product of these planes' factors.
simd fn fill_products(edit table: [F64], planes: [Size], factors: [Factor]) {
  table[0] = 1.0
  for bit, plane in planes {
    half = 1 << bit
    branch(edit table[..half], edit table[half..2 * half], factors[plane])
  }
}

inline fn branch(edit zeros: [F64], edit ones: [F64], factor: Factor) {
  require zeros.size == ones.size

  for i in 0..zeros.size {
    (zeros[i], ones[i]) = (zeros[i] * factor.zero, zeros[i] * factor.one)
  }
}

// `totals` has a term's products, added up by the outcome of some of its planes, and is used up.
// This adds to `without` for those planes, and returns the sum of all the products.
simd fn add_without(
  edit without: [F64],
  edit totals: [F64],
  planes: [Size],
  coefficient: F64,
  factors: [Factor],
) -> F64 {
  for bit, plane in reverse planes {
    half = 1 << bit
    (zeros, ones) = (math.sum(totals[..half]), math.sum(totals[half..2 * half]))
    without[plane] += coefficient * (zeros / factors[plane].zero + ones / factors[plane].one)
    correction.add_scaled(edit totals[..half], 1.0, totals[half..2 * half])
  }

  totals[0]
}

// `corrected` leaves out the narrow terms, except in its score, until `finish` adds them.
pub data Totals { odd: List<Int>, raw: Moments, corrected: Sums }

pub fn Scorer.no_totals(self) -> Totals {
  Totals { odd: List.filled(@parities.sets.size, 0), raw: Moments {}, corrected: @model.no_sums() }
}

pub fn Totals.merge(edit self, other: Totals) {
  add_counts(edit @odd, other.odd)
  @raw.merge(other.raw)
  @corrected.merge(other.corrected)
}

// A wide term's tables are made again for this many shots, so that many such terms take no memory.
const stretch_shots = 16 * batch_shots

// The scores so far of the shots from `first` on. The other fields are scratch space.
data Stretch {
  first: Size = 0,
  raw: List<F64> = [],
  corrected: List<F64> = [],
  outcomes: List<Outcomes> = [],
  tables: List<ProductTable> = [],
}

pub fn Scorer.add_block(self, edit totals: Totals, block: Block) {
  @parities.add_block(edit totals.odd, block)

  var stretch = Stretch {}
  for first in 0..block.shots by stretch_shots {
    stretch.restart(first, min(stretch_shots, block.shots - first))
    if not @narrow.groups.is_empty() { stretch.add_narrow(block, @narrow) }
    for term in @wide { stretch.add_wide(block, term, @model, edit totals.corrected) }
    totals.raw.merge(moments.of(stretch.raw))
    totals.corrected.score.merge(moments.of(stretch.corrected))
  }
}

fn Stretch.restart(edit self, first: Size, shots: Size) {
  @first = first
  @raw.clear()
  @raw.grow_to(shots, 0.0)
  @corrected.clear()
  @corrected.grow_to(shots, 0.0)
}

// Returns the number of shots in the batch that starts `at` shots into the stretch.
fn Stretch.find_outcomes(edit self, block: Block, at: Size, groups: [Group]) -> Size {
  if @outcomes.size < groups.size { @outcomes.grow_to(groups.size, [0; batch_shots]) }
  outcomes.find(block, @first + at, groups, edit @outcomes)
  min(batch_shots, @raw.size - at)
}

// Adds a raw and a corrected score to each shot of a batch.
inline fn Stretch.add_scores(edit self, at: Size, shots: Size, scores_of: fn(Size) -> (F64, F64)) {
  edit raw = @raw[at..at + shots]
  edit corrected = @corrected[at..at + shots]
  for shot in 0..shots {
    scores = scores_of(shot)
    raw[shot] += scores.0
    corrected[shot] += scores.1
  }
}

simd fn Stretch.add_narrow(edit self, block: Block, narrow: TabledSum) {
  for at in 0..@raw.size by batch_shots {
    shots = @find_outcomes(block, at, narrow.groups)
    var sums = [[0.0; 2]; batch_shots]
    lookups.add_entries(edit sums[..shots], @outcomes, narrow.tables)
    @add_scores(at, shots, shot => (sums[shot][0], sums[shot][1]))
  }
}

simd fn Stretch.add_wide(edit self, block: Block, term: WideTerm, model: Model, edit sums: Sums) {
  coefficient = model.terms[term.index].coefficient
  @tables.clear()
  @tables.grow_to(term.groups.size, ProductTable { factors: [0.0; 256], totals: [0.0; 256] })
  for i, group in term.groups { fill_products(edit @tables[i].factors, group, model.factors) }

  var products = [0.0; batch_shots]
  for at in 0..@raw.size by batch_shots {
    shots = @find_outcomes(block, at, term.groups)
    lookups.multiply_entries(edit products[..shots], @outcomes, edit @tables)

    // Only a reading of 1 has a negative factor, so a product's sign is the shot's parity.
    @add_scores(at, shots, shot => {
      (if products[shot] < 0.0 { -coefficient } else { coefficient }, coefficient * products[shot])
    })
  }

  var total = 0.0
  for i, group in term.groups {
    total =
      add_without(edit sums.without, edit @tables[i].totals, group, coefficient, model.factors)
  }

  sums.products[term.index] += total
}

// Completes the totals of all of a run's shots. Their `odd` then has a count for each term.
pub fn Scorer.finish(self, take totals: Totals, shots: Size) -> Totals {
  var sums = take totals.corrected, products = [0.0; 1 << most_narrow_planes]
  for index, term in @model.terms {
    if not is_narrow(term) { continue }
    fill_products(edit products, term.planes, @model.factors)
    counts = parity.outcome_counts(@subsets[index].map(set => totals.odd[set]), shots)
    for outcome, count in counts { products[outcome] *= F64(count) }
    sums.products[index] =
      add_without(edit sums.without, edit products, term.planes, term.coefficient, @model.factors)
  }

  odd = @subsets.map(sets => totals.odd[sets[sets.size - 1]])
  Totals { odd, raw: totals.raw, corrected: sums }
}
