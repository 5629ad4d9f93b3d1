// Goes through the shots of a run that uses groups, and finds its corrected numbers. With too many
// qubits to count each outcome, it scores every shot from tables for a few sensors at a time.
import ./correction { Estimate }
import ./counting { add_counts }
import ./group_correction { Model, Sums }
import ./lookups { ProductTable }
import ./measuring
import ./moments
import ./outcomes { Outcomes, batch_shots, octet_planes }
import ./parity { Block }
import ./shot_file { ShotFile }
import ./strategy { Lookups }

pub fn estimate(file: ShotFile, model: Model) -> Estimate {
  if strategy.goes_by_outcome(
    :grouped,
    model.qubits.size,
    model.terms.size,
    file.header.shots,
    () => lookups_for(model),
  ) {
    model.estimate(model.sum_outcomes(measuring.count(file, model.qubits, []).outcomes))
  } else {
    by_shot(file, model)
  }
}

// Each table takes 32 KB for every core. Terms that don't get one are slower, but take no memory.
const table_budget = 1024

fn by_shot(file: ShotFile, model: Model, most_tables: Size = table_budget) -> Estimate {
  scorer = Scorer(model, most_tables)
  pass = file.fold(
    model.qubits,
    :of_sets(counting.Plan.new([])),
    scorer.no_totals(),
    (edit totals, block) => scorer.add_block(edit totals, block),
    (edit totals, part) => totals.merge(part),
  )
  model.estimate(scorer.finish(pass.summary))
}

// Any two sensors fit in a table.
const table_planes = 12
const table_size = 1 << table_planes

// Terms that have only these sensors, and their score for each joint outcome.
data SharedTable { terms: List<Size>, sensors: List<Size>, scores: List<F64> }

// A term that's a product of lookups, one for each bundle of its sensors that fits in a byte.
data LoneTerm { term: Size, bundles: List<List<Size>> }

data Scorer { model: Model, tables: List<SharedTable>, lone: List<LoneTerm> }

// Cuts these sensors, in order, into bundles of at most `most` planes.
fn bundles_of(model: Model, sensors: [Size], most: Size) -> List<List<Size>> {
  var bundles = List<List<Size>>(), room = 0
  for sensor in sensors {
    planes = model.sensors[sensor].planes.size
    if planes > room {
      bundles.push([])
      room = most
    }

    bundles[bundles.size - 1].push(sensor)
    room -= planes
  }

  bundles
}

// Brings together the terms whose sensors are in the same halves of tables.
fn terms_by_place(model: Model) -> List<Size> {
  sensors = List.filled_by(model.sensors.size, at => Size(at))
  var half_of = List<Size>()
  for at, half in bundles_of(model, sensors, table_planes / 2) { half_of.grow_by(half.size, at) }

  places = model.terms.map(
    term => Set.of(term.parts.keys().map(sensor => half_of[sensor])).keys().sorted()
  )
  List.filled_by(places.size, at => Size(at)).sorted_by(at => places[at][..])
}

// The tables have no scores yet.
fn lay_out(model: Model, most_tables: Size) -> (List<SharedTable>, List<LoneTerm>) {
  var drafts = List<SharedTable>()
  for term in terms_by_place(model) {
    sensors = model.terms[term].parts.keys()
    if edit drafts.last() is some(last) {
      joined = last.sensors + sensors.filter(sensor => not last.sensors.has(sensor))
      if model.planes_of(joined).size <= table_planes {
        last.terms.push(term)
        last.sensors = joined
        continue
      }
    }

    drafts.push(SharedTable { terms: [term], sensors, scores: [] })
  }

  var tables = List<SharedTable>(), lone = List<LoneTerm>()
  for draft in drafts.sorted_by(each => -each.terms.size) {
    if draft.terms.size == 1 or tables.size == most_tables {
      for term in draft.terms {
        bundles = bundles_of(model, model.terms[term].parts.keys(), octet_planes)
        lone.push(LoneTerm { term, bundles })
      }
    } else {
      tables.push(draft)
    }
  }

  (tables, lone)
}

fn lookups_for(model: Model) -> Lookups {
  (tables, lone) = lay_out(model, table_budget)
  Lookups { tables: tables.size, lone_terms: lone.size }
}

fn Scorer.new(model: Model, most_tables: Size) -> Scorer {
  (drafts, lone) = lay_out(model, most_tables)
  tables = drafts.map(draft => {
    var scores = model.scores(draft.terms, draft.sensors)
    scores.grow_to(table_size, 0.0)
    SharedTable { ..draft, scores }
  })

  Scorer { model, tables, lone }
}

// `sums` leaves out the tables' terms, except in its score, until `finish` adds them from `counts`,
// which has each table's number of shots with each outcome.
data Totals { sums: Sums, counts: List<List<Int>> }

fn Scorer.no_totals(self) -> Totals {
  Totals { sums: @model.no_sums(), counts: @tables.map(_ => List.filled(table_size, 0)) }
}

fn Totals.merge(edit self, other: Totals) {
  @sums.merge(other.sums)
  for i, counts in other.counts { add_counts(edit @counts[i], counts) }
}

fn Scorer.finish(self, take totals: Totals) -> Sums {
  var sums = take totals.sums
  for i, table in @tables {
    counts = totals.counts[i][..1 << @model.planes_of(table.sensors).size]
    @model.add_counts(edit sums, table.terms, table.sensors, counts.map(count => F64(count)))
  }

  sums
}

// The tables go through this many shots in turn, whose scores stay in the cache meanwhile.
const stretch_shots = 64 * batch_shots

fn Scorer.add_block(self, edit totals: Totals, block: Block) {
  var scores = List.filled(min(stretch_shots, block.shots), 0.0)
  for first in 0..block.shots by stretch_shots {
    scores.truncate(block.shots - first)
    scores.fill(0.0)
    for i, table in @tables {
      @add_table(edit scores, block, first, table, edit totals.counts[i])
    }

    for lone in @lone { @add_lone(edit scores, block, first, lone, edit totals.sums) }
    totals.sums.score.merge(moments.of(scores))
  }
}

// `scores` are those of the block's shots from `first` on.
simd fn Scorer.add_table(
  self,
  edit scores: [F64],
  block: Block,
  first: Size,
  table: SharedTable,
  edit counts: [Int],
) {
  require table.scores.size == table_size, counts.size == table_size

  octets = outcomes.octets_of(@model.planes_of(table.sensors))
  var found = [[u8(0); batch_shots]; 2], whole = [u16(0); batch_shots]
  for at in 0..scores.size by batch_shots {
    outcomes.find(block, first + at, octets, edit found)
    for shot in 0..batch_shots {
      whole[shot] = u16(found[0][shot]) | (u16(found[1][shot]) << 8)
    }

    edit batch = scores[at..min(at + batch_shots, scores.size)]
    for shot, edit score in batch {
      outcome = Int(whole[shot])
      score += table.scores[outcome]
      counts[outcome] += 1
    }
  }
}

simd fn Scorer.add_lone(
  self,
  edit scores: [F64],
  block: Block,
  first: Size,
  lone: LoneTerm,
  edit sums: Sums,
) {
  term = @model.terms[lone.term]
  octets = lone.bundles.map(bundle => outcomes.Octet(@model.planes_of(bundle)))
  var tables = List.filled(octets.size, ProductTable { factors: [0.0; 256], totals: [0.0; 256] })
  for i, bundle in lone.bundles {
    for outcome, product in @model.products(term, bundle) { tables[i].factors[outcome] = product }
  }

  var found = List<Outcomes>.filled(octets.size, [0; batch_shots]), products = [0.0; batch_shots]
  for at in 0..scores.size by batch_shots {
    shots = min(batch_shots, scores.size - at)
    outcomes.find(block, first + at, octets, edit found)
    lookups.multiply_entries(edit products[..shots], found, edit tables)
    correction.add_scaled(edit scores[at..at + shots], term.coefficient, products[..shots])
  }

  var total = 0.0
  for i, bundle in lone.bundles {
    total = @model.add_totals(
      edit sums.with_part,
      term,
      bundle,
      edit tables[i].totals[..1 << octets[i].size],
    )
  }

  sums.products[lone.term] += total
}
