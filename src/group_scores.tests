import io
import random
import system { FakeDisk }
import ./formula { Term }
import ./helpers { calibration_at, period, readout_of }
import ./sensors { Group, Sensors }

with Fs, Disk, FileInfo, FileControl = FakeDisk.new()

fn model_of(edit rng: random.Rng, qubits: [Size], groups: [Group], terms: [Term]) -> Model {
  var used = calibration_at(
    0,
    period(0, 0),
    qubits.map(_ => readout_of(rng.below(200), rng.below(300), 1000)),
  )
  for group in groups {
    used = helpers.with_group(used, group, helpers.any_states(edit rng, group.size))
  }

  Model(used, Sensors(qubits.sorted(), groups), terms)
}

// Compares scoring each shot with counting the outcomes, a shot at a time, and scoring those.
fn expect_as_by_outcome(shots: [List<Bool>], model: Model) {
  var counts = List.filled(1 << model.qubits.size, 0)
  for shot in shots {
    var outcome = 0
    for bit, qubit in model.qubits { outcome |= Int(shot[qubit]) << bit }
    counts[outcome] += 1
  }

  io.save("shots", helpers.packed(shots))
  file = ShotFile.new(io.open("shots"))
  expected = model.estimate(model.sum_outcomes(counts))
  helpers.expect_alike(by_shot(file, model, most_tables: each(0, 1, 9)), expected)
  helpers.expect_alike(estimate(file, model), expected)
}

test "scoring each shot agrees with scoring each outcome, for any groups and terms" {
  seed = each(0..31)
  var rng = random.new(seed), qubits = List.filled_by(8 + seed % 7, qubit => Size(qubit))
  rng.shuffle(edit qubits)
  var groups = List<Group>(), at = 0
  while at < qubits.size {
    size = min(1 + rng.below(6), qubits.size - at)
    if size > 1 { groups.push(qubits[at..at + size].sorted()) }
    at += size
  }

  // From seed 24 on, there are enough terms to be multiplied out at once.
  terms = List.filled_by(1 + rng.below(6) + if seed < 24 { 0 } else { strategy.few_terms }, _ => {
    rng.shuffle(edit qubits)
    width = 1 + rng.below(if rng.chance(0.5) { 3 } else { qubits.size })
    Term { coefficient: rng.float() - 0.5, run: "", qubits: qubits[..width] }
  })

  shots = helpers.random_shots(seed, 1 + rng.below(1100), qubits.size)
  expect_as_by_outcome(shots, model_of(edit rng, qubits, groups, terms))
}

test "every pair of fifty qubits shares a few dozen tables" {
  var rng = random.new(1), terms = List<Term>()
  for a in 0..50 {
    for b in 0..a {
      terms.push(Term { coefficient: 1.0, run: "", qubits: [a, b] })
    }
  }

  rng.shuffle(edit terms)
  groups = List.filled_by(25, at => Group([Size(at), Size(at + 25)]))
  scorer = Scorer(model_of(edit rng, List.filled_by(50, qubit => Size(qubit)), groups, terms), 99)
  expect scorer.tables.size <= 36 and scorer.lone.is_empty()
}

test "every set of up to four of eighteen qubits goes by shot in pairs, but not in sixes" {
  (size, is_by_outcome) = each((2, false), (6, true))
  var rng = random.new(1)
  qubits = List.filled_by(18, qubit => Size(qubit))
  terms = helpers.sets_of_up_to(4, 18).map(set => Term { coefficient: 1.0, run: "", qubits: set })
  model = model_of(edit rng, qubits, qubits.chunks(size).map(group => Group(copy group)), terms)
  expect strategy.goes_by_outcome(:grouped, 18, terms.size, 20_000_000, () => lookups_for(model))
    == is_by_outcome
}
