// Measures some terms over all the shots of a file.
import ./correction { Estimate, Factor, Mean, Model, PlaneTerm }
import ./counting { add_counts }
import ./outcomes
import ./parity { mask_bits }
import ./shot_by_shot { odd_shots, planes_in }
import ./shot_file { ShotFile }
import ./shot_scores { Scorer }
import ./strategy

// It has a count of odd shots for each term. `corrected` is none if no factors were given.
pub data Measured { odd: List<Int>, raw: Mean, corrected: Estimate? }

// `odd` has each set's shot-by-shot count in whatever the file holds.
pub spec fn are_exact(odd: [Int], file: ShotFile, qubits: [Size], sets: [List<Size>]) -> Bool {
  odd.size == sets.size and every contents: List<u8> {
    every i, set in sets {
      if file.holds(contents) {
        odd[i] == odd_shots(planes_in(contents, file.header.shots, qubits), set, file.header.shots)
      }
    }
  }
}

// A term's planes index `qubits`, and so do the factors.
pub fn measure(
  file: ShotFile,
  qubits: [Size],
  terms: [PlaneTerm],
  factors: List<Factor>?,
) -> Measured {
  claim if succeeds {
    are_exact(result.odd, file, qubits, terms.map(term => term.planes))
  }

  raw = Model { terms, factors: List.filled(qubits.size, correction.uncorrected) }
  corrected = factors.map(each => Model { terms, factors: each })
  if strategy.goes_by_outcome(
    :ungrouped,
    qubits.size,
    terms.size,
    file.header.shots,
    () => shot_scores.lookups_for(terms),
  ) {
    by_outcome(file, qubits, raw, corrected)
  } else {
    by_shot(file, qubits, raw, corrected)
  }
}

// The number of odd shots for each term, and the number of shots with each outcome.
pub data Counts { odd: List<Int>, outcomes: List<Int> }

// Only counts in the file, and then scores each possible outcome once.
fn by_outcome(file: ShotFile, qubits: [Size], raw: Model, corrected: Model?) -> Measured {
  proved require qubits.size < mask_bits
  claim if succeeds {
    are_exact(result.odd, file, qubits, raw.terms.map(term => term.planes))
  }

  counts = count(file, qubits, raw.terms.map(term => copy term.planes))
  Measured {
    odd: counts.odd,
    raw: raw.mean(raw.sum_outcomes(counts.outcomes).score),
    corrected: corrected.map(model => model.estimate(model.sum_outcomes(counts.outcomes))),
  }
}

// Bit i of an outcome is the reading of qubits[i], and the sets index `qubits`.
pub fn count(file: ShotFile, qubits: [Size], sets: [List<Size>]) -> Counts {
  proved require qubits.size < mask_bits
  claim if succeeds { are_exact(result.odd, file, qubits, sets) }

  if strategy.counts_by_tally(qubits.size, sets) {
    count_by_tally(file, qubits, sets)
  } else {
    count_subsets(file, qubits, sets)
  }
}

fn count_subsets(file: ShotFile, qubits: [Size], sets: [List<Size>]) -> Counts {
  proved require qubits.size < mask_bits
  claim if succeeds { are_exact(result.odd, file, qubits, sets) }
  claim every contents: List<u8> {
    if succeeds and file.holds(contents) {
      parity.are_outcome_counts(
        result.outcomes,
        planes_in(contents, file.header.shots, qubits),
        file.header.shots,
      )
    }
  }

  odd = file.count(qubits, :of_subsets(qubits.size))

  masks = sets.map(set => parity.mask_of(set, qubits.size))
  prove every contents: List<u8> {
    every i, set in sets {
      if file.holds(contents) {
        odd[masks[i]]
          == odd_shots(planes_in(contents, file.header.shots, qubits), set, file.header.shots)
      }
    }
  } by {
    parity.mask_has_same_count(
      planes_in(contents, file.header.shots, qubits),
      set,
      file.header.shots,
    )
  }

  Counts {
    odd: masks.map(mask => odd[mask]),
    outcomes: parity.outcome_counts(odd, file.header.shots),
  }
}

fn count_by_tally(file: ShotFile, qubits: [Size], sets: [List<Size>]) -> Counts {
  claim if succeeds { are_exact(result.odd, file, qubits, sets) }

  pass = file.fold(
    qubits,
    :of_sets(counting.Plan.new(sets)),
    List.filled(1 << qubits.size, 0),
    (edit totals, block) => outcomes.tally(edit totals, block),
    (edit totals, part) => add_counts(edit totals, part),
  )
  Counts { odd: pass.odd, outcomes: pass.summary }
}

fn by_shot(file: ShotFile, qubits: [Size], raw: Model, corrected: Model?) -> Measured {
  proved require if corrected is some(model) { identical(model.terms, raw.terms) }
  claim if succeeds {
    are_exact(result.odd, file, qubits, raw.terms.map(term => term.planes))
  }

  scorer = Scorer.new(corrected else raw)
  pass = file.fold(
    qubits,
    :of_sets(scorer.parities),
    scorer.no_totals(),
    (edit totals, block) => scorer.add_block(edit totals, block),
    (edit totals, part) => totals.merge(part),
  )
  totals = scorer.finish(pass.summary, pass.odd, file.header.shots)
  Measured {
    odd: scorer.odd_of_terms(pass.odd),
    raw: raw.mean(totals.raw),
    corrected: corrected.map(model => model.estimate(totals.corrected)),
  }
}
