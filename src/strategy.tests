import ./correction { PlaneTerm }
import ./helpers { sets_of_up_to }
import ./shot_scores

fn is_by_outcome(qubits: Size, sets: [List<Size>], shots: Size = 20_000_000) -> Bool {
  terms = sets.map(planes => PlaneTerm { coefficient: 1.0, planes })
  goes_by_outcome(:ungrouped, qubits, terms.size, shots, () => shot_scores.lookups_for(terms))
}

fn chain(qubits: Size) -> List<List<Size>> {
  List.filled_by(qubits - 1, at => [Size(at), Size(at + 1)])
}

test "a few terms go by outcome only for a few qubits" {
  expect is_by_outcome(13, chain(13))
  expect not is_by_outcome(14, chain(14))
}

test "more shots favor the outcomes if those can be tallied" {
  expect is_by_outcome(16, sets_of_up_to(2, 16))
  expect not is_by_outcome(16, sets_of_up_to(2, 16), shots: 1000)
  expect not is_by_outcome(17, sets_of_up_to(2, 17))
}

test "with no tally, thousands of terms go by shot if they share few tables" {
  narrow = sets_of_up_to(4, 18)
  expect not is_by_outcome(18, narrow)

  // Sets of five take several times as many tables, and wide terms a lookup each.
  expect is_by_outcome(18, sets_of_up_to(5, 18).filter(set => set.size == 5).first_items(4100))
  expect is_by_outcome(18, narrow + sets_of_up_to(7, 10).filter(set => set.size == 7))
}

test "the terms aren't sorted if there are too many or too few for that to matter" {
  (qubits, terms, expected) = each((18, 131_071, true), (18, 4000, false), (70, 100_000, false))
  expect goes_by_outcome(:grouped, qubits, terms, 1000, () => panic("they were sorted")) == expected
}
