// Gives each different set of qubits or planes a number, so that its work is done once.

// Numbers the sets in the order that they're first seen.
pub fn number_sets(edit numbers: Map<List<Size>, Size>, sets: [List<Size>]) -> List<Size> {
  proved require is_numbered(numbers)
  claim is_numbered(numbers) and (old numbers).keys().is_prefix_of(numbers.keys())
  claim result.size == sets.size and every i, set in sets {
    result[i] < numbers.size and numbers.keys()[result[i]] == set
  }

  sets.map(set => numbers.get_or_insert(set, numbers.size))
}

pub spec fn is_numbered(numbers: Map<List<Size>, Size>) -> Bool {
  every i, entry in numbers.entry_list() { entry.value == i }
}
