test "a group is used whole if any of its qubits is named, and otherwise not at all" {
  expect Sensors([1, 2, 7], [[0, 2], [3, 4], [5, 6, 7]])
    == Sensors { singles: [1], groups: [[0, 2], [5, 6, 7]] }
}

expect state_in([0, 2, 3], "1110") == 0b110
