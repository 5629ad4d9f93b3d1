import ./helpers { calibration_at, period, readout_of }

// Qubits 0, 1 and 2 misread a 0 in 10%, 20% and 30% of shots, and a 1 in 40%, 5% and none.
fn readouts() -> Map<Size, Readout> {
  rates = [readout_of(100, 400, 1000), readout_of(200, 50, 1000), readout_of(300, 0, 1000)]
  calibration_at(0, period(0, 0), rates).readouts
}

test "the prediction adds up every way to misread an odd number of the qubits" {
  prepared = each("000", "100", "010", "011", "111")
  qubits = each<List<Size>>([1], [2, 0], [0, 1, 2])
  var expected = 0.0
  for flips in 0..1 << qubits.size {
    var chance = 1.0, flipped = 0
    for bit, qubit in qubits {
      rate = if prepared[qubit] == '0' { [0.1, 0.2, 0.3][qubit] } else { [0.4, 0.05, 0.0][qubit] }
      is_flipped = (flips >> bit) & 1 == 1
      chance *= if is_flipped { rate } else { 1.0 - rate }
      flipped += Int(is_flipped)
    }

    if flipped % 2 == 1 { expected += chance }
  }

  expect (predicted(qubits, prepared, readouts(), Map()) - expected).abs() < 1e-12
}

test "a gap counts either way, in sigmas of the observed share" {
  // 26% of the parities should be wrong. With a million shots, the variance is almost binomial.
  (odd, sigmas) = each((260_000, 0.0), (200_000, 150.0), (500_000, 480.0))
  expect (gap([0, 1], "000", odd, 1_000_000, readouts(), Map()).sigmas - sigmas).abs() < 0.01
}

test "where an odd parity was prepared, it's the even shots that are wrong" {
  expect gap([0, 1], "011", 860, 1000, readouts(), Map()).sigmas < 1e-9
}

test "a few shots that all agree aren't taken as certain" {
  expect gap([0, 1], "000", 0, 10, readouts(), Map()).sigmas < 2.0
}

test "a group's part of a term is wrong as often as its shares say, whatever its qubits' rates" {
  var shares = Map<Group, GroupReadout>()
  shares[[0, 2]] = helpers.group_readout_of([[], [], [10, 20, 65, 5], []])
  (qubits, expected) = each<(List<Size>, F64)>(
    ([0], 0.3),
    ([2], 0.25),
    ([2, 0], 0.15),
    ([1], 0.2),
    ([0, 1, 2], 0.15 * 0.8 + 0.85 * 0.2),
  )
  expect (predicted(qubits, "100", readouts(), shares) - expected).abs() < 1e-12
}
