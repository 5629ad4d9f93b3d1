import random
import ./helpers { any_states, calibration_at, period, readout_of, with_group }
import ./parity

fn term(coefficient: F64, qubits: [Size]) -> Term { Term { coefficient, run: "", qubits } }

// One group of all the qubits, with each state's shots of each outcome, and a run's.
fn estimate_of(states: [List<Int>], run: [Int], terms: [Term]) -> Estimate {
  group = List.filled_by(states.size.trailing_zeros(), qubit => Size(qubit))
  used = with_group(calibration_at(0, period(0, 0)), group, states)
  expect used.flaw(Sensors(group, [group])) is none
  model = Model(used, Sensors(group, [group]), terms)
  model.estimate(model.sum_outcomes(run))
}

test "a group that reads as in one state's calibration is corrected to that state" (seed: u32) {
  var rng = random.new(seed)
  size = 2 + rng.below(5)
  states = any_states(edit rng, size)
  state = rng.below(states.size)
  digits = state.to_radix(2, size)
  terms = List.filled_by(states.size - 1, at => {
    term(
      1.0,
      List.filled_by(size, qubit => Size(qubit)).filter(qubit => ((at + 1) >> qubit) & 1 == 1),
    )
  })

  found = estimate_of(states, states[state].map(count => 3 * count), terms)
  for at, each in terms {
    is_odd = each.qubits.count(qubit => digits[qubit] == '1') % 2 == 1
    expect (found.correlations[at] - if is_odd { -1.0 } else { 1.0 }).abs() < 1e-10
  }
}

test "so is one that's barely usable" {
  (right, wrong) = (500_100_000, 499_900_000)
  states: List<List<Int>> = [
    [right, wrong, 0, 0],
    [0, right, wrong, 0],
    [0, 0, right, wrong],
    [wrong, 0, 0, right],
  ]
  found = estimate_of(states, states[1], [term(1.0, [0]), term(1.0, [1]), term(1.0, [0, 1])])
  for at, expected in [1.0, -1.0, -1.0] { expect (found.correlations[at] - expected).abs() < 1e-10 }
}

test "a slope is the change that moving a shot makes, even where a worth is 0" {
  // For qubit 0's parity, the outcome 01 is worth nothing.
  sixteenths: List<List<Int>> = [[11, 0, 5, 0], [6, 10, 0, 0], [5, 0, 11, 0], [0, 0, 0, 16]]
  states = sixteenths.map(counts => counts.map(count => count << 24))
  sensor = Sensor { planes: [], inverse: invert(group_shares(helpers.group_readout_of(states))) }
  expect sensor.worths(0b10)[1] == nearly_zero

  (state, outcome) = (each(0..4), each(0..4))
  var nudged = copy states
  nudged[state][state] -= 1
  nudged[state][outcome] += 1

  (run, terms) = ([400, 300, 200, 100], [term(1.5, [0]), term(-0.5, [1, 0])])
  before = estimate_of(states, run, terms)
  slopes = before.group_slopes[0][state]
  change = (estimate_of(nudged, run, terms).value - before.value) * F64(1 << 28)
  expect (change - (slopes[outcome] - slopes[state])).abs() < 1e-5
}

test "ungrouped qubits get the numbers that they do in a run with no groups" {
  readouts = [readout_of(100, 200, 1000), readout_of(700, 30, 1000)]
  counts = [40, 30, 20, 10]
  model = Model(calibration_at(0, period(0, 0), readouts), Sensors([0, 1], []), [
    term(2.0, [0, 1]),
    term(-1.0, [1]),
  ])
  plain = correction.Model {
    terms: [
      correction.PlaneTerm { coefficient: 2.0, planes: [0, 1] },
      correction.PlaneTerm { coefficient: -1.0, planes: [1] },
    ],
    factors: readouts.map(correction.factor_for),
  }

  helpers.expect_alike(
    model.estimate(model.sum_outcomes(counts)),
    plain.estimate(plain.sums(parity.every_outcome(2), outcome => F64(counts[outcome]))),
  )
}
