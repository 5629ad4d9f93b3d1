import ./helpers { calibration_at, period, readout_of }

test "a rate's uncertainty is binomial, but never zero" {
  expect (Rate { count: 100_000, shots: 1_000_000 }.variance().sqrt() - 0.0003).abs() < 1e-7
  expect Rate { count: 0, shots: 100 }.variance().sqrt() > 0.03
}

test "a readout is usable only if it clearly tells 0 from 1" {
  expect readout_of(20, 50, 1000).is_usable()
  expect not readout_of(500, 500, 1000).is_usable()
  expect not readout_of(480, 480, 1000).is_usable()
  expect not readout_of(980, 950, 1000).is_usable()  // The preparations' labels are swapped.
  expect not readout_of(0, 0, 5).is_usable()
}

// Each state of a pair has 800 shots, of which this many are read rightly.
fn pair_reading(right: [Int]) -> List<List<Int>> {
  List.filled_by(4, state => {
    var counts = List.filled(4, 0)
    (counts[state], counts[3 - state]) = (right[state], 800 - right[state])
    counts
  })
}

fn unclear_of(states: [List<Int>]) -> Size? { helpers.group_readout_of(states).unclear_state() }

test "a group is usable only if each state is read rightly over 5 sigma more often than not" {
  // 469 is 4.95 sigma above one half, and 470 is 5.02.
  expect unclear_of(pair_reading([470, 800, 470, 800])) is none
  expect unclear_of(pair_reading([800, 800, 800, 469])) == 3
  expect unclear_of(pair_reading([800, 0, 400, 800])) == 1

  var lacking = pair_reading([800, 800, 800, 0])
  lacking[2] = []
  expect unclear_of(lacking) == 2
}

test "of several flaws, the one with the lowest qubit is named" {
  blind = calibration_at(0, period(0, 0), [readout_of(500, 500, 1000); 4])
  found = helpers.with_group(blind, [1, 3], pair_reading([800, 800, 0, 800]))
  expect found.flaw(Sensors([0, 3], [[1, 3]])) == :qubit(0)
  expect found.flaw(Sensors([2, 3], [[1, 3]])) == :group([1, 3], 2)
  expect found.flaw(Sensors([2], [[1, 3]])) == :qubit(2)
}
