import ./helpers { calibration_at, period, readout_of }

test "a calibration is used up to the very ends of its period, and no further" {
  only = [calibration_at(10, period(10, 20))]
  expect choose(only, period(10, 20)) == 0
  expect choose(only, each(period(9, 15), period(15, 21), period(0, 30), period(21, 22))) is none
  expect choose(only, Period { ..period(10, 20), until: period(10, 20).until + 1 }) is none
  expect choose([], period(10, 20)) is none
}

test "a run isn't split between two calibrations" {
  halves = [calibration_at(0, period(0, 10)), calibration_at(10, period(10, 20))]
  expect choose(halves, period(5, 15)) is none
}

test "the nearest valid calibration is chosen, in whatever order they're listed" {
  far = calibration_at(0, period(0, 100))
  near = calibration_at(65, period(0, 100))
  expired = calibration_at(49, period(49, 55))
  expect choose([far, near, expired], period(50, 60)) == 1
  expect choose([expired, near, far], period(50, 60)) == 1
}

test "a tie goes to the earlier calibration" {
  before = calibration_at(45, period(0, 100))
  after = calibration_at(65, period(0, 100))
  expect choose([before, after], period(50, 60)) == 0
  expect choose([after, before], period(50, 60)) == 1
}

test "a rate's uncertainty is binomial, but never zero" {
  expect (Rate { errors: 100_000, shots: 1_000_000 }.variance().sqrt() - 0.0003).abs() < 1e-7
  expect Rate { errors: 0, shots: 100 }.variance().sqrt() > 0.03
}

test "a readout is usable only if it clearly tells 0 from 1" {
  expect readout_of(20, 50, 1000).is_usable()
  expect not readout_of(500, 500, 1000).is_usable()
  expect not readout_of(480, 480, 1000).is_usable()
  expect not readout_of(980, 950, 1000).is_usable()  // The preparations' labels are swapped.
  expect not readout_of(0, 0, 5).is_usable()
}
