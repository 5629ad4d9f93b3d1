import ./calibration { Period }
import ./helpers { at_second, period }

fn entry_at(taken: Int, validity: Period) -> CalibrationEntry {
  CalibrationEntry {
    name: "at {taken}",
    taken: at_second(taken),
    valid_from: validity.from,
    valid_until: validity.until,
    preparations: [],
  }
}

fn chosen(entries: [CalibrationEntry], during: Period, named: Text? = none) -> Size? {
  choose(entries, Run {
    name: "r",
    file: "r",
    started: during.from,
    ended: during.until,
    calibration: named,
  })
}

test "a calibration is used up to the very ends of its period, and no further" {
  only = [entry_at(10, period(10, 20))]
  expect chosen(only, period(10, 20)) == 0
  expect chosen(only, each(period(9, 15), period(15, 21), period(0, 30), period(21, 22))) is none
  expect chosen(only, Period { ..period(10, 20), until: period(10, 20).until + 1 }) is none
  expect chosen([], period(10, 20)) is none
}

test "a run isn't split between two calibrations" {
  halves = [entry_at(0, period(0, 10)), entry_at(10, period(10, 20))]
  expect chosen(halves, period(5, 15)) is none
}

test "the nearest valid calibration is chosen, in whatever order they're listed" {
  far = entry_at(0, period(0, 100))
  near = entry_at(65, period(0, 100))
  expired = entry_at(49, period(49, 55))
  expect chosen([far, near, expired], period(50, 60)) == 1
  expect chosen([expired, near, far], period(50, 60)) == 1
}

test "a tie goes to the earlier calibration" {
  before = entry_at(45, period(0, 100))
  after = entry_at(65, period(0, 100))
  expect chosen([before, after], period(50, 60)) == 0
  expect chosen([after, before], period(50, 60)) == 1
}

test "a named calibration is chosen however far before or after the run it was taken" {
  calibrations = [0, 49, 55, 1_000_000_000].map(time => entry_at(time, period(0, 100)))
  at = each(0..4)
  expect chosen(calibrations, period(50, 60), Text(calibrations[at].name)) == at
}

test "a named calibration still has to be valid for the whole run, and no other is tried" {
  calibrations = [entry_at(0, period(10, 20)), entry_at(10, period(0, 100))]
  expect chosen(calibrations, period(10, 20), "at 0") == 0
  expect chosen(calibrations, each(period(9, 15), period(15, 21), period(21, 22)), "at 0") is none
}
