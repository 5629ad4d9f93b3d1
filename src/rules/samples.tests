// The labs and calibrations that the tests of several rules start from.
import ./lab { Calibration, Lab, Run }

// Both runs are of a perfect Bell pair, and each qubit is misread a tenth of the time. They get the
// calibration that's before them, and there's another after.
pub fn bell_pair() -> Lab {
  early = Calibration {
    name: "early",
    taken: "09:50",
    preparations: [("00", [810, 90, 90, 10]), ("11", [10, 90, 90, 810])],
  }

  late = Calibration {
    name: "late",
    taken: "12:00",
    preparations: [("01", [90, 810, 10, 90]), ("10", [90, 10, 810, 90])],
  }

  Lab {
    calibrations: [early.valid("09:50", "11:00"), late.valid("12:00", "13:00")],
    runs: [
      Run { name: "zz", shots: [410, 90, 90, 410], period: ("10:00", "10:10") },
      Run { name: "xx", shots: [410, 90, 90, 410], period: ("10:20", "10:30") },
    ],
    name: "witness",
    constant: 1.0,
    terms: [(-1.0, "zz", [0, 1]), (-1.0, "xx", [1, 0])],
    passes: "below",
    bound: 0.0,
  }
}

// The early calibration expires during the second run.
pub fn expired_bell_pair() -> Lab {
  var lab = bell_pair()
  lab.calibrations[0].validity = ("09:50", "10:25")
  lab
}

// The late calibration misreads qubit 1's 1 over twice as often.
pub fn drifted_bell_pair() -> Lab {
  var lab = bell_pair()
  lab.calibrations[1].preparations[0].1 = [200, 700, 20, 80]
  lab
}
