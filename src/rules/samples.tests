// The labs and calibrations that the tests of several rules start from.
import ./lab { Calibration, Lab, Run, Shots }

// Both runs are of a perfect Bell pair, and each qubit is misread a tenth of the time. They get the
// calibration that's before them, and there's another after.
pub fn bell_pair() -> Lab {
  early = Calibration {
    name: "early",
    taken: "09:50",
    preparations: [("00", [810, 90, 90, 10]), ("11", [10, 90, 90, 810])],
  }

  late = Calibration {
    name: "late",
    taken: "12:00",
    preparations: [("01", [90, 810, 10, 90]), ("10", [90, 10, 810, 90])],
  }

  Lab {
    calibrations: [early.valid("09:50", "11:00"), late.valid("12:00", "13:00")],
    runs: [
      Run { name: "zz", shots: [410, 90, 90, 410], period: ("10:00", "10:10") },
      Run { name: "xx", shots: [410, 90, 90, 410], period: ("10:20", "10:30") },
    ],
    name: "witness",
    constant: 1.0,
    terms: [(-1.0, "zz", [0, 1]), (-1.0, "xx", [1, 0])],
    passes: "below",
    bound: 0.0,
  }
}

// The early calibration expires during the second run.
pub fn expired_bell_pair() -> Lab {
  var lab = bell_pair()
  lab.calibrations[0].validity = ("09:50", "10:25")
  lab
}

// The late calibration misreads qubit 1's 1 over twice as often.
pub fn drifted_bell_pair() -> Lab {
  var lab = bell_pair()
  lab.calibrations[1].preparations[0].1 = [200, 700, 20, 80]
  lab
}

// It prepares 01 and 10.
pub fn opposites(name: Str, taken: Str, of_01: Shots, of_10: Shots) -> Calibration {
  Calibration { name, taken, preparations: [("01", of_01), ("10", of_10)] }
}

pub const long_morning = opposites("morning", "09:00", [103, 679, 2, 16], [109, 3, 667, 21])
pub const quick_check = opposites("check", "09:55", [8, 47, 0, 1], [7, 0, 47, 2])
pub const long_evening = opposites("evening", "17:00", [101, 683, 3, 13], [106, 3, 672, 19])
pub const retuned = opposites("retuned", "09:50", [233, 549, 5, 13], [107, 3, 670, 20])
pub const blurred = opposites("blurred", "09:20", [391, 395, 7, 7], [105, 102, 301, 292])
pub const leaky = opposites("leaky", "09:20", [101, 563, 131, 5], [105, 3, 673, 19])

fn Calibration.with_every_state(take self, of_00: Shots, of_11: Shots) -> Calibration {
  @preparations.insert(0, ("00", of_00))
  @preparations.push(("11", of_11))
  self
}

pub const whole_morning = long_morning.with_every_state([758, 23, 18, 1], [102, 31, 27, 640])
pub const whole_evening = long_evening.with_every_state([763, 19, 17, 1], [105, 25, 28, 642])

// The runs zz and xx are from 10:00 to 10:01, and every calibration is valid from 09:00 to 19:00.
pub fn day_of(
  calibrations: [Calibration],
  zz: Shots = [797, 125, 119, 559],
  xx: Shots = [773, 143, 137, 547],
) -> Lab {
  Lab {
    calibrations: calibrations.map(each => each.valid("09:00", "19:00")),
    runs: [Run { name: "zz", shots: zz }, Run { name: "xx", shots: xx }],
  }
}

pub type Pick = Int where 0 <= it <= 5

// Some of these are equally near to a day's runs, and some periods between them miss the runs.
const times_of_day = ["09:00", "09:59", "10:00", "10:01", "10:02", "11:01"]
const kinds = [whole_morning, whole_evening, quick_check, retuned, blurred, leaky]

// A calibration of any kind, with any times.
pub data Drawn { kind: Pick, time: Pick, from: Pick, until: Pick }

pub fn Drawn.valid_throughout(self) -> Drawn { Drawn { ..self, from: 0, until: 5 } }

// Each calibration is named by its time, and one that repeats a time is left out.
pub fn drawn_day(drawn: [Drawn], is_grouped: Bool) -> Lab {
  var lab = Lab { ..day_of([]), read_together: if is_grouped { [[0, 1]] } else { [] } }
  for one in drawn {
    taken = times_of_day[one.time]
    if lab.calibrations.any(other => other.taken == taken) { continue }
    (from, until) = (times_of_day[min(one.from, one.until)], times_of_day[max(one.from, one.until)])
    lab.calibrations.push(Calibration { ..kinds[one.kind], name: taken, taken }.valid(from, until))
  }

  lab
}

// It prepares 10 and 01, and never misreads a 0. Each qubit's 1 is misread this many times.
pub fn misreading(name: Str, taken: Str, first: Int, second: Int, shots: Int) -> Calibration {
  Calibration {
    name,
    taken,
    preparations: [("10", [first, 0, shots - first, 0]), ("01", [second, shots - second, 0, 0])],
  }
}

pub const morning = misreading("morning", "09:00", 260, 250, 1040).valid("09:00", "12:00")
pub const better_noon = misreading("noon", "12:00", 205, 210, 1040)

// The run zz is from 10:00 to 10:10, and xx from then to 10:20.
pub fn runs_in_turn(calibrations: [Calibration]) -> Lab {
  Lab {
    calibrations,
    runs: [
      Run { name: "zz", shots: [540, 85, 85, 330], period: ("10:00", "10:10") },
      Run { name: "xx", shots: [495, 130, 125, 290], period: ("10:10", "10:20") },
    ],
  }
}

// Its qubits aren't misread independently: qubit 1 is right in all of 00, and often wrong in 10.
pub const coupled_morning = Calibration {
  ..morning,
  preparations: [("00", [1040, 0, 0, 0]), ("01", [250, 790, 0, 0]), ("10", [195, 65, 590, 190])],
}

// It misreads more than any run did, so it corrects too much.
pub const stale_morning = opposites("morning", "09:00", [565, 3154, 58, 323], [565, 58, 3154, 323])

// Its run zz is impossible.
pub fn overcorrected_day() -> Lab {
  day_of([stale_morning], zz: [4010, 45, 45, 0], xx: [1349, 990, 990, 771])
}
