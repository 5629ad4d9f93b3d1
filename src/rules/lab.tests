// Describes an experiment and its test as one value, and scores it with the real main.
import json { Json }
import server/scenarios { CommandResult, run_command, write_file }
import ../helpers
import ../main { with_tool }

// The start and the end of a period. A time is like "09:50" or "09:50:59.9", and all are on one
// day.
pub type Times = (Text, Text)

// The number of shots with each outcome in binary order, such as 00, 01, 10 and 11.
pub type Shots = List<Int>

// Its file has the run's name, unless it's given as another run's.
pub data Run {
  name: Text,
  shots: Shots,
  period: Times = ("10:00", "10:01"),
  calibration: Text? = none,
  file: Text? = none,
}

// Unless it has a validity, it's valid only at the moment that it was taken.
pub data Calibration {
  name: Text,
  taken: Text,
  preparations: List<(Text, Shots)>,
  validity: Times? = none,
}

// Each term is a coefficient, a run and its qubits. A field that's none is left out of the JSON.
pub data Lab {
  calibrations: List<Calibration>,
  runs: List<Run>,
  read_together: List<List<Int>>? = none,
  name: Text = "Witness",
  constant: F64? = none,
  terms: List<(F64, Text, List<Int>)> = [(1.0, "zz", [0, 1]), (1.0, "xx", [0, 1])],
  passes: Text = "above",
  bound: F64 = 1.0,
  absolute: F64? = none,
  drift_sigmas: F64? = none,
  crosstalk_sigmas: F64? = none,
  excess_sigmas: F64? = none,
}

pub fn Calibration.valid(take self, from: Str, until: Str) -> Calibration {
  @validity = (from, until)
  self
}

// Has these runs name a calibration.
pub fn Lab.naming(take self, runs: [Str], calibration: Str) -> Lab {
  for name in runs {
    at = @runs.find_where(run => run.name == name) else panic("the lab has no such run")
    @runs[at].calibration = calibration
  }

  self
}

// The two JSON files, declared apart from the program's own types so that they check those.
data RecordJson is Json {
  qubits: Int,
  read_together: List<List<Int>>?,
  runs: List<RunJson>,
  calibrations: List<CalibrationJson>,
}

data RunJson { name: Text, file: Text, started: Text, ended: Text, calibration: Text? }

data CalibrationJson {
  name: Text,
  taken: Text,
  valid_from: Text,
  valid_until: Text,
  preparations: List<PreparationJson>,
}

data PreparationJson { prepared: Text, file: Text }

data TestJson is Json {
  name: Text,
  constant: F64?,
  terms: List<TermJson>,
  passes: Text,
  bound: F64,
  margin: MarginJson,
  drift_sigmas: F64?,
  crosstalk_sigmas: F64?,
  excess_sigmas: F64?,
}

data TermJson { coefficient: F64, run: Text, qubits: List<Int> }
data MarginJson { sigmas: F64, absolute: F64? }

fn timestamp(time: Str) -> Text {
  if time.count(":") == 1 { "2027-01-08T{time}:00Z" } else { "2027-01-08T{time}Z" }
}

fn Calibration.file(self, preparation: Size) -> Text { "{@name}-{preparation}" }

fn Calibration.entry(self) -> CalibrationJson {
  (from, until) = @validity else (@taken, @taken)
  CalibrationJson {
    name: @name,
    taken: timestamp(@taken),
    valid_from: timestamp(from),
    valid_until: timestamp(until),
    preparations: List.filled_by(@preparations.size, at => PreparationJson {
      prepared: @preparations[at].0,
      file: @file(at),
    }),
  }
}

fn Run.entry(self) -> RunJson {
  RunJson {
    name: @name,
    file: @file else @name,
    started: timestamp(@period.0),
    ended: timestamp(@period.1),
    calibration: @calibration,
  }
}

pub fn Lab.record_json(self) -> Text {
  json.encode(RecordJson {
    qubits: @runs[0].shots.size.trailing_zeros(),
    read_together: @read_together,
    runs: @runs.map(run => run.entry()),
    calibrations: @calibrations.map(calibration => calibration.entry()),
  })
}

pub fn Lab.test_json(self) -> Text {
  json.encode(TestJson {
    name: @name,
    constant: @constant,
    terms: @terms.map(((coefficient, run, qubits)) => TermJson { coefficient, run, qubits }),
    passes: @passes,
    bound: @bound,
    margin: MarginJson { sigmas: 5.0, absolute: @absolute },
    drift_sigmas: @drift_sigmas,
    crosstalk_sigmas: @crosstalk_sigmas,
    excess_sigmas: @excess_sigmas,
  })
}

// Each file's path and contents. The experiment is in lab/, and its test is witness.json.
pub fn Lab.files(self) -> List<(Text, List<u8>)> {
  var files: List<(Text, List<u8>)> = [
    ("lab/experiment.json", @record_json().into_bytes()),
    ("witness.json", @test_json().into_bytes()),
  ]
  for run in @runs {
    files.push(("lab/{run.name}", helpers.packed_counts(run.shots)))
  }

  for calibration in @calibrations {
    for at, preparation in calibration.preparations {
      files.push(("lab/{calibration.file(at)}", helpers.packed_counts(preparation.1)))
    }
  }

  files
}

// Runs `scene` on a new machine that has the lab's files.
pub fn Lab.with_files(self, scene: fn()) {
  with_tool(() => {
    for (path, contents) in @files() { write_file(path, contents) }
    scene()
  })
}

pub const score_command = "score lab witness.json"

pub fn Lab.score(self, as_json: Bool = false) -> CommandResult {
  var outcome = CommandResult {}
  @with_files(() => {
    outcome = run_command(if as_json { "{score_command} --json" } else { score_command })
  })

  outcome
}

pub fn Lab.both_reports(self) -> List<CommandResult> { [@score(), @score(as_json: true)] }

// Checks the exit code, and that the text report has these lines.
pub fn Lab.expect_lines(self, exit_code: u8, lines: [Str]) {
  outcome = @score()
  expect outcome.exit_code == exit_code
  for line in lines { expect outcome.stdout.lines().has(line) }
}

// All that the JSON report can have.
pub data Report is Json {
  name: Text,
  verdict: Text,
  raw: ScoreReport,
  corrected: ScoreReport?,
  clearance: F64?,
  required: F64?,
  drift_allowance: F64?,
  runs: List<RunReport>,
}

pub data ScoreReport { value: F64, uncertainty: F64, from_shots: F64, from_calibration: F64 }

pub data RunReport {
  name: Text,
  shots: Int,
  status: Text,
  calibration: Text?,
  shift_sigmas: F64?,
  crosstalk_sigmas: F64?,
  read_together: List<List<Int>>?,
  terms: List<TermReport>,
}

pub data TermReport { qubits: List<Int>, coefficient: F64, odd: Int, raw: F64, corrected: F64? }

pub fn Lab.report(self) -> Report { json.decode_strict<Report>(@score(as_json: true).stdout) }
