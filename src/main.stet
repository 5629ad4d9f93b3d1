// The command line. README.md describes the commands, the files and the exit codes.
import cli
import io
import system
import unicode
import ./analysis
import ./experiment
import ./formula
import ./json_report
import ./parity
import ./refusal { Refusal, refusal }
import ./report
import ./shot_file { ShotFile }
import ./text_file

const exit_refused: u8 = 2

// Counts parities in packed qubit measurements, and scores entanglement tests.
data Options { command: Command }

type Command =
  // pack lines of 0s and 1s, one line for each shot
  | pack(text: cli.FileOrDash, Pack)
  // count the parities of sets of qubits, each written like 0,2
  | count(file: cli.File, sets: Sets)
  // score a test on a folder's experiment.json
  | score(folder: cli.File, test_file: cli.File, Scoring)

type Sets = List<Text> where it.size > 0

data Pack {
  out: cli.File,  // the packed file to write
}

data Scoring {
  json: Bool,  // print the report as JSON
}

Options is cli.Cli { command as "COMMAND" }
Pack is cli.Cli { out as "--out FILE" }

fn pack(text: Path?, out: Path) -> u8 {
  if io.is_same_file(text else "/dev/stdin", out) { fail refusal("--out is the input") }

  text_file.pack(text, out)
  0
}

fn parse_set(text: Str, qubits: Size) -> List<Size> {
  var set = List<Size>()
  for part in text.split(',') {
    number = part.parse_digits(10) else fail refusal("{text}: write a set of qubits like 0,2")
    if number >= qubits {
      fail refusal("{text}: the file has only qubits 0 to {qubits - 1}")
    }

    if set.has(Size(number)) { fail refusal("{text}: qubit {number} is named twice") }
    set.push(Size(number))
  }

  set
}

fn count(path: Path, sets: [Text]) -> u8 {
  file = ShotFile.new(io.open(path))
  counts = file.count_odd(sets.map(set => parse_set(set, file.header.qubits)))
  shots = file.header.shots

  var rows: List<List<Text>> = [["qubits", "shots", "even", "odd", "correlation"]]
  for i, odd in counts {
    correlation = parity.correlation(odd, shots)
    rows.push([sets[i], "{shots}", "{shots - odd}", "{odd}", correlation.to_fixed(6)])
  }

  io.write_stdout(unicode.format_table(rows, [:left, :right, :right, :right, :right]))
  0
}

// Reads a file, and puts its name in front of any complaint about it.
fn load<T: Owned>(path: Path, parse: fn([u8]) -> T fails Refusal) -> T {
  file = io.open(path)
  source = file.read_all()
  parse(source) catch e { fail refusal("{file.name}: {e.message}") }
}

fn score(folder: Path, test_file: Path, as_json: Bool) -> u8 {
  claim if succeeds {
    any analysis.analyze(_, _, _) returned found { (result == 0) == (found.verdict is :passed) }
  }

  // What's analyzed is what was read.
  claim before analysis.analyze(_, record, definition) {
    (any experiment.parse(_) returned parsed { parsed == record })
      and any formula.parse(_, _) returned parsed { identical(parsed, definition) }
  }

  record = load("{folder}/experiment.json", source => experiment.parse(source))
  definition = load(test_file, source => formula.parse(source, record))
  found = analysis.analyze(folder, record, definition)
  io.write_stdout(if as_json { json_report.text(found) } else { report.text(found) })
  found.verdict.exit_code
}

fn run(command: Command) -> u8 {
  match command {
    :pack(text, options) => pack(text.path(), options.out.path())
    :count(file, sets) => count(file.path(), sets)
    :score(folder, test_file, options) => score(folder.path(), test_file.path(), options.json)
  }
}

fn main() -> u8 {
  options = cli.read<Options>("qshot") catch e { return cli.report(e) }
  run(options.command) catch e {
    message = match e {
      Refusal(refused) => refused.message
      io.Error(error) => error.unquoted()
    }

    io.report(exit_refused, "qshot: {system.unquoted_line(message)}")
  }
}
