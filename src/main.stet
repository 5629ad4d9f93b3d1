// The command line. README.md describes the commands, the files and the exit codes.
import cli
import io
import system
import ./packing
import ./refusal { Refusal, refusal }

const exit_refused: u8 = 2

// Counts parities in packed qubit measurements, and scores entanglement tests.
data Options { command: Command }

type Command =
  | pack(text: cli.FileOrDash, Pack)  // pack lines of 0s and 1s, one line for each shot

data Pack {
  out: cli.File,  // the packed file to write
}

Options is cli.Cli { command as "COMMAND" }
Pack is cli.Cli { out as "--out FILE" }

fn pack(text: Path?, out: Path) -> u8 {
  if text is some(path) and io.is_same_file(path, out) { fail refusal("--out is the input") }

  var packer = packing.Packer.new()
  io.reader_or_stdin(text).each_line(line => packer.add(line)) catch packing.BadLine(bad) {
    fail refusal("line {packer.shots + 1}: {bad.message}")
  }

  header = packer.header() else fail refusal("there are no shots to pack")
  io.save_with(out, add => {
    add(header.bytes())
    for plane in packer.planes { add(plane) }
  })

  0
}

fn run(command: Command) -> u8 {
  match command {
    :pack(text, options) => pack(text.path(), options.out.path())
  }
}

fn main() -> u8 {
  options = cli.read<Options>("qshot") catch e { return cli.report(e) }
  run(options.command) catch e {
    message = match e {
      Refusal(refused) => refused.message
      io.Error(error) => error.unquoted()
    }

    io.report(exit_refused, "qshot: {system.unquoted_line(message)}")
  }
}
