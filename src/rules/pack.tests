// What `pack` writes and refuses, and what it leaves behind if it fails.
import sim
import server/scenarios {
  CommandResult, check_all_or_nothing, read_file_bytes, run_command, write_file,
}
import ../helpers
import ../main { refused, with_tool }

with scenarios

test "pack writes the header and a plane for each qubit" {
  with_tool(() => {
    expected = concat(["QSHOTS01", u64(3).le_bytes(), u64(3).le_bytes(), [0b100, 0b110, 0b011]])
    expect run_command("pack shots.txt --out a") == CommandResult {}
    expect read_file_bytes("a") == expected
    expect run_command("pack - --out b", input: "001\r\n011\r\n110") == CommandResult {}
    expect read_file_bytes("b") == expected
  })
}

test "pack drops a byte-order mark" {
  with_tool(() => {
    expect run_command("pack - --out a", input: "\u{feff}01\n") == CommandResult {}
    expect read_file_bytes("a") == helpers.packed(helpers.shots_of("01"))
    expect run_command("pack - --out b", input: "\u{feff}")
      == refused("line 1: a shot has to be a line of the digits 0 and 1")
  })
}

test "pack refuses bad input, and writes nothing" {
  with_tool(() => {
    expect run_command("pack - --out a", input: "01\n0\n")
      == refused("line 2: this shot doesn't have as many qubits as the first")
    expect run_command("pack - --out a", input: "01\n10\n110\n00\n")
      == refused("line 3: this shot doesn't have as many qubits as the first")
    expect run_command("pack - --out a") == refused("there are no shots to pack")
    expect run_command("pack gone --out a") == refused("gone: no such file or folder")
    expect run_command("pack shots.txt --out shots.txt") == refused("--out is the input")
    expect read_file_bytes("a") is none
  })
}

test "whatever fails, a packed file is whole or absent" {
  with_tool(() => check_all_or_nothing("pack shots.txt --out a"))
}

test "whatever fails, a file that's packed in place is whole or absent" {
  with_tool(() => {
    write_file("long.txt", "001\n011\n110\n".repeat(400))
    check_all_or_nothing("pack long.txt --out a")
  })
}

test "pack names the first bad line of a long file, and keeps the old output" {
  with_tool(() => {
    write_file("a", "old")
    write_file("long.txt", ("001\n".repeat(700) + "0\n1\n").repeat(2))
    expect run_command("pack long.txt --out a")
      == refused("line 701: this shot doesn't have as many qubits as the first")
    expect scenarios.read_file("a") == "old"
  })
}

// Another program turns `before` into `after`, ahead of each of pack's file operations in turn.
fn expect_one_version_packed(before: Str, after: Str) {
  versions = [before, after].map(text => {
    expect run_command("pack - --out undisturbed", input: text) == CommandResult {}
    read_file_bytes("undisturbed")
  })

  var operation = 0
  loop {
    operation += 1
    write_file("text", before)
    (outcome, change) = sim.pause_at_file_operation(
      operation,
      1m,
      () => run_command("pack text --out a{operation}"),
      _ => write_file("text", after),
    )

    packed = read_file_bytes("a{operation}")
    if change is none {
      expect outcome == CommandResult {} and packed == versions[0]
      return
    }

    if packed is none {
      expect outcome.exit_code == 2
    } else {
      expect outcome == CommandResult {} and versions.has(packed)
    }
  }
}

test "pack doesn't mix a text with the one that's written over it" {
  // Each takes two reads. Mixed endings are packed in order, and the others in place.
  ending = each("\r\n", "\n")
  before = "00{ending}" + "00\n".repeat(34_001)
  after = "11{ending}" + "11\n".repeat(each(34_001, 33_001, 35_001))
  with_tool(() => expect_one_version_packed(before, after))
}
