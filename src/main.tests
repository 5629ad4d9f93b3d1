// These tests run the real main on a simulated machine.
import server/scenarios {
  CommandResult, check_all_or_nothing, read_file_bytes, run_command, write_file,
}
import ./helpers

fn with_tool(scene: fn()) {
  scenarios.run(main, autostart: false, files: [("shots.txt", "001\n011\n110\n")], scene)
}

fn refused(message: Str) -> CommandResult {
  CommandResult { exit_code: 2, stderr: "qshot: {message}\n" }
}

test "pack writes the header and a plane for each qubit" with scenarios {
  with_tool(() => {
    expected = concat(["QSHOTS01", u64(3).le_bytes(), u64(3).le_bytes(), [0b100, 0b110, 0b011]])
    expect run_command("pack shots.txt --out a") == CommandResult {}
    expect read_file_bytes("a") == expected
    expect run_command("pack - --out b", input: "001\r\n011\r\n110") == CommandResult {}
    expect read_file_bytes("b") == expected
  })
}

test "pack refuses bad input, and writes nothing" with scenarios {
  with_tool(() => {
    expect run_command("pack - --out a", input: "01\n0\n")
      == refused("line 2: this shot doesn't have as many qubits as the first")
    expect run_command("pack - --out a") == refused("there are no shots to pack")
    expect run_command("pack gone --out a") == refused("gone: no such file or folder")
    expect run_command("pack shots.txt --out shots.txt") == refused("--out is the input")
    expect read_file_bytes("a") is none
  })
}

test "whatever fails, a packed file is whole or absent" with scenarios {
  with_tool(() => check_all_or_nothing("pack shots.txt --out a"))
}

test "count prints each set's parities" with scenarios {
  with_tool(() => {
    _ = run_command("pack shots.txt --out a")
    expected = """
      qubits  shots  even  odd  correlation
      0,1         3     2    1     0.333333
      2           3     1    2    -0.333333
      2,0         3     0    3    -1.000000

      """
    expect run_command("count a 0,1 2 2,0") == CommandResult { stdout: expected }
  })
}

test "count refuses a bad set of qubits" with scenarios {
  with_tool(() => {
    _ = run_command("pack shots.txt --out a")
    expect run_command("count a 0,3") == refused("0,3: the file has only qubits 0 to 2")
    expect run_command("count a 1,1") == refused("1,1: qubit 1 is named twice")
    expect run_command("count a 1,") == refused("1,: write a set of qubits like 0,2")
  })
}

test "count refuses a damaged file" with scenarios {
  with_tool(() => {
    whole = helpers.packed(helpers.shots_of("01 11 10"))
    write_file("short", whole[..25])
    write_file("stray", whole[..25] + [0b1000])
    expect run_command("count short 0") == refused("short: its size doesn't match its header")
    expect run_command("count stray 1") == refused("stray: it has bits set after its last shot")
    expect run_command("count shots.txt 0") == refused("shots.txt: this isn't a packed shot file")
  })
}

test "counts of a packed file equal shot-by-shot counts" (seed: u32, size: u8) with scenarios {
  shots = helpers.random_shots(seed, 1 + Int(size), 6)
  with_tool(() => {
    _ = run_command("pack - --out a", input: shots.map(shot => helpers.line_of(shot)).join("\n"))
    rows = run_command("count a 5,1 3 4,1,2").stdout
    odd = rows.lines()[1..].map(row => row.words().get(3)?.to_int())
    expect odd[0] == helpers.plain_odd(shots, [5, 1])
    expect odd[1] == helpers.plain_odd(shots, [3])
    expect odd[2] == helpers.plain_odd(shots, [4, 1, 2])
  })
}
