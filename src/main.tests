// These tests run the real main on a simulated machine.
import server/scenarios { CommandResult, check_all_or_nothing, read_file_bytes, run_command }

fn with_tool(scene: fn()) {
  scenarios.run(main, autostart: false, files: [("shots.txt", "001\n011\n110\n")], scene)
}

fn refused(message: Str) -> CommandResult {
  CommandResult { exit_code: 2, stderr: "qshot: {message}\n" }
}

test "pack writes the header and a plane for each qubit" with scenarios {
  with_tool(() => {
    expected = concat(["QSHOTS01", u64(3).le_bytes(), u64(3).le_bytes(), [0b100, 0b110, 0b011]])
    expect run_command("pack shots.txt --out a") == CommandResult {}
    expect read_file_bytes("a") == expected
    expect run_command("pack - --out b", input: "001\r\n011\r\n110") == CommandResult {}
    expect read_file_bytes("b") == expected
  })
}

test "pack refuses bad input, and writes nothing" with scenarios {
  with_tool(() => {
    expect run_command("pack - --out a", input: "01\n0\n")
      == refused("line 2: this shot doesn't have as many qubits as the first")
    expect run_command("pack - --out a") == refused("there are no shots to pack")
    expect run_command("pack gone --out a") == refused("gone: no such file or folder")
    expect run_command("pack shots.txt --out shots.txt") == refused("--out is the input")
    expect read_file_bytes("a") is none
  })
}

test "whatever fails, a packed file is whole or absent" with scenarios {
  with_tool(() => check_all_or_nothing("pack shots.txt --out a"))
}
