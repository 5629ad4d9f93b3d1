// What `count` prints and refuses.
import server/scenarios { CommandResult, run_command, write_file }
import ../helpers
import ../main { refused, with_tool }

with scenarios

test "count prints each set's parities" {
  with_tool(() => {
    _ = run_command("pack shots.txt --out a")
    expected = """
      qubits  shots  even  odd  correlation
      0,1         3     2    1     0.333333
      2           3     1    2    -0.333333
      2,0         3     0    3    -1.000000

      """
    expect run_command("count a 0,1 2 2,0") == CommandResult { stdout: expected }
  })
}

test "count refuses a bad set of qubits" {
  with_tool(() => {
    _ = run_command("pack shots.txt --out a")
    expect run_command("count a 0,3") == refused("0,3: the file has only qubits 0 to 2")
    expect run_command("count a 1,1") == refused("1,1: qubit 1 is named twice")
    expect run_command("count a 1,") == refused("1,: write a set of qubits like 0,2")
  })
}

test "count refuses a damaged file" {
  with_tool(() => {
    whole = helpers.packed(helpers.shots_of("01 11 10"))
    write_file("short", whole[..25])
    write_file("stray", whole[..25] + [0b1000])
    expect run_command("count short 0") == refused("short: its size doesn't match its header")
    expect run_command("count stray 1") == refused("stray: it has bits set after its last shot")
    expect run_command("count shots.txt 0") == refused("shots.txt: this isn't a packed shot file")
  })
}

test "counts of a packed file equal shot-by-shot counts" (seed: u32, size: u8) {
  shots = helpers.random_shots(seed, 1 + Int(size), 6)
  with_tool(() => {
    _ = run_command("pack - --out a", input: shots.map(shot => helpers.line_of(shot)).join("\n"))
    rows = run_command("count a 5,1 3 4,1,2").stdout
    odd = rows.lines()[1..].map(row => row.words().get(3)?.to_int())
    expect odd[0] == helpers.plain_odd(shots, [5, 1])
    expect odd[1] == helpers.plain_odd(shots, [3])
    expect odd[2] == helpers.plain_odd(shots, [4, 1, 2])
  })
}

test "count reads what pack wrote from lines with mixed endings" {
  with_tool(() => {
    write_file(
      "mixed.txt",
      "0110\r\n1111\r\n0000\r\n1001\r\n0111\n1100\n0001\n1011\n0110\n1110\n0100",
    )
    expect run_command("pack mixed.txt --out a") == CommandResult {}
    expected = """
      qubits   shots  even  odd  correlation
      0,1         11     5    6    -0.090909
      3           11     6    5     0.090909
      2,0,1       11     7    4     0.272727
      0,1,2,3     11     6    5     0.090909

      """
    expect run_command("count a 0,1 3 2,0,1 0,1,2,3") == CommandResult { stdout: expected }
  })
}
