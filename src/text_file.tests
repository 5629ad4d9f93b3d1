import sim
import system { FakeDisk }
import ./helpers

with Fs, Disk, FileInfo, FileControl = FakeDisk.new()

fn pack_in_parts(parts: Positive) -> Bool {
  file = io.open("text")
  pack_grid(file, grid_of(file) else panic("the text looks like a grid"), "packed", parts)
}

test "parts that are packed side by side make the plain file" {
  (count, qubits) = each((2048, 1), (1025, 4), (1543, 7), (4001, 70))
  shots = helpers.random_shots(1, count, qubits)
  expected = helpers.packed(shots)
  text = helpers.text_of(shots, each("\n", "\r\n"))
  for parts, variant in [copy text, copy text.trim_end(), concat([byte_order_mark, text])] {
    io.save("text", variant)
    expect pack_in_parts(1 + parts)
    expect io.read("packed") == expected
  }
}

test "a part that isn't as expected leaves nothing behind" {
  var text = "01\n".repeat(1500).into_bytes()
  text[each(3, 2000, 4499)] = '2'
  io.save("text", text)
  expect not pack_in_parts(3)
  expect io.list_names(".") == ["text"]
}

test "in any order, and whatever fails, the parts make a whole file or none" {
  shots = helpers.random_shots(1, 1500, 2)
  io.save("text", helpers.text_of(shots))
  var is_saved = false
  simulate(() => {
    is_saved = pack_in_parts(3) catch _ { false }
  })

  Disk.restart(Sim.below(9))
  if is_saved or io.exists("packed") { expect io.read("packed") == helpers.packed(shots) }
}
