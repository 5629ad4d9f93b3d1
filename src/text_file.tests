import random
import sim
import system { FakeDisk }
import ./helpers
import ./refusal { Refusal }

with Fs, Disk, FileInfo, FileControl = FakeDisk.new()

fn pack_in_parts(parts: Positive) -> Bool {
  file = io.open("text")
  pack_grid(file, grid_of(file) else panic("the text looks like a grid"), "packed", parts)
}

test "parts that are packed side by side make the plain file" {
  (count, qubits) = each((2048, 1), (1025, 4), (1543, 7), (4001, 70))
  shots = helpers.random_shots(1, count, qubits)
  expected = helpers.packed(shots)
  text = helpers.text_of(shots, each("\n", "\r\n"))
  for parts, variant in [copy text, copy text.trim_end(), concat([byte_order_mark, text])] {
    io.save("text", variant)
    expect pack_in_parts(1 + parts)
    expect io.read("packed") == expected
  }
}

test "a part that isn't as expected leaves nothing behind" {
  var text = "01\n".repeat(1500).into_bytes()
  text[each(3, 2000, 4499)] = '2'
  io.save("text", text)
  expect not pack_in_parts(3)
  expect io.list_names(".") == ["text"]
}

test "a text that's cut short while it's packed leaves nothing behind" {
  io.save("text", "01\n".repeat(1500))
  file = io.open("text")
  grid = grid_of(file) else panic("the text looks like a grid")
  io.open_to_write("text").resize(3000)
  expect pack_grid(file, grid, "packed", 1) fails io.Error { reason: :busy, .. }
  expect io.list_names(".") == ["text"]
}

test "in any order, and whatever fails, the parts make a whole file or none" {
  shots = helpers.random_shots(1, 1500, 2)
  io.save("text", helpers.text_of(shots))
  var is_saved = false
  simulate(() => {
    is_saved = pack_in_parts(3) catch _ { false }
  })

  Disk.restart(Sim.below(9))
  if is_saved or io.exists("packed") { expect io.read("packed") == helpers.packed(shots) }
}

// What README.md says a text packs to, or none if it has to be refused.
fn plainly_packed(text: [u8]) -> List<u8>? {
  var lines = text.replace("\r\n", "\n").split_where(byte => byte == '\n').map(line => copy line)
  if lines[lines.size - 1].is_empty() { _ = lines.pop() }
  width = (try lines.first()).size
  if width == 0
      or lines.any(line => line.size != width or line.any(byte => byte is not '0' | '1')) {
    return none
  }

  shots = lines.map(line => line.map(digit => digit == '1'))
  concat([
    "QSHOTS01",
    u64(width).le_bytes(),
    u64(shots.size).le_bytes(),
    helpers.block_of(shots).planes.flatten(),
  ])
}

type Slip = cut_off | dropped | inserted | overwritten

test "a text with a slip in it is packed as it stands, or refused" (
  seed: u32,
  slip: Slip,
  from_end: u16,
) {
  var rng = random.new(seed)
  shots = helpers.random_shots(seed, 1020 + rng.below(10), 1 + rng.below(3))
  var text = helpers.text_of(shots, ["\n", "\r\n"][rng.below(2)])
  at = text.size - 1 - Int(from_end) % text.size
  byte = "01\r\n2"[rng.below(5)]
  match slip {
    :cut_off => text.truncate(at)
    :dropped => _ = text.remove(at)
    :inserted => text.insert(at, byte)
    :overwritten => text[at] = byte
  }

  io.save("text", text)
  if plainly_packed(text) is some(expected) {
    pack("text", "packed")
    expect io.read("packed") == expected
  } else {
    expect pack("text", "packed") fails Refusal { .. }
    expect io.list_names(".") == ["text"]
  }
}
