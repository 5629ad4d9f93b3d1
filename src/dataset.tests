import system { FakeDisk }
import ./helpers
import ./refusal { Refusal }

fn lab_disk() -> FakeDisk {
  var disk = FakeDisk.new()
  disk.files["lab/00"] = helpers.packed(helpers.shots_of("00 00 01 10"))
  disk
}

with Fs, Disk, FileInfo, FileControl = lab_disk()

test "the same shots can't be used twice" {
  var dataset = Dataset.new("lab", 2)
  _ = dataset.open("00")
  expect dataset.open("./00") fails Refusal {
    message: "./00: these shots were already used, as 00",
  }
}

test "a file has to belong to the experiment" {
  var dataset = Dataset.new("lab", 3)
  expect dataset.open("00") fails Refusal { message: "00 has 2 qubits, but the experiment has 3" }
  expect dataset.open("../00") fails Refusal {
    message: "../00 isn't inside the experiment's folder: it has .. as one of its parts",
  }
}
