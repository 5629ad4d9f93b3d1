// Opens the shot files that an experiment names.
import io
import ./refusal { refusal }
import ./shot_file { ShotFile }

// `opened` has each file's name, by its device and inode.
pub type Dataset { folder: Path, qubits: Size, opened: Map<(Int, Int), Text> }

pub fn Dataset.new(folder: Path, qubits: Size) -> Dataset {
  Dataset { folder, qubits, opened: Map() }
}

// A file can be opened only once, under any name. Uncertainties are added as if no two runs or
// preparations shared their shots, and would be too small if they did.
pub fn Dataset.open(edit self, name: Str) -> ShotFile {
  claim if succeeds {
    not (old @opened).has((result.stat.device, result.stat.inode))
      and @opened.has((result.stat.device, result.stat.inode))
  }

  claim every identity, _ in old @opened { @opened.has(identity) }
  claim if succeeds { result.header.qubits == @qubits }

  path = @folder.resolve_inside(name) catch e {
    fail refusal("{name} isn't inside the experiment's folder: {e}")
  }

  file = ShotFile.new(io.open(path))
  if file.header.qubits != @qubits {
    fail refusal("{name} has {file.header.qubits} qubits, but the experiment has {@qubits}")
  }

  identity = (file.stat.device, file.stat.inode)
  if @opened.get(identity) is some(earlier) {
    fail refusal("{name}: these shots were already used, as {earlier}")
  }

  @opened[identity] = name
  file
}
