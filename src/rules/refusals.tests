// Input that `score` refuses.
import server/scenarios { read_file_bytes, run_command, write_file }
import ../helpers
import ../main { refused }
import ./lab { Lab, score_command }
import ./samples { bell_pair }

with scenarios

test "score names the file that it can't use" {
  var lab = bell_pair()
  lab.terms[1].1 = "yy"
  expect lab.score() == refused("witness.json: terms[1]: there's no run named yy")

  bell_pair().with_files(() => {
    write_file("lab/xx", helpers.packed_counts([5, 5, 5, 5])[..28])
    expect run_command(score_command) == refused("lab/xx: its size doesn't match its header")
  })
}

test "two runs can't have one file, even under two names" {
  var lab = bell_pair()
  lab.runs[1].file = "./zz"
  expect lab.score() == refused("./zz: these shots were already used, as zz")
}

test "a crosstalk limit and an excess limit have to be more than 0" {
  limit = each(0.0, -1.0)
  (field, lab) = each(
    ("crosstalk_sigmas", Lab { ..bell_pair(), crosstalk_sigmas: limit }),
    ("excess_sigmas", Lab { ..bell_pair(), excess_sigmas: limit }),
  )
  outcome = lab.score()
  expect outcome.exit_code == 2 and outcome.stdout.is_empty()
  expect outcome.stderr.contains(field) and outcome.stderr.contains("more than 0")
}

test "damaged input never crashes score" (which: u8, position: u16, byte: u8?) {
  bell_pair().with_files(() => {
    path = ["lab/experiment.json", "witness.json", "lab/zz", "lab/early-0"][which % 4]
    var contents = read_file_bytes(path) else panic("the lab has this file")
    at = position % contents.size
    if byte is some(other) { contents[at] = other } else { contents.truncate(at) }
    write_file(path, contents)

    outcome = run_command(score_command)
    expect outcome.exit_code <= 3
    expect (outcome.exit_code == 2) == outcome.stdout.is_empty()
    if byte is none { expect outcome.exit_code == 2 }
  })
}
