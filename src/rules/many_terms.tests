// A formula with enough terms for them all to be multiplied out at once.
import server/scenarios
import ./lab { Calibration, Lab, Run, Shots }

with scenarios

// Reads shots of eight qubits such as "00:7 ff:5", with each outcome in hexadecimal.
fn shots_from(text: Str) -> Shots {
  var shots = List.filled(256, 0)
  for word in text.words() {
    (some(outcome), some(count)) =
      (word[..2].parse_digits(16), word[3..].to_int()) else panic("it's a pair")
    shots[Size(outcome)] = count
  }

  shots
}

// Preparation i has only qubit i in 1.
fn one_at_a_time(name: Str, taken: Str, shots: [Str]) -> Calibration {
  preparations =
    List.filled_by(8, qubit => ((128 >> qubit).to_radix(2, 8), shots_from(shots[qubit])))
  Calibration { name, taken, preparations }.valid("09:00", "19:00")
}

const ghz_shots = """
  00:2057 01:6 02:5 04:4 08:10 0e:1 0f:1 10:12 17:1 19:1 1b:2 1d:1 1f:3 20:4 27:2 2d:1 2f:5 33:1
  37:5 38:1 3b:3 3d:5 3e:6 3f:18 40:13 44:1 4a:1 4c:1 4e:1 4f:2 53:1 55:1 57:3 5a:1 5b:2 5d:3 5e:3
  5f:15 63:1 64:1 66:2 67:3 69:1 6a:1 6b:2 6d:9 6e:4 6f:16 72:1 73:5 74:1 75:3 76:4 77:20 79:5
  7a:5 7b:19 7c:1 7d:18 7e:25 7f:81 80:9 83:1 86:1 87:2 8a:1 8b:1 8f:4 95:1 96:1 97:3 99:1 9b:4
  9c:2 9d:2 9e:3 9f:11 a7:5 ab:6 ac:2 ad:5 ae:4 af:23 b3:3 b5:3 b6:2 b7:25 b9:4 ba:5 bb:19 bc:4
  bd:18 be:20 bf:113 c0:1 c1:2 c7:4 ca:1 cb:4 cc:1 cd:4 ce:2 cf:16 d1:3 d3:6 d5:6 d6:4 d7:24 d9:5
  da:1 db:19 dc:4 dd:16 de:20 df:89 e1:2 e3:3 e4:1 e5:4 e6:2 e7:24 e8:1 e9:4 ea:5 eb:24 ec:5 ed:11
  ee:22 ef:89 f1:3 f2:9 f3:16 f4:5 f5:18 f6:20 f7:80 f8:5 f9:12 fa:25 fb:98 fc:16 fd:100 fe:97
  ff:431
  """

// Its score is the share of shots that are all 0 or all 1.
fn ghz_population() -> Lab {
  qubits: List<Int> = [0, 1, 2, 3, 4, 5, 6, 7]
  even_sets = List
    .filled_by(256, mask => qubits.filter(qubit => (mask >> qubit) & 1 == 1))
    .filter(set => set.size > 0 and set.size % 2 == 0)
    .sorted_by(set => (set.size, set[..]))
  morning = one_at_a_time("morning", "09:00", [
    "00:173 04:2 08:1 80:832 81:5 82:3 84:3 88:3 90:5 a0:2 c0:1 e0:1",
    "00:180 01:1 02:1 20:3 30:1 40:817 41:5 42:4 44:2 48:2 50:6 60:6 80:2 c0:1",
    "00:179 01:1 04:2 10:2 20:820 21:3 22:1 28:3 30:7 40:2 60:9 80:1 a0:1",
    "00:186 02:3 10:810 11:3 14:6 18:7 20:1 30:2 40:3 50:1 80:2 90:7",
    "00:178 02:1 08:833 09:5 0a:3 0c:3 10:2 18:1 20:1 48:1 88:3",
    "00:150 01:2 02:2 04:853 05:1 06:2 08:1 14:5 20:2 24:2 40:1 44:6 80:3 84:1",
    "00:185 02:826 03:2 06:1 0a:2 12:4 22:3 40:1 42:6 82:1",
    "00:172 01:836 03:1 05:6 08:1 09:1 10:2 11:2 20:2 21:1 40:1 41:2 80:1 81:3",
  ])
  noon = one_at_a_time("noon", "12:00", [
    "00:162 02:2 04:2 08:1 10:3 20:1 40:2 80:836 81:3 82:2 84:2 88:5 90:6 a0:1 c0:3",
    "00:145 02:1 04:2 40:861 41:1 42:3 44:4 48:5 50:1 60:2 80:1 c0:5",
    "00:160 01:1 02:1 08:1 10:1 20:845 21:4 22:3 24:2 28:1 30:4 40:1 60:4 a0:3",
    "00:199 08:1 10:806 11:6 12:1 14:3 18:5 30:4 40:1 80:1 90:4",
    "00:171 01:1 04:1 08:835 09:3 0a:2 0c:1 10:1 18:7 28:3 40:1 48:2 88:3",
    "00:162 02:1 04:843 05:3 06:4 0c:1 10:1 14:7 24:3 44:2 84:4",
    "00:158 01:2 02:834 04:1 06:6 08:2 0a:4 12:7 20:2 22:8 40:1 42:3 82:3",
    "00:154 01:853 02:1 03:4 04:1 05:1 08:1 09:3 10:2 20:1 21:5 31:1 41:3 81:1",
  ])
  Lab {
    calibrations: [morning, noon],
    runs: [Run { name: "z", shots: shots_from(ghz_shots) }],
    constant: 1.0 / 128.0,
    terms: even_sets.map(set => (1.0 / 128.0, "z", set)),
    bound: 0.5,
    absolute: 0.05,
  }
}

test "the 127 terms of a GHZ population of eight qubits are scored" {
  ghz_population().expect_lines(0, [
    "z    0,1                0.0078125   4103   584  0.715330   1.011197",
    "z    6,7                0.0078125   4103   583  0.715818   1.009124",
    "z    0,1,2,3            0.0078125   4103   868  0.576895   1.015674",
    "z    1,3,4,6            0.0078125   4103   850  0.585669   1.043334",
    "z    0,2,3,4,5,7        0.0078125   4103   909  0.556910   1.151586",
  ])

  ending = """
    z    0,1,2,3,4,5,6,7    0.0078125   4103  1044  0.491104   0.931841

    run  calibration  readout
    z    morning      steady: the largest shift is 2.3 sigma, against noon

    calibration  qubit  0 read as 1        1 read as 0
    morning      0      0.00360 ± 0.00086  0.171 ± 0.012
    morning      1      0.00485 ± 0.00095  0.182 ± 0.012
    morning      2      0.00374 ± 0.00087  0.181 ± 0.012
    morning      3      0.00513 ± 0.00097  0.189 ± 0.012
    morning      4      0.00291 ± 0.00080  0.177 ± 0.012
    morning      5      0.00346 ± 0.00085  0.156 ± 0.012
    morning      6      0.00291 ± 0.00080  0.180 ± 0.012
    morning      7      0.00388 ± 0.00088  0.174 ± 0.012

    raw score        0.6064 ± 0.0077
    corrected score  1.013 ± 0.030 (shots 0.022, calibration 0.021)
    drift allowance  0.058
    to pass          above 0.5 by 5 sigma + 0.05

    PASSED: the corrected score clears the bound by 0.513, and needs 0.260

    """
  expect ghz_population().score().stdout.ends_with(ending)
}
