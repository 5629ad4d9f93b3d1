# qshot

Counts parities across millions of packed qubit measurements, corrects them for readout errors, and
decides whether an entanglement test has been passed. NOTES.md has the open questions and the finer
rules.

    stet build -o tmp/qshot
    python3 examples/simulate.py tmp/lab    # a made-up CHSH experiment of 20 million shots
    tmp/qshot score tmp/lab examples/chsh.json

The report has each term's counts, each run's calibration and drift, and the error rates. It ends:

    raw score        1.93540 ± 0.00078
    corrected score  2.6372 ± 0.0019 (shots 0.0011, calibration 0.0016)
    to pass          above 2 by 5 sigma

    PASSED: the corrected score clears the bound by 0.6372, and needs 0.0096

Add `--json` for unrounded numbers. The exit code is 0 for a pass, 1 if the test isn't passed, 2 for
input that can't be used, and 3 if it's inconclusive, because a run has no valid and usable
calibration or its readout drifted.

To pack shots from text, and count the parities of any sets of qubits:

    printf '001\n011\n110\n' | tmp/qshot pack - --out tmp/few.shots
    tmp/qshot count tmp/few.shots 0,1 2

## The files
**Shots as text** have a line for each shot, and a 0 or a 1 for each qubit, with qubit 0 first.

**A packed file** has the 8 bytes `QSHOTS01`, and then the numbers of qubits and of shots as
little-endian 64-bit integers. Each qubit's bits follow in turn, padded with zeros to a whole byte.
Shot n is bit n % 8 of byte n / 8, where bit 0 is the lowest.

**An experiment** is a folder with its packed files and an `experiment.json`. A run is the shots of
one measurement setting. A calibration has to prepare each tested qubit in both 0 and 1.

```json
{
  "qubits": 2,
  "runs": [
    {"name": "a0b0", "file": "a0b0.shots",
     "started": "2027-01-08T10:00:00+11:00", "ended": "2027-01-08T10:00:50+11:00"}
  ],
  "calibrations": [
    {"name": "morning", "taken": "2027-01-08T09:00:00+11:00",
     "valid_from": "2027-01-08T09:00:00+11:00", "valid_until": "2027-01-08T12:00:00+11:00",
     "preparations": [{"prepared": "00", "file": "morning-0.shots"},
                      {"prepared": "11", "file": "morning-1.shots"}]}
  ]
}
```

**A test** is a JSON file such as examples/chsh.json. Its score is `constant` plus each term's
coefficient times its correlation, which is (even shots - odd shots) / shots.

| Field | Meaning |
|-|-|
| `name` | The report's heading |
| `terms` | Each has a `coefficient`, a `run` and its `qubits` |
| `constant` | 0 if it's left out |
| `passes`, `bound` | `"above"` or `"below"`, and the number to clear |
| `margin` | The corrected score has to clear the bound by `sigmas` times its uncertainty, plus `absolute`, which is 0 if it's left out |
| `drift_sigmas` | An error rate has drifted if it shifts by more than this. 5 if it's left out |

## The method
- **Correction** inverts each qubit's own two error rates. It takes qubits to be misread
  independently, and calibration states to be prepared perfectly.
- **The shots' uncertainty** comes from the spread of the shots' own scores, so it includes the
  covariance of terms in one run. Shots are taken to be independent.
- **The calibration's uncertainty** is each rate's binomial error, carried to the score to first
  order. Runs that share a calibration share its error.
- **Every spread** is estimated as if 25 more shots had been split between its two extremes, so a
  few lucky shots can't pass. Every ± is one standard uncertainty.
- **Drift** is a shift between a run's calibration and the last one before the run, the first one
  after it, or any during it.

## Speed
bench/day.py packs, counts and scores a lab's day: 4.6 GB of text, from five experiments of 2 to 50
qubits. On four shared cores with AVX-512, and with the text in the system's cache, that takes 1.0 s
to pack, 0.14 s to count and 0.4 s to score, and about 11 MB of memory at most. Without AVX-512 it
takes 2 s in all.

`pack` is quickest on a file whose lines all end alike, which it packs on all cores. It uses one
core, and keeps the packed bits in memory, for a pipe, mixed line endings, more than 2,048 qubits or
an `--out` that's a link. The other commands read a block at a time.

## What's proved, and what's tested
Proved:
- A run is only corrected with a calibration whose validity period covers all of it, and is only
  said to have no valid calibration if none does.
- A test passes only if every run that was measured was corrected, no shift that was found is over
  the drift limit, and the corrected score clears the bound by the margin, with the shots' and the
  calibration's variances added. `score` returns 0 for a report only if its verdict is a pass.
- A packed file's header is only accepted if it matches the file's size.
- The step that gives a file its name, after it's packed on all cores, syncs it first.

Only tested:
- Packing, against shot-by-shot packing, and that a failure leaves a packed file whole or absent.
- Parity counts, against shot-by-shot counts, on generated shots and on files of 50 million.
- The scores and the two variances themselves, against a separate plain calculation, and against
  the scatter of 800 simulated experiments.
- Choosing the nearest calibration, judging it usable, and finding the shifts and their sigmas.
- Reading the files, refusing bad ones, and printing the reports.
