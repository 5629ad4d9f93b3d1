# qshot

Counts parities across millions of packed qubit measurements, corrects them for readout errors, and
decides whether an entanglement test has been passed. NOTES.md has the open questions and the finer
rules.

    stet build -o tmp/qshot
    python3 examples/simulate.py tmp/lab    # a made-up CHSH experiment of 20 million shots
    tmp/qshot score tmp/lab examples/chsh.json

The report has each term's counts, each run's calibration and drift, and the error rates. It ends:

    raw score        1.93540 ± 0.00078
    corrected score  2.6372 ± 0.0019 (shots 0.0011, calibration 0.0016)
    to pass          above 2 by 5 sigma

    PASSED: the corrected score clears the bound by 0.6372, and needs 0.0096

Add `--json` for unrounded numbers. The exit code is 0 for a pass, 1 if the test isn't passed, 2 for
input that can't be used, and 3 if it's inconclusive, because a run has no valid and usable
calibration, its readout drifted or has crosstalk, or its result is impossible.

To pack shots from text, and count the parities of any sets of qubits:

    printf '001\n011\n110\n' | tmp/qshot pack - --out tmp/few.shots
    tmp/qshot count tmp/few.shots 0,1 2

## The files
**Shots as text** have a line for each shot, and a 0 or a 1 for each qubit, with qubit 0 first.

**A packed file** has the 8 bytes `QSHOTS01`, and then the numbers of qubits and of shots as
little-endian 64-bit integers. Each qubit's bits follow in turn, padded with zeros to a whole byte.
Shot n is bit n % 8 of byte n / 8, where bit 0 is the lowest.

**An experiment** is a folder with its packed files and an `experiment.json`. A run is the shots of
one measurement setting. A calibration has to prepare each tested qubit in both 0 and 1. Copied or
corrupted shot files aren't looked for: a copy counts as new shots, and a file has no checksum.

```json
{
  "qubits": 2,
  "runs": [
    {"name": "a0b0", "file": "a0b0.shots",
     "started": "2027-01-08T10:00:00+11:00", "ended": "2027-01-08T10:00:50+11:00"}
  ],
  "calibrations": [
    {"name": "morning", "taken": "2027-01-08T09:00:00+11:00",
     "valid_from": "2027-01-08T09:00:00+11:00", "valid_until": "2027-01-08T12:00:00+11:00",
     "preparations": [{"prepared": "00", "file": "morning-0.shots"},
                      {"prepared": "11", "file": "morning-1.shots"}]}
  ]
}
```

A run's **own calibration** is the nearest that's valid for all of it, unless the run names one with
a field such as `"calibration": "morning"`. That has to be exactly a calibration's name, even in a run
that the test doesn't use. If the named one is unusable, or isn't valid for the whole run, the verdict
is inconclusive and no other is tried.

Qubits that share a sensor can be corrected as a **group**, by adding a field such as
`"read_together": [[0, 1], [4, 2, 3]]`. A group has 2 to 6 qubits, and no qubit is named twice. A run
uses a group if a term names any of its qubits. Every calibration then has to prepare each of them in
both 0 and 1, and the run's own has to prepare all of the group's states. One preparation serves
every group, so four are enough for any number of pairs. Reports give a group's qubits, and its
states' digits, in ascending qubit order. The text has a table of how often each state is misread,
and in the JSON a run that uses groups has `read_together`.

**A test** is a JSON file such as examples/chsh.json. Its score is `constant` plus each term's
coefficient times its correlation, which is (even shots - odd shots) / shots.

| Field | Meaning |
|-|-|
| `name` | The report's heading |
| `terms` | Each has a `coefficient`, a `run` and its `qubits` |
| `constant` | 0 if it's left out |
| `passes`, `bound` | `"above"` or `"below"`, and the number to clear |
| `margin` | The corrected score has to clear the bound by `sigmas` times its uncertainty, plus `absolute`, which is 0 if it's left out, plus the drift allowance |
| `drift_sigmas` | An error rate has drifted if it shifts by more than this. 5 if it's left out |
| `crosstalk_sigmas` | The readout has crosstalk if a gap is more than this. It has to be more than 0, and is 5 if it's left out |
| `excess_sigmas` | A run is impossible if its excess is more than this. It has to be more than 0, and is 5 if it's left out |

## The method
- **Correction** inverts each ungrouped qubit's own two error rates. It takes those qubits and the
  groups to be misread independently, and calibration states to be prepared perfectly.
- **The shots' uncertainty** comes from the spread of the shots' own scores, so it includes the
  covariance of terms in one run. Shots are taken to be independent.
- **The calibration's uncertainty** is each rate's binomial error, carried to the score to first
  order. Runs that share a calibration share its error. A short calibration of very many qubits also
  biases the score: by about 1 sigma for a chain of 1,000 qubits with 300 shots of each state.
- **Every spread** is estimated as if 25 more shots had been split between its two extremes, so a
  few lucky shots can't pass. Every ± is one standard uncertainty.
- **Drift** is a shift between a run's calibration and those next to the run: any during it, and on
  each side those up to and including the first that isn't thin, which may be the run's own.
- **A calibration is thin** for a run if, for either state of any qubit that the run tests, it has
  under a tenth as many shots as the run's own. It can show drift, but a run that hasn't drifted and
  was compared only with thin ones is unchecked.
- **The drift allowance** is added to what the score has to clear, and isn't multiplied by `sigmas`.
  For each run, it's the largest change toward failing in its part of the corrected score, to first
  order, at the rates of a calibration next to it that isn't thin, or 0 if there's none. The test's
  is the sum over its runs. The text has a row for it if it's above 0, and in the JSON `required`
  includes `drift_allowance`.
- **Crosstalk** is looked for in each of a corrected run's terms, and in every calibration that's
  valid for the whole run, usable or not, even if the run names one. A calibration's preparations
  with exactly the same `prepared` are pooled. In each pool, the share of shots whose parity isn't
  the prepared one is compared with the share that independent misreadings at that calibration's own
  rates predict. The gap, either way, is in sigmas of the observed share. A run's crosstalk is the
  largest gap of all, which is its `crosstalk_sigmas` in the JSON. The text names the calibration if
  it isn't the run's own. Weak crosstalk, or crosstalk in states that weren't prepared, can still
  pass.
- **A run's excess** is how far its part of the corrected score is beyond what its terms can reach,
  toward passing, less its drift allowance. They can reach the sum of their coefficients' sizes, or
  minus that if the test passes below. It's in sigmas of that part alone, counting the shots and the
  calibration, and a run whose excess is over the limit is impossible. Scores aren't clipped. A wrong
  calibration can still pass if no run is impossible.

A group goes by its **shares** in place of its qubits' rates: for each state, the share of its pooled
shots that's read as each outcome.
- A calibration is usable if it reads every state rightly at a share over 5 sigma above one half.
- Correction inverts the whole matrix of shares, even for a term with just one of the qubits. For the
  shots' extremes, the group counts at the largest size that its corrected parity has.
- For the calibration's uncertainty, each shot of a state counts as the score's slope for its
  outcome's share, summed over the runs that the calibration corrects. The state adds the variance of
  their mean, whose extremes are the highest and lowest slopes of all outcomes.
- Drift compares every share of each state that both calibrations prepared, and the allowance goes by
  the shares. Thinness goes by each state, so a calibration that lacks one is thin.
- In the prediction for crosstalk, the group's part of a term has the wrong parity as often as its
  shares for that state say. Crosstalk with qubits outside the group still counts.

## Speed
bench/day.py packs, counts and scores a lab's day: 4.6 GB of text, from five experiments of 2 to 50
qubits. On four shared cores with AVX-512, and with the text in the system's cache, that takes 1.0 s
to pack, 0.14 s to count and 0.4 s to score, and about 11 MB of memory at most. Without AVX-512 it
takes 2 s in all.

A run that uses groups is read twice. Scoring a GHZ witness on two runs of 50 qubits in pairs, with
20 million shots each, takes 0.2 s with a term for each two neighbors and 0.5 s with all 1,225 pairs.
Without groups both take 0.1 s, and in groups of six they take 0.3 s and 0.7 s.

A GHZ fidelity on 20 million shots of 16 qubits, which has 32,767 terms, takes 1.3 s in pairs or not.
With 18 qubits it takes 5 s, or 8 s in pairs. Past 16 qubits, a run that has terms for less than a
64th of its qubits' sets is scored shot by shot, which takes about a second for every 40 to 80 wide
terms.

A day of 4,096 short runs of 50 qubits in pairs, with a check before each, takes 6 s, or 8 s if they
all name the morning's calibration. **Tens of thousands of runs can take minutes.** So can thousands
of different terms if thousands of calibrations are valid for each, since every one is searched for
each term's crosstalk: 512 terms of 24 qubits in 4,098 calibrations take 8 s, or 21 s in pairs.

`pack` is quickest on a file whose lines all end alike, which it packs on all cores. It uses one
core, and keeps the packed bits in memory, for a pipe, mixed line endings, more than 2,048 qubits or
an `--out` that's a link. The other commands read a block at a time.

## What's proved, and what's tested
The proofs judge the code by plain definitions, mostly in src/shot_by_shot.stet and src/method.stet.
They show that it follows "The method", and not that the method's assumptions hold in your lab. They
don't rule out a crash, or good input being refused, and they suppose that a file doesn't change
while it's read.

Three jobs are **only tested**, and the rules below rely on them:
- **Reading what you wrote:** the command line, the JSON files and their times, and finding a shot
  file by its name. The proofs start from what was read.
- **Each run's own arithmetic:** its corrected correlations, its part of the raw and corrected scores,
  its shots' uncertainty, and its slopes, which say how far its score moves with each error rate or
  share. These are compared with plain calculations on generated formulas, and with the scatter of
  800 simulated experiments, and 800 more with a group.
- **Reporting:** printing the counts and reports, a run's status, and exit codes 1 to 3.

**Counts**
- Proved: every parity count that `count` or `score` finds is what going through the file's shots
  one at a time gives.
- Proved: a packed file's header is accepted if, and only if, it's well formed and matches the file's
  size. Its numbers are read as they're written.
- Partly proved: counting how many shots had each combination of readings. Adding up those counts
  over a run's file is only tested.

**Which calibration a run gets**
- Proved: no run is corrected with a calibration that isn't valid for all of it.
- Proved: a run that names a calibration is never corrected with another.
- Proved: a run that names none gets the nearest valid one, or the earlier of two as near.
- Proved: naming the calibration that a run gets anyway chooses the same one. That both reports stay
  the same is only tested.
- Proved: a run uses just the groups that its terms name a qubit of.
- Proved: a run is corrected if, and only if, its own calibration is usable for each of those groups
  and for its other tested qubits. For an unusable group, the lowest unclear state is named. Which of
  several unusable qubits or groups is named is only tested.

**Error rates, drift and crosstalk**
- Proved: each error rate, and each of a group's shares, comes from the exact counts of all of its
  calibration's preparations of that state. Its uncertainty is as under "The method", and is never 0.
- Only tested: a group that reads as it did in its calibration's shots of one state is corrected to
  that state. That's tried for every term of generated groups of 2 to 6 qubits, and for a pair that's
  barely usable.
- Proved: a run's drift is the largest shift between its own calibration and those next to the run.
  That holds too where runs share the work of finding it. Which qubit and calibration the report
  names for it is only tested.
- Proved: a thin calibration never hides one that's further out, or changes which ones the allowance
  comes from. But a short check that becomes a run's own isn't thin for it, and can do both.
- Proved: a run with its own calibration on one side, and another beyond its other side, is always
  compared with something. That may be only a thin one, and then the run is unchecked and can pass.
- Proved: a corrected run's crosstalk is the largest gap over all of its terms and all the pooled
  preparations of every calibration that's valid for it, from exact counts. Only tested: that the
  predicted share is what independent misreadings give, which gap is named on a tie, and that adding
  or naming a calibration leaves the others' gaps as they were.
- Only tested: dividing a preparation's shots among files changes neither report.

**The verdict**
- Proved: every run that the test names is measured once, for all of its terms.
- Proved: the verdict is inconclusive if, and only if, some run has no valid and usable calibration,
  has drifted, or has crosstalk or an excess over the limit. The excess is as under "The method",
  given the run's own arithmetic.
- Proved: otherwise the test passes if, and only if, the corrected score clears the bound by the margin
  plus the drift allowance. The margin counts both the shots' and the calibration's uncertainty.
- Proved: the exit code that `score` chooses is 0 if, and only if, the test passes.
- Proved: the corrected score is the constant plus every run's part, and the shots' uncertainty
  includes every run's.
- Proved, given the runs' slopes: the calibration's uncertainty counts every error rate and every
  group that corrected a run, and runs that share a calibration share its error.
- Proved, given the runs' slopes: the drift allowance is as under "The method". It never makes a pass
  easier.

**Packing**
- Proved: each batch of 512 lines that's packed at once is accepted if, and only if, every line has
  the expected digits and ending. Each digit then goes to its own qubit and shot.
- Proved: when `pack` keeps the bits in memory, as for a pipe, they unpack to exactly the lines that
  it was given. An ordinary file of 512 lines or more is packed in parts instead, and putting those
  together is only tested.
- Proved: a file that's packed in parts is synced to disk before it gets its name.
- Only tested: reading the text, writing the packed file, and that a failure leaves that file whole or
  absent.

**Bad input**
- Proved: an experiment that's accepted repeats no run's name, and no calibration's name or `taken`
  time. Its preparations have a 0 or a 1 for each qubit. Its groups name only its own qubits, and
  none twice, and its runs name only its own calibrations.
- Proved: each term of a test that's accepted names one of the experiment's runs and some of its
  qubits, none twice.
- Checked as it runs: that a file of shots keeps its size and time while it's read, that a packed one
  isn't used twice, that no qubit that's read has bits after its last shot, that `--out` isn't the
  input, and that a score's uncertainty hasn't overflowed or been lost to rounding.
