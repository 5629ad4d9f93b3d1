# qshot

qshot tells a qubit lab whether its experiment has passed an entanglement test. The lab repeats each
measurement millions of times, and each repeat is a **shot** that records one bit for each qubit.
qshot counts how often chosen qubits agree, and corrects that for readout errors by using
**calibrations**, which are shots of known states. It then works out the lab's own test formula, and
says whether the score clears the lab's bound by enough, given its uncertainty.

## Scoring an experiment
You need Stet to build the program, and Python 3 for the example. From the project's top folder,
these commands build it, make up a CHSH experiment of 20 million shots, and score that:

    stet build -o tmp/qshot
    python3 examples/simulate.py tmp/lab
    tmp/qshot score tmp/lab examples/chsh.json

The last command prints this report:

    Test: CHSH

    run   qubits  coefficient    shots      odd        raw  corrected
    a0b0  0,1               1  5000000  1285099   0.485960   0.659370
    a0b1  0,1               1  5000000  1285511   0.485796   0.659022
    a1b0  0,1               1  5000000  1284436   0.486226   0.659685
    a1b1  0,1              -1  5000000  3693547  -0.477419  -0.659097

    run   calibration  readout
    a0b0  morning      steady: the largest shift is 0.6 sigma, against noon
    a0b1  morning      steady: the largest shift is 0.6 sigma, against noon
    a1b0  morning      steady: the largest shift is 0.6 sigma, against noon
    a1b1  morning      steady: the largest shift is 0.6 sigma, against noon

    calibration  qubit  0 read as 1        1 read as 0
    morning      0      0.02992 ± 0.00017  0.09004 ± 0.00029
    morning      1      0.04994 ± 0.00022  0.11973 ± 0.00032

    raw score        1.93540 ± 0.00078
    corrected score  2.6372 ± 0.0019 (shots 0.0011, calibration 0.0016)
    to pass          above 2 by 5 sigma

    PASSED: the corrected score clears the bound by 0.6372, and needs 0.0096

A **run** is the shots of one measurement setting. The first table gives each term of the formula,
with the number of shots in which an odd number of its qubits read 1, and its correlation before and
after correction. The second says which calibration corrected each run, and whether the readout can
be trusted. The third gives the error rates that were used. The verdict goes by the corrected score
alone. Add `--json` to get the report with unrounded numbers.

| Exit code | Meaning |
|-|-|
| 0 | The test is passed. Before you rely on that, read [How a pass can still be wrong](#how-a-pass-can-still-be-wrong). |
| 1 | The test isn't passed. |
| 2 | The input can't be used, and a message says why. |
| 3 | The test is inconclusive. Some run has no valid and usable calibration, its readout drifted or has crosstalk, or its result is impossible. |

To score your own experiment, pack each run's and each calibration's shots, list the packed files in
an `experiment.json` beside them, and write your test, as [The files](#the-files) describes. `pack`
takes a text file, or `-` for standard input. `count` shows the parities of any sets of qubits in a
packed file:

    printf '001\n011\n110\n' | tmp/qshot pack - --out tmp/few.shots
    tmp/qshot count tmp/few.shots 0,1 2

That prints this table:

    qubits  shots  even  odd  correlation
    0,1         3     2    1     0.333333
    2           3     1    2    -0.333333

## How a pass can still be wrong
A pass means that the score cleared its margin, and that none of the checks under
[The method](#the-method) found a fault. Those checks have limits. The figures below are for a
simulated pair that isn't entangled, whose true score is exactly the bound of 1.

**Crosstalk can go unseen.** Crosstalk is when one qubit's reading depends on another qubit.
- Crosstalk that's under its limit gets no allowance. When one qubit copied the other's reading on
  2% of shots, the pair passed at 1.027 ± 0.002.
- Crosstalk is seen only in the states that were prepared. A calibration of just 00 and 11, like the
  ones in this page's examples, can miss strong crosstalk. When one qubit read the other's true state
  on 5% of shots, the pair passed at 1.052 ± 0.002. So prepare mixed states too.

**Bad shots aren't looked for.**
- Calibration states are taken to be prepared perfectly. With 0.5% of a calibration's qubits in the
  wrong state, the pair passed at 1.019 ± 0.002. A wrong calibration can pass whenever it makes no
  run impossible.
- Shots are taken to be independent. Repeated shots, as from a stale buffer, and copies of a file all
  count as new shots, which makes the uncertainty too small.
- A packed file has no checksum, so corrupted shots are scored like any others.

**Drift can go unseen.** Drift is a change in the error rates over time.
- A run that's "not checked for drift" can pass, and gets no drift allowance. That happens if there's
  no other calibration next to it, or only thin ones, which have far fewer shots than its own. For a
  group, one that lacks any of its states is thin, however long it is.
- Naming a long calibration can leave a run unchecked, because the short checks around the run are
  thin next to it.
- A run can read "steady" with no calibration after it, since it may have been compared only with one
  before it.
- A run can read "steady" with drift between it and the calibration that it names. The search for
  drift goes outward from the run, and stops at the first calibration that isn't thin.
- A short check can become a run's own calibration by being the nearest. It then isn't thin, so it
  hides any drift beyond it. Naming another calibration prevents that.

**A short calibration of very many qubits biases the score.** The bias was about 1 sigma for a chain
of 1,000 qubits with 300 shots of each state.

## The files
**Shots as text** have a line for each shot, and a 0 or a 1 for each qubit, with qubit 0 first.

**A packed file** has the 8 bytes `QSHOTS01`, and then the numbers of qubits and of shots as
little-endian 64-bit integers. Each qubit's bits follow in turn, padded with zeros to a whole byte.
Shot n is bit n % 8 of byte n / 8, where bit 0 is the lowest.

**An experiment** is a folder with its packed files and an `experiment.json`. Each of a
calibration's **preparations** is a file of shots of one known state, and a calibration has to
prepare each tested qubit in both 0 and 1. This record has one run and one calibration:

```json
{
  "qubits": 2,
  "runs": [
    {"name": "a0b0", "file": "a0b0.shots",
     "started": "2027-01-08T10:00:00+11:00", "ended": "2027-01-08T10:00:50+11:00"}
  ],
  "calibrations": [
    {"name": "morning", "taken": "2027-01-08T09:00:00+11:00",
     "valid_from": "2027-01-08T09:00:00+11:00", "valid_until": "2027-01-08T12:00:00+11:00",
     "preparations": [{"prepared": "00", "file": "morning-0.shots"},
                      {"prepared": "11", "file": "morning-1.shots"}]}
  ]
}
```

A run is corrected with its **own calibration**. That's the nearest one that's valid for all of the
run, or the earlier of two as near, unless the run names one with a field such as
`"calibration": "morning"`. That has to be exactly a calibration's name, even in a run that the test
doesn't use. If a run's own calibration is unusable, or the one that it names isn't valid for the
whole run, the verdict is inconclusive and no other is tried.

Qubits that share a sensor can be corrected as a **group**, by adding a field such as
`"read_together": [[0, 1], [4, 2, 3]]`. A group has 2 to 6 qubits, and no qubit is named twice. A run
uses a group if a term names any of its qubits. Every calibration then has to prepare each of them in
both 0 and 1, and the run's own has to prepare all of the group's states. One preparation serves
every group, so four are enough for any number of pairs. Reports give a group's qubits, and its
states' digits, in ascending qubit order. The text has a table of how often each state is misread,
and in the JSON a run that uses groups has `read_together`.

**A test** is a JSON file such as examples/chsh.json. Its score is `constant` plus each term's
coefficient times its correlation, which is (even shots - odd shots) / shots.

| Field | Meaning |
|-|-|
| `name` | This is the report's heading. |
| `terms` | Each term has a `coefficient`, a `run` and its `qubits`. |
| `constant` | This is added to the score, and is 0 if it's left out. |
| `passes`, `bound` | The score has to be `"above"` or `"below"` the bound. |
| `margin` | The corrected score has to clear the bound by `sigmas` times its uncertainty, plus `absolute`, which is 0 if it's left out, plus the drift allowance. |
| `drift_sigmas` | An error rate has drifted if it shifts by more than this. |
| `crosstalk_sigmas` | The readout has crosstalk if a gap is more than this. |
| `excess_sigmas` | A run is impossible if its excess is more than this. |

Each of the last three has to be more than 0, and is 5 if it's left out. The crosstalk limit doesn't
grow with the number of gaps, so a very large test may need a higher one. By chance alone, a clean
readout reached 5.7 sigma with 2,047 terms and 4,096 prepared states, and 5.2 with 4,096 different
terms in 4,098 valid calibrations.

## The method
- **Correction** inverts each ungrouped qubit's own two error rates. It takes those qubits and the
  groups to be misread independently. Corrected correlations and scores aren't clipped to what's
  possible, since that would bias them.
- **The shots' uncertainty** comes from the spread of the shots' own scores, so it includes the
  covariance of terms in one run.
- **The calibration's uncertainty** is each rate's binomial error, carried to the score to first
  order. Runs that share a calibration share its error.
- **Every spread** is estimated as if 25 more shots had been split between its two extremes, so a
  few lucky shots can't pass. Every ± is one standard uncertainty.
- **Drift** is a shift between a run's calibration and those next to the run: any during it, and on
  each side those up to and including the first that isn't thin, which may be the run's own.
- **A calibration is thin** for a run if, for either state of any qubit that the run tests, it has
  under a tenth as many shots as the run's own. It can show drift, but a run that hasn't drifted and
  was compared only with thin ones is unchecked.
- **The drift allowance** is added to what the score has to clear, and isn't multiplied by `sigmas`.
  For each run, it's the largest change toward failing in its part of the corrected score, to first
  order, at the rates of a calibration next to it that isn't thin, or 0 if there's none. The test's
  is the sum over its runs. The text has a row for it if it's above 0, and in the JSON `required`
  includes `drift_allowance`.
- **Crosstalk** is looked for in each of a corrected run's terms, and in every calibration that's
  valid for the whole run, usable or not, even if the run names one. A calibration's preparations
  with exactly the same `prepared` are pooled. In each pool, the share of shots whose parity isn't
  the prepared one is compared with the share that independent misreadings at that calibration's own
  rates predict. The gap, either way, is in sigmas of the observed share. A run's crosstalk is the
  largest gap of all, which is its `crosstalk_sigmas` in the JSON. The text names the calibration if
  it isn't the run's own.
- **A run's excess** is how far its part of the corrected score is beyond what its terms can reach,
  toward passing, less its drift allowance. They can reach the sum of their coefficients' sizes, or
  minus that if the test passes below. It's in sigmas of that part alone, counting the shots and the
  calibration, and a run whose excess is over the limit is impossible.

A group goes by its **shares** in place of its qubits' rates: for each state, the share of its pooled
shots that's read as each outcome.
- A calibration is usable if it reads every state rightly at a share over 5 sigma above one half.
- Correction inverts the whole matrix of shares, even for a term with just one of the qubits. For the
  shots' extremes, the group counts at the largest size that its corrected parity has.
- For the calibration's uncertainty, each shot of a state counts as the score's slope for its
  outcome's share, summed over the runs that the calibration corrects. The state adds the variance of
  their mean, whose extremes are the highest and lowest slopes of all outcomes.
- Drift compares every share of each state that both calibrations prepared, and the allowance goes by
  the shares. Thinness goes by each state, so a calibration that lacks one is thin.
- In the prediction for crosstalk, the group's part of a term has the wrong parity as often as its
  shares for that state say. Crosstalk with qubits outside the group still counts.

## Speed
bench/day.py packs, counts and scores a lab's day: 4.6 GB of text, from five experiments of 2 to 50
qubits. On four shared cores with AVX-512, and with the text in the system's cache, that takes 1.0 s
to pack, 0.14 s to count and 0.4 s to score, and about 11 MB of memory at most. Without AVX-512 it
takes 2 s in all.

A run that uses groups is read twice. Scoring a GHZ witness on two runs of 50 qubits in pairs, with
20 million shots each, takes 0.2 s with a term for each two neighbors and 0.5 s with all 1,225 pairs.
Without groups both take 0.1 s, and in groups of six they take 0.3 s and 0.7 s.

A GHZ fidelity on 20 million shots of 16 qubits, which has 32,767 terms, takes 1.3 s in pairs or not.
With 18 qubits it takes 5 s, or 8 s in pairs. Past 16 qubits, a run is scored shot by shot if it has
terms for less than a 64th of its qubits' sets, or if its terms are narrow enough for that to be
quicker. It then takes about a second for every 40 to 80 wide terms, or for every 2,000 to 4,000
ungrouped terms of up to four qubits.

A day of 4,096 short runs of 50 qubits in pairs, with a check before each, takes 6 s, or 8 s if they
all name the morning's calibration. Tens of thousands of runs can take minutes. So can thousands
of different terms if thousands of calibrations are valid for each, since every one is searched for
each term's crosstalk: 512 terms of 24 qubits in 4,098 calibrations take 8 s, or 21 s in pairs.

`pack` is quickest on a file whose lines all end alike, which it packs on all cores. It uses one
core, and keeps the packed bits in memory, for a pipe, mixed line endings, more than 2,048 qubits or
an `--out` that's a link. The other commands read a block at a time.

## What's proved, and what's only tested
A rule that's **proved** has been shown by Stet's compiler to hold for every input. One that's **only
tested** has held for the inputs that were tried.

The proofs judge the code by plain definitions, mostly in src/shot_by_shot.stet and src/method.stet.
They show that it follows "The method", and not that the method's assumptions hold in your lab. They
don't rule out a crash, or good input being refused, and they suppose that a file doesn't change
while it's read.

### Three jobs that are only tested
The proved rules below rely on these.
- **Reading what you wrote** is only tested. That covers the command line, the JSON files and their
  times, and finding a shot file by its name. The proofs start from what was read.
- **Each run's own arithmetic** is only tested. That covers its corrected correlations, its part of
  the raw and corrected scores, its shots' uncertainty, and its slopes, which say how far its score
  moves with each error rate or share. These are compared with plain calculations on generated
  formulas, and with the scatter of 800 simulated experiments, and 800 more with a group.
- **Reporting** is only tested. That covers printing the counts and reports, which status a run is
  given, an inconclusive verdict's reason, and exit codes 1 to 3.

### Counts
These rules are proved:
- Every parity count that `count` or `score` finds is what going through the file's shots one at a
  time gives.
- A packed file's header is accepted if, and only if, it's well formed and matches the file's size.
  Its numbers are read as they're written.

Counting how many shots had each combination of readings is proved in part. Adding up those counts
over a run's file is only tested.

### Which calibration a run gets
These rules are proved:
- No run is corrected with a calibration that isn't valid for all of it.
- A run that names a calibration is never corrected with another.
- A run that names none gets the nearest valid one, or the earlier of two as near.
- Naming the calibration that a run gets anyway chooses the same one.
- A run uses just the groups that its terms name a qubit of.
- A run is corrected if, and only if, its own calibration is usable for each of those groups and for
  its other tested qubits. For an unusable group, the lowest unclear state is named.

It's only tested that naming a run's own calibration leaves both reports the same, and which of
several unusable qubits or groups is named.

### Error rates, drift and crosstalk
These rules are proved:
- Each error rate, and each of a group's shares, comes from the exact counts of all of its
  calibration's preparations of that state. Its uncertainty is as under "The method", and is never 0.
- A run's drift is the largest shift between its own calibration and those next to the run. That
  holds too where runs share the work of finding it.
- A calibration that's thin for a run never hides one that's further out, or changes which ones the
  allowance comes from.
- A run with its own calibration on one side, and another beyond its other side, is always compared
  with something, though that may be only a thin one.
- A corrected run's crosstalk is the largest gap over all of its terms and all the pooled
  preparations of every calibration that's valid for it, from exact counts.

These rules are only tested:
- A group that reads as it did in its calibration's shots of one state is corrected to that state.
  That's tried for every term of generated groups of 2 to 6 qubits, and for a pair that's barely
  usable.
- The report names the right qubit and calibration for drift, and the right gap on a tie.
- The share that's predicted for crosstalk is what independent misreadings give.
- Adding or naming a calibration leaves the others' gaps as they were.
- Dividing a preparation's shots among files changes neither report.

### The verdict
These rules are proved, given each run's own arithmetic:
- Every run that the test names is measured once, for all of its terms.
- The verdict is inconclusive if, and only if, some run has no valid and usable calibration, has
  drifted, or has crosstalk or an excess over the limit. The excess is as under "The method".
- Otherwise the test passes if, and only if, the corrected score clears the bound by the margin plus
  the drift allowance. The margin counts both the shots' and the calibration's uncertainty.
- The exit code that `score` chooses is 0 if, and only if, the test passes.
- The corrected score is the constant plus every run's part, and the shots' uncertainty includes
  every run's.
- The calibration's uncertainty counts every error rate and every group that corrected a run, and
  runs that share a calibration share its error.
- The drift allowance is as under "The method". It never makes a pass easier.

### Packing
These rules are proved:
- Each batch of 512 lines that's packed at once is accepted if, and only if, every line has the
  expected digits and ending. Each digit then goes to its own qubit and shot.
- When `pack` keeps the bits in memory, as for a pipe, they unpack to exactly the lines that it was
  given.
- An ordinary file of 512 lines or more is packed in parts instead, and what's written is synced to
  disk before it gets its name.

Putting those parts together is only tested. So are reading the text, writing the packed file, and
that a failure leaves that file whole or absent.

### Bad input
These rules are proved:
- An experiment that's accepted repeats no run's name, and no calibration's name or `taken` time. Its
  preparations have a 0 or a 1 for each qubit. Its groups name only its own qubits, and none twice,
  and its runs name only its own calibrations.
- Each term of a test that's accepted names one of the experiment's runs and some of its qubits, none
  twice.

The program checks the rest as it runs. It refuses a file of shots whose size or time changes while
it's read, a packed file that serves as two runs or preparations, bits after the last shot of a qubit
that's read, an `--out` that's the input, and an uncertainty that has overflowed or been lost to
rounding.

## Working on it
NOTES.md has the rules that must always hold, and the finer ones that this page leaves out.

`analyze` in src/analysis.stet has the steps of scoring in order. It plans the runs (planning.stet),
reads the calibrations (calibrating.stet) while it searches them for crosstalk
(crosstalk_search.stet), measures each run (runs.stet), and gives each a status (assessment.stet).
strategy.stet chooses the quickest way to score a run.

The tests in src/rules/ run the whole program, with a file for each subject, and build their
experiments with lab.tests. The scripts in test/ run the built program at full size, and build theirs
with lab.py. `stet test` runs the quick tests, and .ci/run has the whole check. Run the scripts with
`stet test --thorough --scripts`, since they're too slow for the unoptimized build that they'd
otherwise get.
