# Reviews

## 2027-01-08, at cacf485
I found no wrong answer, lost data or panic. I found two inputs that take minutes where seconds would
do. Times are from `stet build`, on four cores.

**What I tried**
- About 11,000 generated experiments of 1 to 70 qubits, against a model of my own, with groups, named
  calibrations, tied times, and thin, unusable and expired calibrations. Every count, status and
  verdict agreed, and every number up to rounding. Naming each run's own calibration never changed
  the text. With their runs repeated to 5 million shots, 37 more kept their scores.
- About 1,700 texts of 1 to 5,000 qubits through `pack`, from files and pipes, with mixed endings,
  byte-order marks and bad lines. Also two packs at once, a killed one, links, and its own input.
- The ends of validity periods, zones, leap seconds, odd names, paths and JSON values, one file under
  two names, and a file that's cut short, written over or replaced during `score`.
- Up to 20,000 runs, 4,098 calibrations and 32,767 terms.

### Bugs
**1. Naming the long calibration takes minutes, if there's a quick check before each run.**
- Input: 50 qubits in 25 `read_together` pairs. `morning` and `evening` have 200,000 shots of each of
  the four states. Between them are 4,096 runs of 1,000 shots, each just after its own check of 200
  shots of each state. Every calibration is valid throughout. Each run has
  `"calibration": "morning"`, and one term over all the qubits.
- Right: a report in seconds. This is the use that naming was added for, and the same files take 4 s
  without the names. Every run has the same own calibration, qubits and calibrations next to it.
- Seen: 327 s. With 1,000 runs it's 20 s, against 1.2 s without the names. With 4,096 runs of 12
  qubits it's 73 s in pairs and 14 s ungrouped, against 2 s.

**2. A GHZ fidelity witness takes minutes from 14 qubits on.**
- Input: one run of 20 million shots of a 16-qubit GHZ state, misread 1% to 2% of the time, with no
  groups. The test has a term for every set of an even number of qubits, which is 32,767 terms with
  the coefficient 2^-15. That's how a formula gives the share of shots that are all 0 or all 1.
- Right: a report in seconds. `count` finds all of those parities in 2 s, and the same witness of 13
  qubits is scored in 0.3 s.
- Seen: 293 s, on all four cores. With 14 qubits it's 53 s, or 70 s in pairs. With 13 qubits in six
  pairs it's 9 s.

### Known gaps, for the owner to decide
README.md or NOTES.md names each of these, so they aren't bugs. Unless it says otherwise, the test is
XX + ZZ above 1 by 5 sigma, on **an unentangled pair whose true score is 1**. Its runs have a million
shots, misread 4% of the time, and a full calibration has 200,000 shots of each state.

1. **Naming a calibration can give a false pass.** `morning` was misread at 5%, and checks of 200
   shots just before and after the runs at 4%. Unnamed, it's 1.039 ± 0.049 and isn't passed. With
   `morning` named the checks are thin, so there's no allowance, and it passes at 1.0443 ± 0.0018 as
   "not checked for drift". That such a run can pass was settled before runs could name calibrations.
2. **Drift since a named calibration can go unseen.** With `morning` named at 5%, a later full one at
   4% makes it inconclusive, by 15 sigma. Add a third before the runs, at 5% again, and it's "steady"
   and passes at 1.0444 ± 0.0018.
3. **For a group, a full calibration of just 00 and 11 gives no allowance.** With `morning` at 4.2% and
   such an `evening` at 4%, the pair passed 2 times in 3 as a group. Without `read_together`, the same
   files got an allowance of 0.009 and didn't pass.

The owner has already settled these, and they still behave as described:
- Crosstalk that 00 and 11 can't show: if one qubit reads the other's true state on 5% of shots, it
  passes at 1.0521 ± 0.0017. README.md's sample calibration prepares only those two states.
- Zeroing the last 4 KB of each qubit's bits in one run passes at 1.0402 ± 0.0017. In another test,
  four copies of one run halved the uncertainty.
- A short check that becomes the runs' own hid a drift of 17 sigma. An entangled pair went from
  inconclusive to passed, though with the check's wide uncertainty.
- A clean readout reached 4.8 sigma of crosstalk, with 1,023 terms and 1,024 preparations.

Two more did little harm. A chain of 1,000 qubits with 300 shots of each state was biased by 1.1
sigma, and never passed at 3 sigma in 30 tries. A pipe whose writer was killed packed with exit 0.

## 2027-01-08, at c57dff7
This looks where the review above didn't. The code is the same, so that review's bugs are still open.
I found no wrong answer, lost data or panic, and one more kind of input that takes minutes.

**What I tried**
- About 890 generated experiments of 14 to 1,030 qubits, against a model of my own, with groups,
  chains, terms over every qubit, and all pairs of up to 256. Counts, scores, uncertainties and
  allowances agreed up to rounding, as did the text's terms, rates and corrected score. One core gave
  the same JSON as four.
- Past 2^32 shots: packing 4.3 billion from a file and from a pipe, naming a bad last line, and
  counting and scoring 6.4 billion.
- `pack` set to 1 to 256 cores, with writes that fail, interrupted by signals, on input that's partly
  read, and over a private file. A failure always left the old file, and a success kept its mode.
- A full or closed standard output, pipes and devices as arguments, few file handles, badly written
  sets of qubits, and other ways to write a time.
- The time for other kinds of witness, and for a calibration of all 4,096 states of 12 qubits.

### Bugs
**1. A test with tens of thousands of measurement settings takes minutes.**
- Input: Mermin's inequality on 18 qubits. It has a run for each string of X and Y with an even number
  of Ys, which is 131,072 runs, named by those strings. Each has 1,000 shots, and one term over all
  the qubits with a coefficient of 1 or -1. There are two calibrations, each with 200,000 shots of all
  0s and of all 1s. There are no groups, and no run names a calibration.
- Right: a report in seconds. The same files take 16 s in all as 32 experiments of 4,096 runs, though
  that reads the calibrations 32 times.
- Seen: 285 s. The first half of the runs takes 43 s, a quarter 13 s, and an eighth 3 s.
- Likewise for a fidelity from full tomography of 9 qubits, with 19,683 runs of 1,000 shots and a term
  for each of the 262,143 Pauli strings. It took 76 s and 106 s in two tries, against 6 s as 27
  experiments of 729 runs.

### Known gaps, for the owner to decide
These follow README.md and NOTES.md, so they aren't bugs. The test, the **unentangled pair whose true
score is 1** and the numbers of shots are as in the review above. There's a full calibration on each
side of the runs, unless it says otherwise. "Copying" means that qubit 1 reports qubit 0's reading on
that share of shots.

1. **A short check hides crosstalk that the full calibrations show.** With 20% copying, the verdict is
   inconclusive, by 29 sigma of crosstalk. Add a check of 1,000 shots of each state just before the
   runs. It becomes their own, and only that is searched, so they're "steady" and pass at
   1.264 ± 0.024. Unlike for drift, the check's wide uncertainty doesn't cover the error.
2. **Saving a calibration in several files hides crosstalk.** With 4% copying and one file for each
   state, it's inconclusive, by 5.6 sigma. The very same shots as 20 files of 10,000 pass at
   1.0525 ± 0.0019, in 3 tries of 3. The files are pooled for the uncertainty, but judged apart for
   crosstalk.
3. **A run can be called "steady" with no calibration after it.** Two calibrations a minute apart are
   misread at 5%, and the runs an hour later at 4%. Unnamed, the runs are "not checked for drift".
   With the first one named, or the second expired, they're "steady". All three pass, at about
   1.040 ± 0.002, but the last two give no warning.
4. **Crosstalk under the limit can be worth 14 sigma of score.** With 2% copying the gap is only 2.5 to
   3.1 sigma, and the pair passed 3 times in 3, at about 1.027 ± 0.002. Drift under its limit gets an
   allowance, and crosstalk gets none.
5. **The method's two assumptions each give a false pass, with no warning.** If 0.5% of a calibration's
   qubits are prepared in the wrong state, and the runs' aren't, it passes at 1.0192 ± 0.0020. If each
   shot of a run is repeated 100 times, as from a stale buffer, it passed 19 times in 100.
6. **An impossible score passes like any other.** A Bell pair whose only calibration was misread at 8%
   passes at 2.3990 ± 0.0036, though XX + ZZ can't be over 2. Both correlations are shown as 1.2, and
   the only warning is "not checked for drift".
7. **A clean readout can go over the default crosstalk limit.** With 2,047 terms on 12 qubits, and
   1,000 shots of each of the 4,096 states, it was inconclusive by 5.7 sigma.

Carrying the calibration's uncertainty only to first order did no harm. With 100 or 200 shots of each
state, a term of 2 to 50 qubits never passed as "below" its true value by 3 sigma, in 2,000 tries.
