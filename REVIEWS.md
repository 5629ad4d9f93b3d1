# Reviews

## 2027-01-08, at cacf485
I found no wrong answer, lost data or panic. I found two inputs that take minutes where seconds would
do. Times are from `stet build`, on four cores.

**What I tried**
- About 11,000 generated experiments of 1 to 70 qubits, against a model of my own, with groups, named
  calibrations, tied times, and thin, unusable and expired calibrations. Every count, status and
  verdict agreed, and every number up to rounding. Naming each run's own calibration never changed
  the text. With their runs repeated to 5 million shots, 37 more kept their scores.
- About 1,700 texts of 1 to 5,000 qubits through `pack`, from files and pipes, with mixed endings,
  byte-order marks and bad lines. Also two packs at once, a killed one, links, and its own input.
- The ends of validity periods, zones, leap seconds, odd names, paths and JSON values, one file under
  two names, and a file that's cut short, written over or replaced during `score`.
- Up to 20,000 runs, 4,098 calibrations and 32,767 terms.

### Bugs
**1. Naming the long calibration takes minutes, if there's a quick check before each run.**
- Input: 50 qubits in 25 `read_together` pairs. `morning` and `evening` have 200,000 shots of each of
  the four states. Between them are 4,096 runs of 1,000 shots, each just after its own check of 200
  shots of each state. Every calibration is valid throughout. Each run has
  `"calibration": "morning"`, and one term over all the qubits.
- Right: a report in seconds. This is the use that naming was added for, and the same files take 4 s
  without the names. Every run has the same own calibration, qubits and calibrations next to it.
- Seen: 327 s. With 1,000 runs it's 20 s, against 1.2 s without the names. With 4,096 runs of 12
  qubits it's 73 s in pairs and 14 s ungrouped, against 2 s.

**2. A GHZ fidelity witness takes minutes from 14 qubits on.**
- Input: one run of 20 million shots of a 16-qubit GHZ state, misread 1% to 2% of the time, with no
  groups. The test has a term for every set of an even number of qubits, which is 32,767 terms with
  the coefficient 2^-15. That's how a formula gives the share of shots that are all 0 or all 1.
- Right: a report in seconds. `count` finds all of those parities in 2 s, and the same witness of 13
  qubits is scored in 0.3 s.
- Seen: 293 s, on all four cores. With 14 qubits it's 53 s, or 70 s in pairs. With 13 qubits in six
  pairs it's 9 s.

### Known gaps, for the owner to decide
README.md or NOTES.md names each of these, so they aren't bugs. Unless it says otherwise, the test is
XX + ZZ above 1 by 5 sigma, on **an unentangled pair whose true score is 1**. Its runs have a million
shots, misread 4% of the time, and a full calibration has 200,000 shots of each state.

1. **Naming a calibration can give a false pass.** `morning` was misread at 5%, and checks of 200
   shots just before and after the runs at 4%. Unnamed, it's 1.039 ± 0.049 and isn't passed. With
   `morning` named the checks are thin, so there's no allowance, and it passes at 1.0443 ± 0.0018 as
   "not checked for drift". That such a run can pass was settled before runs could name calibrations.
2. **Drift since a named calibration can go unseen.** With `morning` named at 5%, a later full one at
   4% makes it inconclusive, by 15 sigma. Add a third before the runs, at 5% again, and it's "steady"
   and passes at 1.0444 ± 0.0018.
3. **For a group, a full calibration of just 00 and 11 gives no allowance.** With `morning` at 4.2% and
   such an `evening` at 4%, the pair passed 2 times in 3 as a group. Without `read_together`, the same
   files got an allowance of 0.009 and didn't pass.

The owner has already settled these, and they still behave as described:
- Crosstalk that 00 and 11 can't show: if one qubit reads the other's true state on 5% of shots, it
  passes at 1.0521 ± 0.0017. README.md's sample calibration prepares only those two states.
- Zeroing the last 4 KB of each qubit's bits in one run passes at 1.0402 ± 0.0017. In another test,
  four copies of one run halved the uncertainty.
- A short check that becomes the runs' own hid a drift of 17 sigma. An entangled pair went from
  inconclusive to passed, though with the check's wide uncertainty.
- A clean readout reached 4.8 sigma of crosstalk, with 1,023 terms and 1,024 preparations.

Two more did little harm. A chain of 1,000 qubits with 300 shots of each state was biased by 1.1
sigma, and never passed at 3 sigma in 30 tries. A pipe whose writer was killed packed with exit 0.
