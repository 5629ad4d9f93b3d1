# Notes

## Open questions about the spec
None.

## Rules that must always hold
1. A parity count is exactly what I'd get by going through the shots one at a time.
2. No run is corrected with a calibration unless the whole run lies in its validity period.
3. A test passes only if the corrected score clears my bound by my margin plus the drift allowance,
   with the calibration's uncertainty counted as well as the shots'.
4. A test never passes on a run whose calibration is missing, is unusable or has drifted, or whose
   crosstalk is over my limit.
5. The uncertainty isn't understated: not for terms that share shots, for runs that share a
   calibration, or for a few shots that happen to agree.
6. Malformed, cut-off or inconsistent input is refused, and never scored.
7. A calibration that's thin for a run never hides drift around it, or lowers its allowance.
8. If a group reads in a run just as in its calibration's shots of one state, every term within it
   is corrected to that state's correlation, up to rounding.
9. A pass counts every used group's calibration uncertainty.
10. No group is corrected with a calibration that's unusable or outside its validity period.
11. A run that names a calibration is never corrected with another.
12. Naming the calibration that a run would have got anyway changes nothing in either report.
13. Adding a calibration, or naming one, never lowers a corrected run's crosstalk.
14. A test never passes if a run's excess is over my limit.
15. How a preparation's shots are divided among files never changes the verdict.

## Other rules that a user would notice
- A validity period includes both of its ends. Times need a zone, and are read to the nanosecond.
  A finer one is refused. A leap second counts as the second after it.
- A run that names no calibration gets the nearest of those that are valid for all of it, or the
  earlier of two as near. That may be one taken afterward, if its period says so.
- A short check becomes such a run's own calibration if it's the nearest valid one. It's then not
  thin, and it stops the search for drift on its side. Naming another prevents that.
- Naming a calibration doesn't stretch its validity period (rule 2). If that doesn't cover the whole
  run, the verdict is inconclusive. The text has its name and `not valid for the whole run`. The JSON
  has the status `no_valid_calibration` and, as for any run that isn't corrected, no `calibration`.
- A run's `"calibration": null` is refused, since it isn't text.
- The search for drift can stop short of a named calibration. One that's between the two, but beyond
  the first that isn't thin, isn't compared.
- A calibration is unusable for an ungrouped qubit unless 1 minus its two error rates is over 5 sigma
  above 0. It's unusable for a group unless it prepares every state, and reads each rightly at a
  share that's over 5 sigma above one half. The verdict is then inconclusive, and no other
  calibration is tried.
- If it's unusable for several of a run's qubits or groups, the report names the first, with a group
  placed by its lowest qubit. Of that group's states it names the lowest that's unclear.
- Every calibration has to prepare each qubit of a used group in both 0 and 1, even a qubit that no
  term names. Otherwise the experiment is refused.
- A run is judged only by the groups that it uses itself, even with a coefficient of 0.
- A calibration that isn't valid for a run still counts as evidence of drift around it.
- For drift, a calibration taken just as a run starts is before it, and one just as it ends is after
  it. If the run starts and ends at that one time, the calibration is during it.
- A calibration during a run doesn't stop the search for drift on either side of it.
- A run that can't be checked for drift can still pass. If it was compared only with thin
  calibrations, the JSON still has its `shift_sigmas`.
- After drift, crosstalk or an impossible run, the corrected score is still shown. If any run can't
  be corrected, there isn't one, and no drift allowance is shown. Each of the others can still be
  impossible, going by its own allowance.
- Each run's drift allowance is found by itself, so one run's change never cancels another's.
- Crosstalk is looked for in every term of a run, even one of a single qubit or with a coefficient
  of 0. Preparations that differ in any qubit are judged apart, even in one that isn't tested. So a
  term within a group shows crosstalk if those that share one of the group's states disagree.
- Of calibrations that tie for a run's crosstalk, its own is named, or else the first that's listed.
- The crosstalk limit doesn't grow with the number of gaps. With 1,023 terms and 1,024 preparations,
  a readout with no crosstalk reached 4.8 sigma by chance, so a test that large may need a higher one.
  So may one with many valid calibrations: 4,096 different terms in 4,098 of them reached 5.2.
- A run's status is the first of `drifted`, `crosstalk`, `impossible`, `unchecked` and `steady` that
  applies. An inconclusive verdict's reason is a run that can't be corrected, or else drift, or else
  crosstalk, or else an impossible run.
- A run's reach counts each term as it's written, even two that cancel, and leaves out the constant.
- The verdict goes by the corrected score alone. One that's exactly on the bound never passes.
- Corrected correlations aren't clipped to between -1 and 1, since that would bias the score.
- A margin's `sigmas` has to be more than 0, and some coefficient has to be other than 0.
- Every calibration is read, but only the runs that the test names.
- Shot files have to be inside the experiment's folder, and a link can't lead out of it.
- One file can't serve as two runs or preparations.
- Two runs or two calibrations can't share a name, nor two calibrations a `taken` time.
- An unknown JSON field is refused, and so is a formula whose uncertainty would overflow or be lost
  to rounding. That goes for one run's part too, if it's beyond its reach.
- A packed file is refused for a wrong header or size, for bits after the last shot of a qubit
  that's read, or if it changes while it's read.
- `pack` refuses an `--out` that's its input, whether that's named or redirected to standard input.
- If `pack` is killed, it may leave a hidden file beside `--out`. Packing it again removes that.
- `pack` refuses a text file that changes while it's read, going by its size and its time. It can't
  tell a pipe that ended from one whose writer died after a whole line.
