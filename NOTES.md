# Notes

## Rules that must always hold
1. A parity count is exactly what I'd get by going through the shots one at a time.
2. No run or group is corrected with a calibration unless that's usable, and the whole run lies in
   its validity period.
3. A test passes only if the corrected score clears my bound by my margin plus the drift allowance,
   with the calibration's uncertainty counted as well as the shots', for every qubit and group used.
4. A test never passes on a run whose calibration is missing, is unusable or has drifted, or whose
   crosstalk or excess is over my limit.
5. The uncertainty isn't understated: not for terms that share shots, for runs that share a
   calibration, or for a few shots that happen to agree.
6. Malformed, cut-off or inconsistent input is refused, and never scored.
7. A calibration that's thin for a run never hides drift around it, or lowers its allowance.
8. If a group reads in a run just as in its calibration's shots of one state, every term within it
   is corrected to that state's correlation, up to rounding.
9. A run that names a calibration is never corrected with another, and naming the one that it would
   have got anyway changes nothing in either report.
10. Adding a calibration, or naming one, never lowers a corrected run's crosstalk.
11. How a preparation's shots are divided among files never changes the verdict.

## Other rules that a user would notice
**A run's calibration**
- A validity period includes both of its ends. Times need a zone, and are read to the nanosecond.
  A finer one is refused. A leap second counts as the second after it.
- A run's own calibration may be one that was taken after it, if its period says so.
- A calibration is unusable for an ungrouped qubit unless 1 minus its two error rates is over 5 sigma
  above 0.
- If it's unusable for several of a run's qubits or groups, the report names the first, with a group
  placed by its lowest qubit.
- A term with a coefficient of 0 counts for the groups that its run uses, and for crosstalk.

**Drift**
- A calibration that isn't valid for a run counts as evidence of drift around it.
- A calibration taken just as a run starts is before it, and one just as it ends is after it. If the
  run starts and ends at that one time, the calibration is during it.

**Crosstalk**
- It's looked for even in a term of a single qubit. Preparations that differ in any qubit are judged
  apart, even in one that isn't tested. So a term within a group shows crosstalk if those that share
  one of the group's states disagree.
- Of calibrations that tie for a run's crosstalk, its own is named, or else the first that's listed.

**Statuses and reports**
- A corrected run's status is the first of `drifted`, `crosstalk`, `impossible`, `unchecked` and
  `steady` that applies. An inconclusive verdict's reason is a run that can't be corrected, or else
  the first of those that any run has.
- After drift, crosstalk or an impossible run, the corrected score is shown. If any run can't be
  corrected, there isn't one, and no drift allowance is shown. Each of the others can still be
  impossible, going by its own allowance.
- If a named calibration isn't valid for the whole run, the text has its name and
  `not valid for the whole run`. The JSON has the status `no_valid_calibration` and, as for any run
  that isn't corrected, no `calibration`.
- A run that was compared only with thin calibrations has its `shift_sigmas` in the JSON.
- A run's reach counts each term as it's written, even two that cancel, and leaves out the constant.
- A corrected score that's exactly on the bound never passes.

**Input**
- An unknown JSON field is refused, and so is a run's `"calibration": null`.
- A margin's `sigmas` has to be more than 0, and some coefficient has to be other than 0.
- A run that's beyond its reach is refused if its own part's uncertainty would overflow or be lost
  to rounding.
- Every calibration's files are read, but only those of the runs that the test names.
- Shot files have to be inside the experiment's folder, and a link can't lead out of it.

**Packing**
- `--out` counts as the input even if that's redirected to standard input.
- If `pack` is killed, it may leave a hidden file beside `--out`. Packing it again removes that.
- `pack` can't tell a pipe that ended from one whose writer died after a whole line.
