# Notes

## Open questions about the spec
- **May a short check become a run's own calibration?** It does if it's the nearest valid one. Thin
  is measured against the run's own, so that check isn't thin, and it stops the search for drift on
  its side. Its large uncertainty counts against the score. To keep a check from correcting runs,
  give it a validity period that covers none.
- **Should the crosstalk limit grow with the number of gaps?** It doesn't. With 1,023 terms and
  1,024 preparations, a simulated readout with no crosstalk had a gap of 4.8 sigma by chance. A test
  that large may need a higher `crosstalk_sigmas`.

## Rules that must always hold
1. A parity count is exactly what I'd get by going through the shots one at a time.
2. No run is corrected with a calibration unless the whole run lies in its validity period.
3. A test passes only if the corrected score clears my bound by my margin plus the drift allowance,
   with the calibration's uncertainty counted as well as the shots'.
4. A test never passes on a run whose calibration is missing, is unusable or has drifted, or whose
   crosstalk is over my limit.
5. The uncertainty isn't understated: not for terms that share shots, for runs that share a
   calibration, or for a few shots that happen to agree.
6. Malformed, cut-off or inconsistent input is refused, and never scored.
7. A calibration that's thin for a run never hides drift around it, or lowers its allowance.

## Other rules that a user would notice
- A validity period includes both of its ends. Times need a zone, and are read to the nanosecond.
  A finer one is refused. A leap second counts as the second after it.
- Of the calibrations that are valid for a whole run, it gets the one taken nearest to it, or the
  earlier of two as near. That may be one taken afterward, if its period says so.
- A calibration is unusable for a qubit unless 1 minus its two error rates is over 5 sigma above 0.
  The verdict is then inconclusive, and no other calibration is tried.
- A calibration that isn't valid for a run still counts as evidence of drift around it.
- For drift, a calibration taken just as a run starts is before it, and one just as it ends is after
  it. If the run starts and ends at that one time, the calibration is during it.
- A calibration during a run doesn't stop the search for drift on either side of it.
- A run that can't be checked for drift can still pass. If it was compared only with thin
  calibrations, the JSON still has its `shift_sigmas`.
- After drift or crosstalk the corrected score is still shown. If any run can't be corrected, there
  isn't one, and there's no drift allowance either.
- Each run's drift allowance is found by itself, so one run's change never cancels another's.
- Crosstalk is looked for in every term of a run, even one of a single qubit or with a coefficient
  of 0, and only in the run's own calibration. Two preparations of one state are judged apart.
- A run's status is the first of `drifted`, `crosstalk`, `unchecked` and `steady` that applies. An
  inconclusive verdict's reason is a run that can't be corrected, or else drift, or else crosstalk.
- The verdict goes by the corrected score alone. One that's exactly on the bound never passes.
- Corrected correlations aren't clipped to between -1 and 1, since that would bias the score.
- A margin's `sigmas` has to be more than 0, and some coefficient has to be other than 0.
- Every calibration is read, but only the runs that the test names.
- Shot files have to be inside the experiment's folder, and a link can't lead out of it.
- One file can't serve as two runs or preparations.
- Two runs or two calibrations can't share a name, nor two calibrations a `taken` time.
- An unknown JSON field is refused, and so is a formula whose uncertainty would overflow or be lost
  to rounding.
- A packed file is refused for a wrong header or size, for bits after the last shot of a qubit
  that's read, or if it changes while it's read.
- `pack` refuses an `--out` that's its input, whether that's named or redirected to standard input.
- If `pack` is killed, it may leave a hidden file beside `--out`. Packing it again removes that.
- `pack` refuses a text file that changes while it's read, going by its size and its time. It can't
  tell a pipe that ended from one whose writer died after a whole line.
