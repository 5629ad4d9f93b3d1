# Notes

## Open questions about the spec
- **Is each qubit misread independently of the others?** The correction takes it so. Readout
  crosstalk is neither corrected nor detected, and it can look like a correlation.
- **Is the lab's formula always linear?** It's taken to be a constant plus a weighted sum of
  correlations, which covers CHSH, Mermin, witnesses and fidelities. There's no absolute value: the
  test says which side of the bound passes.
- **What is the margin measured in?** In standard uncertainties, with a fixed amount on top if the
  lab wants one.
- **What should drift do?** It makes the verdict inconclusive. A run with only one calibration
  can't be checked for drift. The report says so, and the test can still pass.
- **What does the lab's hardware write?** The spec names no format, so README.md defines one.

## Rules that must always hold
1. A parity count is exactly what I'd get by going through the shots one at a time.
2. No run is corrected with a calibration unless the whole run lies in its validity period.
3. A test passes only if the corrected score clears my bound by my margin, with the calibration's
   uncertainty counted as well as the shots'.
4. A test never passes on a run whose calibration is missing, is unusable or has drifted.
5. The uncertainty isn't understated: not for terms that share shots, for runs that share a
   calibration, or for a few shots that happen to agree.
6. Damaged or inconsistent input is refused, and never scored.
