#!/usr/bin/env python3
"""Repeats an experiment whose true score is on the bound, and compares the scatter of the corrected
scores with the uncertainty that the program reports."""
import random, statistics
from lab import CHSH, score, simulate

random.seed(2)


def errors_in_sigmas(shots, calibration_shots):
    errors = []
    for _ in range(400):
        simulate.write_chsh("lab", shots, calibration_shots, correlation=0.5)
        report = score("lab", CHSH)
        assert report["verdict"] == "not_passed", report
        errors.append((report["corrected"]["value"] - 2) / report["corrected"]["uncertainty"])
    return errors


# First the shots' uncertainty dominates, and then the calibration's. Over 400 repeats, the mean is
# known to 0.05 and the spread to 0.035.
for shots, calibration_shots in [(5_000, 100_000), (100_000, 5_000)]:
    errors = errors_in_sigmas(shots, calibration_shots)
    mean, spread = statistics.mean(errors), statistics.stdev(errors)
    assert abs(mean) < 0.2 and abs(spread - 1) < 0.14, (shots, mean, spread)

# With so few shots, the uncertainty is meant to be too large.
assert statistics.stdev(errors_in_sigmas(6, 200)) < 1
