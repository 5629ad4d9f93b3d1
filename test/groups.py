#!/usr/bin/env python3
"""Scores pairs with known correlations, in which one qubit copies the other's reading."""
import random, statistics
from lab import score, sum_of, write_grouped, write_record

random.seed(9)
WITNESS = {**sum_of([(1, "zz", [0, 1]), (1, "xx", [0, 1])]), "bound": 1}


def write_pair(is_entangled, copying, shots, calibration_shots):
    first, second = random.getrandbits(shots), random.getrandbits(shots)
    runs = {"zz": (10, [second, second]), "xx": (10, [first, first if is_entangled else random.getrandbits(shots)])}
    return write_grouped("pair", [(0.03, 0.09), (0.05, 0.12)], [[0, 1]], copying, runs, shots, calibration_shots)


record = write_pair(True, 0.01, 1_000_000, 4_000_000)
assert score("pair", WITNESS)["verdict"] == "passed"
write_record("pair", {**record, "read_together": []})
assert score("pair", WITNESS)["verdict"] == "inconclusive"

# An unentangled pair is on the bound. First the shots' uncertainty dominates, and then the
# calibration's. Over 400 repeats, the errors' mean is known to 0.05 sigma and their spread to 0.035.
for shots, calibration_shots in [(5_000, 50_000), (50_000, 5_000)]:
    errors = []
    for _ in range(400):
        write_pair(False, 0.1, shots, calibration_shots)
        report = score("pair", WITNESS)
        assert report["verdict"] == "not_passed", report
        errors.append((report["corrected"]["value"] - 1) / report["corrected"]["uncertainty"])
    mean, spread = statistics.mean(errors), statistics.stdev(errors)
    assert abs(mean) < 0.2 and abs(spread - 1) < 0.14, (shots, mean, spread)
