#!/usr/bin/env python3
"""Scores millions of shots of fifty qubits, in pairs and in sixes, and checks that the true score
comes back."""
import itertools, random
from lab import score, sum_of, write_grouped

random.seed(10)

# All the qubits of a GHZ state agree, so any even number of them have a correlation of 1.
terms = [(1 / 1225, "z", pair) for pair in itertools.combinations(range(50), 2)] + [(2, "z", range(50))]
for size, shots, calibration_shots in [(2, 20_000_003, 1_000_000), (6, 2_000_001, 100_000)]:
    groups = [list(range(50))[first : first + size] for first in range(0, 50, size)]
    runs = {"z": (10, [random.getrandbits(shots)] * 50)}
    write_grouped("ghz", [(0.005, 0.015)] * 50, groups, 0.01, runs, shots, calibration_shots)
    report = score("ghz", sum_of(terms))
    assert report["verdict"] == "passed", report["verdict"]
    assert abs(report["corrected"]["value"] - 3) < 4 * report["corrected"]["uncertainty"] < 0.06, report["corrected"]
    assert score("ghz", sum_of(terms), STET_CORES="1") == report
