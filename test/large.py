#!/usr/bin/env python3
"""Scores tens of millions of shots, and checks that the true score comes back."""
import random
from lab import CHSH, score, simulate, sum_of

random.seed(4)


def check(test, true_score):
    report = score("lab", test)
    corrected = report["corrected"]
    assert report["verdict"] == "passed", report
    assert abs(corrected["value"] - true_score) < 4 * corrected["uncertainty"] < 0.02, report
    assert report["raw"]["value"] < true_score - 0.5, report
    assert score("lab", test, STET_CORES="1") == report


simulate.write_chsh("lab", 20_000_003, 4_000_000)
check(CHSH, 4 * simulate.CORRELATION)

# All the qubits of a GHZ state agree, so each pair of neighbors has a correlation of 1.
for qubits in [12, 20]:
    shots = 4_000_001
    runs = {"z": [random.getrandbits(shots)] * qubits}
    simulate.write_experiment("lab", [(0.01, 0.03)] * qubits, runs, shots, 1_000_000)
    check(sum_of((1, "z", [q, q + 1]) for q in range(qubits - 1)), qubits - 1)
