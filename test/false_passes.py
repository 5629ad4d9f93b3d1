#!/usr/bin/env python3
"""Scores an unentangled pair, whose XX + ZZ is truly 1, through readouts that make it look higher."""
import random
from lab import HOUR, Lab, noisy_readout, score, sum_of, valid, write_record

random.seed(7)
SHOTS = 1_000_000
WITNESS = {**sum_of([(1, "zz", [0, 1]), (1, "xx", [0, 1])]), "bound": 1}


def report_for(calibrations, rate, copying=0, states=("00", "11"), hours_valid=1, **limits):
    """Each calibration is an hour, a number of shots and an error rate. The runs are at 10."""

    def lab(its_rate):
        return Lab(readout=noisy_readout([(its_rate, its_rate)] * 2, [[0, 1]], copying))

    true_planes = {"zz": [0, 0], "xx": [random.getrandbits(SHOTS) for _ in range(2)]}
    runs = [lab(rate).run(name, planes, SHOTS, 10 * HOUR) for name, planes in true_planes.items()]
    entries = [
        lab(its_rate).calibration(str(hour), states, shots, hour * HOUR, valid(hour * HOUR, (hour + hours_valid) * HOUR))
        for hour, shots, its_rate in calibrations
    ]
    write_record(".", dict(qubits=2, runs=runs, calibrations=entries))
    return score(".", {**WITNESS, **limits})


def clears_margin(report):
    return report["clearance"] > 5 * report["corrected"]["uncertainty"]


hidden = report_for([(9, SHOTS, 0.05), (11, 20, 0.04), (12, SHOTS, 0.04)], 0.04)
assert clears_margin(hidden) and hidden["verdict"] == "inconclusive", hidden

slight = [report_for([(9, SHOTS, 0.0414), (12, SHOTS, 0.04)], 0.04, drift_sigmas=20) for _ in range(40)]
assert sum(map(clears_margin, slight)) >= 5
assert all(report["verdict"] == "not_passed" for report in slight)

copied = report_for([(9, SHOTS, 0.04), (12, SHOTS, 0.04)], 0.04, copying=0.04)
assert clears_margin(copied) and copied["verdict"] == "inconclusive", copied
assert [run["status"] for run in copied["runs"]] == ["crosstalk"] * 2

FOUR = ["00", "01", "10", "11"]

checked = report_for([(8, 200_000, 0.04), (10, 1000, 0.04)], 0.04, copying=0.04, states=FOUR, hours_valid=4)
assert clears_margin(checked) and checked["verdict"] == "inconclusive", checked
assert [(run["calibration"], run["status"]) for run in checked["runs"]] == [("10", "crosstalk")] * 2

stale = report_for([(9, 200_000, 0.08)], 0.04, states=FOUR)
assert clears_margin(stale) and stale["verdict"] == "inconclusive", stale
assert [run["status"] for run in stale["runs"]] == ["impossible", "unchecked"]

batched = report_for([(9, 10_000, 0.04)], 0.04, copying=0.01, states=FOUR * 20)
assert clears_margin(batched) and batched["verdict"] == "inconclusive", batched
assert [run["status"] for run in batched["runs"]] == ["crosstalk"] * 2
