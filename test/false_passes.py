#!/usr/bin/env python3
"""Scores an unentangled pair, whose XX + ZZ is truly 1, through readouts that make it look higher."""
import json, random
from lab import score, simulate, sum_of

random.seed(7)
SHOTS = 1_000_000
WITNESS = {**sum_of([(1, "zz", [0, 1]), (1, "xx", [0, 1])]), "bound": 1}


def write(name, planes, shots, rate, copying):
    first, second = simulate.misread(planes, [(rate, rate)] * 2, shots)
    simulate.write_shots(name, [first, second ^ (first ^ second) & simulate.coin(copying, shots)], shots)
    return name


def report_for(calibrations, rate, copying=0, states=("00", "11"), hours_valid=1, **limits):
    """Each calibration is an hour, a number of shots and an error rate. The runs are at 10."""
    at = "2027-01-08T{:02}:00:00Z".format
    record = {"qubits": 2, "runs": [], "calibrations": []}
    for name, planes in [("zz", [0, 0]), ("xx", [random.getrandbits(SHOTS) for _ in range(2)])]:
        file = write(name, planes, SHOTS, rate, copying)
        record["runs"].append(dict(name=name, file=file, started=at(10), ended=at(10)))

    for hour, shots, its_rate in calibrations:
        entry = dict(name=str(hour), taken=at(hour), valid_from=at(hour), valid_until=at(hour + hours_valid))
        entry["preparations"] = []
        for i, state in enumerate(states):
            planes = [int(digit) * (2**shots - 1) for digit in state]
            file = write(f"{hour}-{i}", planes, shots, its_rate, copying)
            entry["preparations"].append(dict(prepared=state, file=file))
        record["calibrations"].append(entry)

    with open("experiment.json", "w") as file:
        json.dump(record, file)
    return score(".", {**WITNESS, **limits})


def clears_margin(report):
    return report["clearance"] > 5 * report["corrected"]["uncertainty"]


hidden = report_for([(9, SHOTS, 0.05), (11, 20, 0.04), (12, SHOTS, 0.04)], 0.04)
assert clears_margin(hidden) and hidden["verdict"] == "inconclusive", hidden

slight = [report_for([(9, SHOTS, 0.0414), (12, SHOTS, 0.04)], 0.04, drift_sigmas=20) for _ in range(40)]
assert sum(map(clears_margin, slight)) >= 5
assert all(report["verdict"] == "not_passed" for report in slight)

copied = report_for([(9, SHOTS, 0.04), (12, SHOTS, 0.04)], 0.04, copying=0.04)
assert clears_margin(copied) and copied["verdict"] == "inconclusive", copied
assert [run["status"] for run in copied["runs"]] == ["crosstalk"] * 2

FOUR = ["00", "01", "10", "11"]

checked = report_for([(8, 200_000, 0.04), (10, 1000, 0.04)], 0.04, copying=0.04, states=FOUR, hours_valid=4)
assert clears_margin(checked) and checked["verdict"] == "inconclusive", checked
assert [(run["calibration"], run["status"]) for run in checked["runs"]] == [("10", "crosstalk")] * 2

stale = report_for([(9, 200_000, 0.08)], 0.04, states=FOUR)
assert clears_margin(stale) and stale["verdict"] == "inconclusive", stale
assert [run["status"] for run in stale["runs"]] == ["impossible", "unchecked"]

batched = report_for([(9, 10_000, 0.04)], 0.04, copying=0.01, states=FOUR * 20)
assert clears_margin(batched) and batched["verdict"] == "inconclusive", batched
assert [run["status"] for run in batched["runs"]] == ["crosstalk"] * 2
