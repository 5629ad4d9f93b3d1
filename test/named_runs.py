#!/usr/bin/env python3
"""Scores a day of thousands of runs with a short check before each, and checks that naming a long
calibration takes about as long as not naming one."""
import random
from lab import Lab, seconds_to_score, valid

random.seed(11)
QUBITS, RUNS = 50, 4096
PAIRS = [[q, q + 1] for q in range(0, QUBITS, 2)]
lab = Lab()


def calibration(name, taken, shots):
    states = [pair * (QUBITS // 2) for pair in ["00", "01", "10", "11"]]
    return lab.calibration(name, states, shots, taken, valid(0, 20 * RUNS))


def expect_about_as_quick(record, terms, names):
    named = {**record, "runs": [{**run, "calibration": random.choice(names)} for run in record["runs"]]}
    without, with_names = (seconds_to_score(each, terms, lambda run: run.replace("run", "check")) for each in [record, named])
    assert with_names < 5 * without, (without, with_names)


runs = [lab.run(f"run{i}", [0] * QUBITS, 1000, 20 * i + 6, seconds=9) for i in range(RUNS)]
checks = [calibration(f"check{i}", 20 * i + 5, 200) for i in range(RUNS)]
full = [calibration("morning", 0, 200_000), calibration("evening", 20 * RUNS, 200_000)]
day = dict(qubits=QUBITS, read_together=PAIRS, runs=runs, calibrations=full + checks)
expect_about_as_quick(day, [(1, run["name"], range(QUBITS)) for run in runs], ["morning"])

# Nor should it matter which qubits each run tests, how they're grouped, which long calibration each
# names, or how the calibrations are listed. Here a check is valid only for its own run.
runs = runs[: RUNS // 2]
checks = [{**check, "valid_from": check["taken"], "valid_until": run["ended"]} for check, run in zip(checks, runs)]
for pairs in [0, 12, 25]:
    calibrations = random.sample(full + checks, len(full + checks))
    terms = [(1, run["name"], random.sample(range(QUBITS), random.randint(20, 40))) for run in runs]
    record = {**day, "runs": runs, "read_together": random.sample(PAIRS, pairs), "calibrations": calibrations}
    expect_about_as_quick(record, terms, ["morning", "evening"])
