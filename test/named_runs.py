#!/usr/bin/env python3
"""Scores a day of thousands of runs with a short check before each, and checks that naming a long
calibration takes about as long as not naming one."""
import random, time
from lab import cpu_seconds, score, simulate, sum_of, write_record

random.seed(11)
QUBITS, RUNS = 50, 4096
PAIRS = [[q, q + 1] for q in range(0, QUBITS, 2)]


def at(seconds):
    return time.strftime("%Y-%m-%dT%H:%M:%SZ", time.gmtime(1_800_000_000 + seconds))


def shots_of(name, state, shots):
    simulate.write_shots(name, [int(digit) * (2**shots - 1) for digit in state], shots)
    return name


def calibration(name, taken, shots):
    states = [pair * (QUBITS // 2) for pair in ["00", "01", "10", "11"]]
    preparations = [dict(prepared=state, file=shots_of(f"{name}-{state[:2]}", state, shots)) for state in states]
    return dict(name=name, taken=at(taken), valid_from=at(0), valid_until=at(20 * RUNS), preparations=preparations)


def seconds_to_score(record, terms):
    write_record(".", record)
    start = cpu_seconds()
    report = score(".", sum_of(terms))
    expected = [run.get("calibration", run["name"].replace("run", "check")) for run in record["runs"]]
    assert [(run["calibration"], run["status"]) for run in report["runs"]] == [(own, "steady") for own in expected]
    return cpu_seconds() - start


def expect_about_as_quick(record, terms, names):
    named = [{**run, "calibration": random.choice(names)} for run in record["runs"]]
    without, with_names = seconds_to_score(record, terms), seconds_to_score({**record, "runs": named}, terms)
    assert with_names < 5 * without, (without, with_names)


runs = [
    dict(name=f"run{i}", file=shots_of(f"run{i}", "0" * QUBITS, 1000), started=at(20 * i + 6), ended=at(20 * i + 15))
    for i in range(RUNS)
]
checks = [calibration(f"check{i}", 20 * i + 5, 200) for i in range(RUNS)]
full = [calibration("morning", 0, 200_000), calibration("evening", 20 * RUNS, 200_000)]
day = dict(qubits=QUBITS, read_together=PAIRS, runs=runs, calibrations=full + checks)
expect_about_as_quick(day, [(1, run["name"], range(QUBITS)) for run in runs], ["morning"])

# Nor should it matter which qubits each run tests, how they're grouped, which long calibration each
# names, or how the calibrations are listed. Here a check is valid only for its own run.
runs = runs[: RUNS // 2]
checks = [{**check, "valid_from": check["taken"], "valid_until": run["ended"]} for check, run in zip(checks, runs)]
for pairs in [0, 12, 25]:
    calibrations = random.sample(full + checks, len(full + checks))
    terms = [(1, run["name"], random.sample(range(QUBITS), random.randint(20, 40))) for run in runs]
    record = {**day, "runs": runs, "read_together": random.sample(PAIRS, pairs), "calibrations": calibrations}
    expect_about_as_quick(record, terms, ["morning", "evening"])
