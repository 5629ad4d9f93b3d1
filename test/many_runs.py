#!/usr/bin/env python3
"""Scores a lab that calibrates before each of its thousands of runs, and checks that the time goes
on reading the files."""
import random
from lab import Lab, seconds_to_score, valid

random.seed(6)
RUNS, SHOTS = 4096, 1000


def expect_time_in_reading(runs, calibrations):
    """Every calibration is read even for one run, and those are two thirds of the files."""
    record = dict(qubits=1, runs=runs, calibrations=calibrations)
    terms = [(3, f"run{i}", [0]) for i in range(RUNS)]
    one, every = (seconds_to_score(record, some, lambda run: run.replace("run", "calibration")) for some in [terms[:1], terms])
    assert every < 40 * one, (one, every)


lab = Lab()
runs = [lab.run(f"run{i}", [0], SHOTS, 20 * i + 5, seconds=10) for i in range(RUNS + 1)]
short = [lab.calibration(f"calibration{i}", ["0", "1"], SHOTS, 20 * i, valid(20 * i, 20 * i + 20)) for i in range(RUNS + 1)]
overlapping = [{**entry, **valid(0, 20 * RUNS)} for entry in short]
for entries in [short, overlapping]:
    for listed in [entries, entries[::-1], random.sample(entries, len(entries))]:
        expect_time_in_reading(runs, listed)

expect_time_in_reading([{**run, "calibration": f"calibration{RUNS - i}"} for i, run in enumerate(runs)], overlapping)
