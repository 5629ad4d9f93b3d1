#!/usr/bin/env python3
"""Scores a lab that calibrates before each of its thousands of runs, and checks that the time goes
on reading the files."""
import json, random, time
from lab import cpu_seconds, score, simulate, sum_of

random.seed(6)
RUNS, SHOTS = 4096, 1000


def at(seconds):
    return time.strftime("%Y-%m-%dT%H:%M:%SZ", time.gmtime(1_800_000_000 + seconds))


def shots_of(name, state):
    simulate.write_shots(name, [state * (2**SHOTS - 1)], SHOTS)
    return name


def seconds_to_score(runs, own=lambda i: i):
    start = cpu_seconds()
    report = score(".", sum_of((3, f"run{i}", [0]) for i in range(runs)))
    found = [(run["calibration"], run["status"]) for run in report["runs"]]
    assert found == [(f"calibration{own(i)}", "steady") for i in range(runs)]
    return cpu_seconds() - start


record = {"qubits": 1, "runs": [], "calibrations": []}
for i in range(RUNS + 1):
    start = 20 * i
    run = dict(name=f"run{i}", file=shots_of(f"run{i}", 0), started=at(start + 5), ended=at(start + 15))
    entry = dict(name=f"calibration{i}", taken=at(start), valid_from=at(start), valid_until=at(start + 20))
    entry["preparations"] = [dict(prepared=str(bit), file=shots_of(f"{i}-{bit}", bit)) for bit in [0, 1]]
    record["runs"].append(run)
    record["calibrations"].append(entry)

short = record["calibrations"]
overlapping = [{**entry, "valid_from": at(0), "valid_until": at(20 * RUNS)} for entry in short]
for entries in [short, overlapping]:
    for listed in [entries, entries[::-1], random.sample(entries, len(entries))]:
        with open("experiment.json", "w") as file:
            json.dump({**record, "calibrations": listed}, file)

        # Every calibration is read even for one run, and those are two thirds of the files.
        one, every = seconds_to_score(1), seconds_to_score(RUNS)
        assert every < 40 * one, (one, every)

named = [{**run, "calibration": f"calibration{RUNS - i}"} for i, run in enumerate(record["runs"])]
with open("experiment.json", "w") as file:
    json.dump({**record, "runs": named, "calibrations": overlapping}, file)
one, every = (seconds_to_score(runs, lambda i: RUNS - i) for runs in [1, RUNS])
assert every < 40 * one, (one, every)
