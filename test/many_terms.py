#!/usr/bin/env python3
"""Scores GHZ fidelities of tens of thousands of terms, and checks that it takes about as long as
counting their parities."""
import functools, itertools, operator, os, random, subprocess
from lab import Lab, cpu_seconds, score, sum_of, valid, write_record

random.seed(12)


def misread(planes, shots):
    """One reading in 64 is wrong."""
    return [plane ^ functools.reduce(operator.and_, (random.getrandbits(shots) for _ in range(6))) for plane in planes]


def write_ghz(qubits, shots, group_size):
    """Its calibration prepares every state of groups of this many neighbors."""
    lab = Lab(readout=misread)
    states = ["".join(digits * qubits)[:qubits] for digits in itertools.product("01", repeat=group_size)]
    calibration = lab.calibration("morning", states, 200_000, 0, valid(0, 0))
    run = lab.run("z", [random.getrandbits(shots)] * qubits, shots, 0)
    return dict(qubits=qubits, runs=[run], calibrations=[calibration])


def even_sets(qubits):
    return [chosen for size in range(2, qubits + 1, 2) for chosen in itertools.combinations(range(qubits), size)]


def check(record, groups, terms):
    """Each set of an even number of a GHZ state's qubits has a correlation of 1."""
    start = cpu_seconds()
    odd = []
    for at in range(0, len(terms), 20_000):
        sets = [",".join(map(str, chosen)) for _, chosen in terms[at : at + 20_000]]
        rows = subprocess.check_output([os.environ["PROGRAM"], "count", "z", *sets]).splitlines()
        odd += [int(row.split()[3]) for row in rows[1:]]

    counted = cpu_seconds()
    write_record(".", {**record, "read_together": groups})
    report = score(".", sum_of((coefficient, "z", chosen) for coefficient, chosen in terms))
    to_count, to_score = counted - start, cpu_seconds() - counted
    assert to_score < 10 * to_count, (to_count, to_score)

    corrected = report["corrected"]
    assert abs(corrected["value"] - sum(coefficient for coefficient, _ in terms)) < 4 * corrected["uncertainty"], corrected
    assert [term["odd"] for term in report["runs"][0]["terms"]] == odd


sixteen = write_ghz(16, 20_000_000, 2)
for groups in [[], [[q, q + 1] for q in range(0, 16, 2)]]:
    check(sixteen, groups, [(2**-15, chosen) for chosen in even_sets(16)])

# Nor should it matter just how many qubits there are, how they're grouped, or which terms they have.
for qubits, share in [(11, 1), (13, 1), (14, 0.5), (15, 0.1), (16, 0.02), (17, 0.5), (18, 0.1)]:
    size = random.choice([2, 3])
    record = write_ghz(qubits, 4_000_003, size)
    groups = [list(range(first, first + size)) for first in range(0, qubits - size + 1, size)]
    sets = even_sets(qubits)
    terms = [(random.uniform(-1, 2), random.sample(chosen, len(chosen))) for chosen in random.sample(sets, int(share * len(sets)))]
    for count in [0, len(groups) - 1]:
        check(record, random.sample(groups, count), terms)
