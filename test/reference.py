#!/usr/bin/env python3
"""Compares scores with a plain calculation. It inverts each qubit's confusion matrix, goes through
the shots one at a time, and finds the calibrations' effects by nudging the rates."""
import math, random
from lab import score, simulate, sum_of
from plain import mean_and_variance, read_outcomes

random.seed(3)


def share_wrong(outcomes, qubits, state):
    """The share of shots whose parity isn't that of these qubits all in `state`, and its variance."""
    counted = [(sum(outcome[q] != state for q in qubits) % 2, n) for outcome, n in outcomes.items()]
    return mean_and_variance(counted, 0, 1)


def worth_of_readings(zero, one):
    """The row (1, -1) times the inverse of the matrix that takes true states to readings."""
    a, b, c, d = 1 - zero, one, zero, 1 - one
    determinant = a * d - b * c
    return [(d + c) / determinant, (-b - a) / determinant]


def plain_score(runs, terms, rates):
    worth = [worth_of_readings(*pair) for pair in rates]
    value = variance = 0
    for name, outcomes in runs.items():
        mine = [(c, qubits) for c, run, qubits in terms if run == name]
        reach = sum(abs(c) * math.prod(max(map(abs, worth[q])) for q in qubits) for c, qubits in mine)
        counted = [
            (sum(c * math.prod(worth[q][outcome[q]] for q in qubits) for c, qubits in mine), count)
            for outcome, count in outcomes.items()
        ]
        mean, of_mean = mean_and_variance(counted, -reach, reach)
        value, variance = value + mean, variance + of_mean
    return value, variance


def check(qubits, shots, terms):
    errors = [(random.uniform(0, 0.02), random.uniform(0, 0.04)) for _ in range(qubits)]
    states = {}
    for name in ["x", "z"]:
        common = simulate.coin(0.3, shots)
        states[name] = [common ^ simulate.coin(0.01, shots) for _ in range(qubits)]
    simulate.write_experiment("lab", errors, states, shots, 3001)
    report = score("lab", sum_of(terms))

    runs = {name: read_outcomes(f"lab/{name}.shots") for name in states}
    prepared, later = (
        [read_outcomes(f"lab/{name}-{state}.shots") for state in [0, 1]] for name in ["morning", "noon"]
    )
    measured, at_noon = (
        [[share_wrong(shots[state], [q], state) for state in [0, 1]] for q in range(qubits)]
        for shots in [prepared, later]
    )

    def rates(qubit=0, state=0, nudge=0):
        nudged = [[rate for rate, _ in pair] for pair in measured]
        nudged[qubit][state] += nudge
        return nudged

    from_calibration = 0
    for q in range(qubits):
        for state in [0, 1]:
            up, down = (plain_score(runs, terms, rates(q, state, by))[0] for by in [1e-5, -1e-5])
            from_calibration += ((up - down) / 2e-5) ** 2 * measured[q][state][1]

    for kind, (value, from_shots), extra in [
        ("raw", plain_score(runs, terms, [(0, 0)] * qubits), 0),
        ("corrected", plain_score(runs, terms, rates()), from_calibration),
    ]:
        got = report[kind]
        assert math.isclose(got["value"], value, rel_tol=1e-10), (got, value)
        assert math.isclose(got["from_shots"] ** 2, from_shots, rel_tol=1e-10), (got, from_shots)
        assert math.isclose(got["uncertainty"] ** 2, from_shots + extra, rel_tol=1e-7), (got, extra)

    def rise_at_noon(name):
        def value(step):
            moved = [
                [ours + step * (theirs - ours) for (ours, _), (theirs, _) in zip(*pair)]
                for pair in zip(measured, at_noon)
            ]
            return plain_score({name: runs[name]}, terms, moved)[0]

        return (value(1e-3) - value(-1e-3)) / 2e-3

    rises = [rise_at_noon(name) for name in runs]
    for side, sign in [("above", -1), ("below", 1)]:
        got = score("lab", {**sum_of(terms), "passes": side})
        allowance = sum(max(sign * rise, 0) for rise in rises)
        assert math.isclose(got["drift_allowance"], allowance, rel_tol=1e-6), (got, allowance)
        assert math.isclose(got["required"], 5 * got["corrected"]["uncertainty"] + allowance, rel_tol=1e-6)

    def gap(term, state):
        predicted = 0
        for q in term:
            rate = measured[q][state][0]
            predicted = predicted * (1 - rate) + (1 - predicted) * rate
        observed, variance = share_wrong(prepared[state], term, state)
        return abs(observed - predicted) / math.sqrt(variance)

    for run in report["runs"]:
        largest = max(gap(term["qubits"], state) for term in run["terms"] for state in [0, 1])
        assert math.isclose(run["crosstalk_sigmas"], largest, rel_tol=1e-8), (run, largest)
        for term in run["terms"]:
            outcomes = runs[run["name"]].items()
            assert term["odd"] == sum(n for bits, n in outcomes if sum(bits[q] for q in term["qubits"]) % 2)


# The second and third are on either side of the switch to scoring each shot. All take several blocks.
check(4, 600_001, [(1, "z", [3, 1]), (-0.5, "z", [1]), (2, "x", [0, 1, 3])])
for qubits in [13, 14]:
    check(qubits, 140_003, [(1, "x", range(qubits)), (0.5, "z", [2, 9]), (-2, "x", [5, 0])])

# Every pair of 15 qubits, and a chain with a term over all of them.
pairs = [(0.1, "z", [a, b]) for a in range(15) for b in range(a)]
check(15, 3_003, pairs + [(q - 4.5, "x", [q, q + 1]) for q in range(14)] + [(3, "x", range(15))])
