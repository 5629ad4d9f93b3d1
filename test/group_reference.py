#!/usr/bin/env python3
"""Compares scores that use groups with a plain calculation. It takes a lone qubit as a group of one,
solves for the corrected parities by iteration, and finds each slope by nudging its share."""
import collections, functools, itertools, math, random
from lab import HOUR, score, simulate, sum_of, valid, write_grouped, write_record
from plain import mean_and_variance, read_outcomes

random.seed(8)


def states_of(group):
    return list(itertools.product([0, 1], repeat=len(group)))


def sign(group, digits, qubits):
    return (-1) ** sum(digit for qubit, digit in zip(group, digits) if qubit in qubits)


def pooled(preparations, group):
    counts = {state: collections.Counter() for state in states_of(group)}
    for prepared, outcomes in preparations:
        for bits, count in outcomes.items():
            counts[tuple(prepared[q] for q in group)][tuple(bits[q] for q in group)] += count
    return counts


def shares_of(counts):
    return {(state, read): counts[state][read] / counts[state].total() for state in counts for read in counts}


def corrected_parity(group, shares, qubits):
    """What each outcome has to be worth, for every state's mean to be its parity."""
    states = states_of(group)
    worth, parity = dict.fromkeys(states, 0), {state: sign(group, state, qubits) for state in states}
    for _ in range(25):
        for state in states:
            worth[state] += (parity[state] - sum(shares[state, read] * worth[read] for read in states)) / shares[state, state]
    return worth


def plain_run(outcomes, terms, shares):
    """Its value and variance, and its slope for each share of each group."""
    readings = {group: [tuple(bits[q] for q in group) for bits in outcomes] for group in shares}

    @functools.cache
    def column(group, part, nudged):
        # An imaginary nudge gives a slope with no subtraction to lose its digits.
        worth = corrected_parity(group, {at: share + 1e-20j * (at == nudged) for at, share in shares[group].items()}, part)
        return [worth[read] for read in readings[group]], max(map(abs, worth.values()))

    def scored(some_terms, nudges):
        scores, reach = [0] * len(outcomes), 0
        for coefficient, qubits in some_terms:
            parts = [(group, frozenset(group) & frozenset(qubits)) for group in shares]
            columns, sizes = zip(*(column(group, part, nudges.get(group)) for group, part in parts if part))
            scores = [earlier + coefficient * math.prod(row) for earlier, row in zip(scores, zip(*columns))]
            reach += abs(coefficient) * math.prod(sizes)
        return mean_and_variance(list(zip(scores, outcomes.values())), -reach, reach)

    slopes = {}
    for group in shares:
        its_terms = [term for term in terms if set(group) & set(term[1])]
        slopes[group] = {at: scored(its_terms, {group: at})[0].imag / 1e-20 for at in shares[group]}
    return *(number.real for number in scored(terms, {})), slopes


def rate(count, shots):
    return mean_and_variance([(1, count), (0, shots - count)], 0, 1)


def shifts(ours, theirs):
    for state, read in itertools.product(ours, ours):
        (a, of_a), (b, of_b) = (rate(counts[state][read], counts[state].total()) for counts in [ours, theirs])
        yield abs(a - b) / math.sqrt(of_a + of_b)


def gap(qubits, prepared, outcomes, shares):
    predicted = 0
    for group in shares:
        state = tuple(prepared[q] for q in group)
        wrong = sum(shares[group][state, read] for read in states_of(group) if sign(group, read, qubits) != sign(group, state, qubits))
        predicted = predicted * (1 - wrong) + (1 - predicted) * wrong
    odd = sum(count for bits, count in outcomes.items() if sum(bits[q] != prepared[q] for q in qubits) % 2)
    observed, variance = rate(odd, outcomes.total())
    return abs(observed - predicted) / math.sqrt(variance)


def expect(got, expected):
    assert math.isclose(got, expected, rel_tol=1e-8, abs_tol=1e-12), (got, expected)


def check(qubits, groups, shots, terms, naming={}):
    """The runs x and z share a calibration, and `late` has the other, unless `naming` says otherwise."""
    errors = [(random.uniform(0, 0.005), random.uniform(0, 0.01)) for _ in range(qubits)]
    runs = {}
    for name, hour in [("x", 10), ("z", 10), ("late", 13)]:
        sources = [simulate.coin(0.3, shots) for _ in range(2)]
        runs[name] = hour, [random.choice(sources) for _ in range(qubits)]
    record = write_grouped("lab", errors, groups, 0.05, runs, shots, 3001)
    for run in record["runs"]:
        if run["name"] in naming:
            run["calibration"] = naming[run["name"]]
            entry = next(each for each in record["calibrations"] if each["name"] == run["calibration"])
            entry.update(valid(0, 24 * HOUR))
    write_record("lab", record)
    report = score("lab", sum_of(terms))

    sensors = sorted(tuple(sorted(group)) for group in groups)
    sensors += [(q,) for q in range(qubits) if not any(q in group for group in groups)]
    preparations = {
        entry["name"]: [(list(map(int, each["prepared"])), read_outcomes("lab/" + each["file"])) for each in entry["preparations"]]
        for entry in record["calibrations"]
    }
    counts = {(name, group): pooled(preparations[name], group) for name in preparations for group in sensors}

    value = from_shots = 0
    rises, total_slopes = [], collections.defaultdict(collections.Counter)
    for run in report["runs"]:
        own = naming.get(run["name"], "12" if run["name"] == "late" else "9")
        other = "9" if own == "12" else "12"
        mine = [(c, list(named)) for c, name, named in terms if name == run["name"]]
        used = [group for group in sensors if any(set(group) & set(named) for _, named in mine)]
        shares = {group: shares_of(counts[own, group]) for group in used}
        mean, variance, slopes = plain_run(read_outcomes("lab/" + run["name"]), mine, shares)
        value, from_shots = value + mean, from_shots + variance
        for group in used:
            total_slopes[own, group].update(slopes[group])

        assert run.get("read_together") == ([list(group) for group in used if len(group) > 1] or None)
        gaps = [
            gap(named, *each, {group: shares_of(counts[name, group]) for group in used})
            for name in {own, *naming.values()} for each in preparations[name] for _, named in mine
        ]
        expect(run["crosstalk_sigmas"], max(gaps))
        if (run["name"], own) != ("late", "12"):
            expect(run["shift_sigmas"], max(max(shifts(counts[own, group], counts[other, group])) for group in used))
            moved = [(group, at, share) for group in used for at, share in shares_of(counts[other, group]).items()]
            rises.append(sum(slopes[group][at] * (share - shares[group][at]) for group, at, share in moved))

    from_calibration = 0
    for source, slopes in total_slopes.items():
        for state, read_as in counts[source].items():
            counted = [(slopes[state, read], read_as[read]) for read in counts[source]]
            from_calibration += mean_and_variance(counted, min(counted)[0], max(counted)[0])[1]

    expect(report["corrected"]["value"], value)
    expect(report["corrected"]["from_shots"], math.sqrt(from_shots))
    expect(report["corrected"]["from_calibration"], math.sqrt(from_calibration))
    expect(report["drift_allowance"], sum(max(-rise, 0) for rise in rises))
    expect(score("lab", {**sum_of(terms), "passes": "below"})["drift_allowance"], sum(max(rise, 0) for rise in rises))

    def raw(found):
        return found["raw"], [(term["odd"], term["raw"]) for run in found["runs"] for term in run["terms"]]

    write_record("lab", {**record, "read_together": []})
    assert raw(score("lab", sum_of(terms))) == raw(report)


# By outcome, and then by shot over several parts of a file.
check(6, [[4, 1, 3], [5, 0]], 70_001, [(1, "z", [3, 0]), (-0.5, "z", [1, 2, 4]), (2, "x", [4]), (0, "x", [5]), (3, "late", [2])])
check(
    13,
    [[9, 2], [4, 12, 0], [5, 6], [7, 10]],
    270_003,
    [(1, "x", range(13)), (-2, "x", [5, 0]), (0.5, "x", [1, 12]), (1.5, "z", [2, 7]), (-1, "late", [2, 3, 6])],
)

# More qubits in one term than the lookups take at once.
check(70, [[q, q + 35] for q in range(30)], 520, [(1, "x", range(69))] + [(q - 9.5, "z", [q, q + 1]) for q in range(20)])

# Two runs name the calibration that's further away, so x shares its own with `late` and not with z.
check(3, [[0, 2]], 5_003, [(1, "x", [0, 1]), (2, "z", [0, 1, 2]), (-3, "late", [1, 2])], {"z": "12", "late": "9"})
