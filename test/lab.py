"""What the scripts share: the example's simulator, one for groups, and a way to score a test."""
import json, os, resource, subprocess, sys

EXAMPLES = os.path.join(os.path.dirname(os.path.abspath(__file__)), "..", "examples")
sys.path.append(EXAMPLES)
import simulate

with open(os.path.join(EXAMPLES, "chsh.json")) as file:
    CHSH = json.load(file)


def sum_of(terms):
    """A test of these (coefficient, run, qubits) terms."""
    return {**CHSH, "terms": [{"coefficient": c, "run": r, "qubits": list(q)} for c, r, q in terms]}


def score(folder, test, **variables):
    with open("test.json", "w") as file:
        json.dump(test, file)
    command = [os.environ["PROGRAM"], "score", folder, "test.json", "--json"]
    done = subprocess.run(command, stdout=subprocess.PIPE, env={**os.environ, **variables})
    report = json.loads(done.stdout)
    assert done.returncode == {"passed": 0, "not_passed": 1, "inconclusive": 3}[report["verdict"]]
    return report


def cpu_seconds():
    used = resource.getrusage(resource.RUSAGE_CHILDREN)
    return used.ru_utime + used.ru_stime


def write_grouped(folder, errors, groups, copying, runs, shots, calibration_shots):
    """In each group, a qubit copies the reading of the one before it on a share of the shots.
    `runs` has each run's hour and true planes. The calibrations are named 9 and 12, by their hours."""
    os.makedirs(folder, exist_ok=True)
    at = "2027-01-08T{:02}:00:00Z".format

    def write(name, planes, count):
        read = simulate.misread(planes, errors, count)
        for group in groups:
            for a, b in zip(group, group[1:]):
                read[b] ^= (read[a] ^ read[b]) & simulate.coin(copying, count)
        simulate.write_shots(f"{folder}/{name}", read, count)
        return name

    record = {"qubits": len(errors), "read_together": groups, "runs": [], "calibrations": []}
    for name, (hour, planes) in runs.items():
        record["runs"].append(dict(name=name, file=write(name, planes, shots), started=at(hour), ended=at(hour)))

    places = {qubit: place for group in groups for place, qubit in enumerate(group)}
    for hour in [9, 12]:
        entry = dict(name=str(hour), taken=at(hour), valid_from=at(hour), valid_until=at(hour + 2), preparations=[])
        for state in range(2 ** max(map(len, groups))):
            digits = [state >> places.get(qubit, 0) & 1 for qubit in range(len(errors))]
            planes = [digit * (2**calibration_shots - 1) for digit in digits]
            file = write(f"{hour}-{state}", planes, calibration_shots)
            entry["preparations"].append(dict(prepared="".join(map(str, digits)), file=file))
        record["calibrations"].append(entry)

    write_record(folder, record)
    return record


def write_record(folder, record):
    with open(f"{folder}/experiment.json", "w") as file:
        json.dump(record, file)
