"""What the scripts share: a way to build an experiment from the example's simulator, and to score it."""
import calendar, json, os, resource, subprocess, sys, time

EXAMPLES = os.path.join(os.path.dirname(os.path.abspath(__file__)), "..", "examples")
sys.path.append(EXAMPLES)
import simulate

with open(os.path.join(EXAMPLES, "chsh.json")) as file:
    CHSH = json.load(file)

HOUR = 3600


def at(seconds):
    """A time as a record writes it. The scripts' times are in seconds from one midnight."""
    return time.strftime("%Y-%m-%dT%H:%M:%SZ", time.gmtime(calendar.timegm((2027, 1, 8, 0, 0, 0)) + seconds))


def valid(start, end):
    return dict(valid_from=at(start), valid_until=at(end))


def planes_of(state, shots):
    """Every shot is in this state, such as "01"."""
    return [int(digit) * (2**shots - 1) for digit in state]


def perfect_readout(planes, shots):
    return planes


def noisy_readout(errors, groups, copying):
    """In each group, a qubit also copies the reading of the one before it on a share of the shots."""

    def readout(planes, shots):
        read = simulate.misread(planes, errors, shots)
        for group in groups:
            for a, b in zip(group, group[1:]):
                read[b] ^= (read[a] ^ read[b]) & simulate.coin(copying, shots)
        return read

    return readout


class Lab:
    """Writes shot files in a folder, and returns their entries for a record. A readout takes the
    true planes and the number of shots, and gives the planes that are read."""

    def __init__(self, folder=".", readout=perfect_readout):
        os.makedirs(folder, exist_ok=True)
        self.folder, self.readout = folder, readout

    def write(self, name, planes, shots):
        simulate.write_shots(f"{self.folder}/{name}", self.readout(planes, shots), shots)
        return name

    def run(self, name, planes, shots, started, seconds=0):
        return dict(name=name, file=self.write(name, planes, shots), started=at(started), ended=at(started + seconds))

    def calibration(self, name, states, shots, taken, validity):
        """`validity` is what `valid` returns. Each of `states` gets a file, even if it's repeated."""
        preparations = [
            dict(prepared=state, file=self.write(f"{name}-{i}", planes_of(state, shots), shots))
            for i, state in enumerate(states)
        ]
        return dict(name=name, taken=at(taken), **validity, preparations=preparations)


def write_record(folder, record):
    with open(f"{folder}/experiment.json", "w") as file:
        json.dump(record, file)


def write_grouped(folder, errors, groups, copying, runs, shots, calibration_shots):
    """`runs` has each run's hour and true planes. The calibrations are named 9 and 12, by their hours,
    and prepare every state of each group."""
    lab = Lab(folder, noisy_readout(errors, groups, copying))
    places = {qubit: place for group in groups for place, qubit in enumerate(group)}
    states = [
        "".join(str(state >> places.get(qubit, 0) & 1) for qubit in range(len(errors)))
        for state in range(2 ** max(map(len, groups)))
    ]
    record = dict(
        qubits=len(errors),
        read_together=groups,
        runs=[lab.run(name, planes, shots, hour * HOUR) for name, (hour, planes) in runs.items()],
        calibrations=[
            lab.calibration(str(hour), states, calibration_shots, hour * HOUR, valid(hour * HOUR, (hour + 2) * HOUR))
            for hour in [9, 12]
        ],
    )
    write_record(folder, record)
    return record


def sum_of(terms):
    """A test of these (coefficient, run, qubits) terms."""
    return {**CHSH, "terms": [{"coefficient": c, "run": r, "qubits": list(q)} for c, r, q in terms]}


def score(folder, test, **variables):
    with open("test.json", "w") as file:
        json.dump(test, file)
    command = [os.environ["PROGRAM"], "score", folder, "test.json", "--json"]
    done = subprocess.run(command, stdout=subprocess.PIPE, env={**os.environ, **variables})
    report = json.loads(done.stdout)
    assert done.returncode == {"passed": 0, "not_passed": 1, "inconclusive": 3}[report["verdict"]]
    return report


def cpu_seconds():
    used = resource.getrusage(resource.RUSAGE_CHILDREN)
    return used.ru_utime + used.ru_stime


def seconds_to_score(record, terms, nearest):
    """Also checks that each term's run is steady, and got the calibration that it names, or else the
    one that `nearest` gives for its name. Each run has one term, and they're in the record's order."""
    write_record(".", record)
    start = cpu_seconds()
    report = score(".", sum_of(terms))
    expected = [(run.get("calibration", nearest(run["name"])), "steady") for run in record["runs"][: len(terms)]]
    assert [(run["calibration"], run["status"]) for run in report["runs"]] == expected
    return cpu_seconds() - start
