"""A lab's day of experiments, to time the program on. Its text takes 4.6 GB.

day.py write FOLDER           writes the shots as text, with their experiments and tests
day.py time FOLDER PROGRAM    packs, counts and scores them, and keeps what's printed in FOLDER
"""
import collections, glob, itertools, json, os, random, sys, time

EXAMPLES = os.path.join(os.path.dirname(os.path.abspath(__file__)), "..", "examples")
sys.path.append(EXAMPLES)
from simulate import coin, misread

CALIBRATION_SHOTS = 1_000_000


def write_text(path, planes, shots):
    stride = len(planes) + 1
    text = bytearray(b"\n") * (stride * shots)
    for qubit, plane in enumerate(planes):
        text[qubit::stride] = format(plane, f"0{shots}b").encode()
    with open(path, "wb") as file:
        file.write(text)


def write_experiment(folder, runs, shots, patterns, tests):
    """`runs` has each run's true planes. Each preparation repeats one of `patterns`."""
    os.makedirs(folder, exist_ok=True)
    qubits = len(next(iter(runs.values())))
    errors = [(random.uniform(0.01, 0.1), random.uniform(0.01, 0.1)) for _ in range(qubits)]
    record = {"qubits": qubits, "runs": [], "calibrations": []}
    at = "2027-01-08T{:02}:00:00+11:00".format
    for name, planes in runs.items():
        write_text(f"{folder}/run-{name}.txt", misread(planes, errors, shots), shots)
        record["runs"].append(dict(name=name, file=f"run-{name}.shots", started=at(10), ended=at(11)))

    for name, hour in [("before", 9), ("after", 13)]:
        entry = dict(name=name, taken=at(hour), valid_from=at(hour), valid_until=at(hour + 3))
        entry["preparations"] = []
        for pattern in patterns:
            state = (pattern * qubits)[:qubits]
            planes = [int(digit) * (2**CALIBRATION_SHOTS - 1) for digit in state]
            read = misread(planes, errors, CALIBRATION_SHOTS)
            write_text(f"{folder}/{name}-{pattern}.txt", read, CALIBRATION_SHOTS)
            entry["preparations"].append(dict(prepared=state, file=f"{name}-{pattern}.shots"))
        record["calibrations"].append(entry)

    for name, value in {"experiment": record, **tests}.items():
        with open(f"{folder}/{name}.json", "w") as file:
            json.dump(value, file)


def witness(qubits, pairs):
    terms = [dict(coefficient=-1, run="x", qubits=list(range(qubits)))]
    terms += [dict(coefficient=(1 - qubits) / len(pairs), run="z", qubits=pair) for pair in pairs]
    return dict(name="GHZ", constant=qubits - 1, terms=terms, passes="below", bound=0, margin={"sigmas": 5})


def write(folder):
    random.seed(1)
    shots, runs = 25_000_000, {}
    for name, sign in [("a0b0", 1), ("a0b1", 1), ("a1b0", 1), ("a1b1", -1)]:
        first = random.getrandbits(shots)
        runs[name] = [first, first ^ coin((1 - sign * 0.66) / 2, shots)]
    with open(f"{EXAMPLES}/chsh.json") as file:
        write_experiment(f"{folder}/chsh", runs, shots, ["0", "1", "01", "10"], {"test": json.load(file)})

    shots = 20_000_000
    for qubits, preparations in [(6, 4), (12, 2), (20, 4), (50, 3)]:
        runs = {"x": [random.getrandbits(shots) for _ in range(qubits - 1)] + [0]}
        for plane in runs["x"][:-1]:
            runs["x"][-1] ^= plane
        runs["z"] = [random.getrandbits(shots)] * qubits
        tests = {
            "test-neighbors": witness(qubits, [(q, q + 1) for q in range(qubits - 1)]),
            "test-pairs": witness(qubits, list(itertools.combinations(range(qubits), 2))),
        }
        write_experiment(f"{folder}/ghz{qubits:02}", runs, shots, ["0", "1", "01", "10"][:preparations], tests)


def time_day(folder, program):
    seconds = collections.defaultdict(collections.Counter)

    def run(lab, output, command, *arguments):
        to_output = (os.POSIX_SPAWN_OPEN, 1, output, os.O_WRONLY | os.O_CREAT, 0o644)
        start = time.perf_counter()
        child = os.posix_spawn(program, [program, command, *arguments], os.environ, file_actions=[to_output])
        assert os.waitstatus_to_exitcode(os.waitpid(child, 0)[1]) in (0, 1)
        seconds[os.path.basename(lab)][command] += time.perf_counter() - start

    for path in glob.glob(f"{folder}/*/*.shots") + glob.glob(f"{folder}/*/*.out"):
        os.remove(path)
    os.sync()

    for lab in sorted(glob.glob(f"{folder}/*")):
        with open(f"{lab}/experiment.json") as file:
            qubits = range(json.load(file)["qubits"])
        sets = [",".join(map(str, chosen)) for chosen in [*itertools.combinations(qubits, 2), qubits]]
        for path in sorted(glob.glob(f"{lab}/*.txt")):
            run(lab, os.devnull, "pack", path, "--out", path.removesuffix("txt") + "shots")
        for path in glob.glob(f"{lab}/run-*.shots"):
            run(lab, f"{path}.out", "count", path, *sets)
        for path in glob.glob(f"{lab}/test*.json"):
            run(lab, f"{path}.out", "score", lab, path, "--json")

    seconds["day"] = sum(seconds.values(), collections.Counter())
    for name, parts in seconds.items():
        columns = [f"{command} {1000 * each:7.1f}" for command, each in parts.items()]
        print(f"{name:6}", *columns, f"total {1000 * parts.total():7.1f} ms", sep="  ")


if __name__ == "__main__":
    {"write": write, "time": time_day}[sys.argv[1]](*sys.argv[2:])
