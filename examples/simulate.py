"""Writes a made-up CHSH experiment on a noisy Bell pair: simulate.py FOLDER [SHOTS]

A plane is a Python integer here, whose bit n is shot n.
"""
import json, os, random, struct, sys

# For each qubit, how often 0 is read as 1 and how often 1 is read as 0.
ERRORS = [(0.03, 0.09), (0.05, 0.12)]
CORRELATION = 0.66  # The true size of each of the four correlations, so the true score is 2.64.


def coin(chance, shots):
    """A plane in which each bit is 1 with this chance, to 20 binary places."""
    plane, digits = 0, round(chance * 2**20)
    for place in range(20):
        noise = random.getrandbits(shots)
        plane = plane | noise if digits >> place & 1 else plane & noise
    return plane


def misread(planes, errors, shots):
    return [
        plane ^ (~plane & coin(zero, shots)) ^ (plane & coin(one, shots))
        for plane, (zero, one) in zip(planes, errors)
    ]


def write_shots(path, planes, shots):
    with open(path, "wb") as file:
        file.write(b"QSHOTS01" + struct.pack("<QQ", len(planes), shots))
        for plane in planes:
            file.write(plane.to_bytes((shots + 7) // 8, "little"))


def write_experiment(folder, errors, runs, shots, calibration_shots):
    """`runs` has each run's true planes, by its name. Both calibrations see the same `errors`."""
    os.makedirs(folder, exist_ok=True)
    record = {"qubits": len(errors), "runs": [], "calibrations": []}
    for minute, (name, planes) in enumerate(runs.items()):
        write_shots(f"{folder}/{name}.shots", misread(planes, errors, shots), shots)
        record["runs"].append({
            "name": name,
            "file": f"{name}.shots",
            "started": f"2027-01-08T10:{minute:02}:00+11:00",
            "ended": f"2027-01-08T10:{minute:02}:50+11:00",
        })

    for name, hour in [("morning", 9), ("noon", 12)]:
        preparations = []
        for state in [0, 1]:
            planes = [state * (2**calibration_shots - 1)] * len(errors)
            file = f"{name}-{state}.shots"
            write_shots(f"{folder}/{file}", misread(planes, errors, calibration_shots), calibration_shots)
            preparations.append({"prepared": str(state) * len(errors), "file": file})
        record["calibrations"].append({
            "name": name,
            "taken": f"2027-01-08T{hour:02}:00:00+11:00",
            "valid_from": f"2027-01-08T{hour:02}:00:00+11:00",
            "valid_until": f"2027-01-08T{hour + 3:02}:00:00+11:00",
            "preparations": preparations,
        })

    with open(f"{folder}/experiment.json", "w") as file:
        json.dump(record, file, indent=2)


def write_chsh(folder, shots, calibration_shots, correlation=CORRELATION):
    runs = {}
    for name, sign in [("a0b0", 1), ("a0b1", 1), ("a1b0", 1), ("a1b1", -1)]:
        first = random.getrandbits(shots)
        runs[name] = [first, first ^ coin((1 - sign * correlation) / 2, shots)]
    write_experiment(folder, ERRORS, runs, shots, calibration_shots)


if __name__ == "__main__":
    random.seed(1)
    count = int(sys.argv[2]) if len(sys.argv) > 2 else 5_000_000
    write_chsh(sys.argv[1], count, max(count // 5, 1))
