"""What the scripts share: the example's simulator, and a way to score a test."""
import json, os, subprocess, sys

EXAMPLES = os.path.join(os.path.dirname(os.path.abspath(__file__)), "..", "examples")
sys.path.append(EXAMPLES)
import simulate

with open(os.path.join(EXAMPLES, "chsh.json")) as file:
    CHSH = json.load(file)


def sum_of(terms):
    """A test of these (coefficient, run, qubits) terms."""
    return {**CHSH, "terms": [{"coefficient": c, "run": r, "qubits": list(q)} for c, r, q in terms]}


def score(folder, test, **variables):
    with open("test.json", "w") as file:
        json.dump(test, file)
    command = [os.environ["PROGRAM"], "score", folder, "test.json", "--json"]
    done = subprocess.run(command, stdout=subprocess.PIPE, env={**os.environ, **variables})
    report = json.loads(done.stdout)
    assert done.returncode == {"passed": 0, "not_passed": 1, "inconclusive": 3}[report["verdict"]]
    return report
