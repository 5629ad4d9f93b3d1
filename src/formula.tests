import ./helpers { experiment_json, witness_json }
import ./refusal { Refusal }

fn complaint(original: Str, replacement: Str) -> Text {
  source = witness_json.replace(original, replacement)
  _ = parse(source, experiment.parse(experiment_json)) catch Refusal(e) { return e.message }
  "accepted"
}

test "a test gives its criterion" {
  witness = parse(witness_json, experiment.parse(experiment_json))
  expect witness.criterion()
    == Criterion { side: :below, bound: 0.0, margin: Margin { sigmas: 5.0, absolute: 0.0 } }
}

expect parse(witness_json, experiment.parse(experiment_json)).drift_sigmas == 5.0

expect parse(witness_json, experiment.parse(experiment_json)).crosstalk_sigmas == 5.0

test "a term has to fit the experiment" {
  expect complaint(`"xx"`, `"yy"`) == "terms[1]: there's no run named yy"
  expect complaint("[0, 1]", "[]") == "terms[0]: it names no qubits"
  expect complaint("[0, 1]", "[1, 1]") == "terms[0]: qubit 1 is named twice"
  expect complaint("[0, 1]", "[0, 2]") == "terms[0]: the experiment has only qubits 0 to 1"
  expect complaint("-1", "0") == "the formula measures nothing"
}

test "a margin can't be left out, misspelled or negative" {
  expect complaint(`, "margin": {"sigmas": 5}`, "").contains("margin")
  expect complaint(`"sigmas": 5`, each(`"sigmas": 0`, `"sigmas": -5`)).contains("more than 0")
  expect complaint(`"sigmas": 5`, `"sigmas": 5, "absolute": -1`).contains("can't be negative")
  expect complaint(`"sigmas": 5`, `"sigmas": 5, "absolut": 1`).contains("absolut")
}

test "a number has to be finite" {
  expect complaint(`"bound": 0`, each(`"bound": 1e999`, `"bound": "NaN"`)).contains("bound")
}
