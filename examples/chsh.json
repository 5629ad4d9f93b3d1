{
  "name": "CHSH",
  "terms": [
    {"coefficient": 1, "run": "a0b0", "qubits": [0, 1]},
    {"coefficient": 1, "run": "a0b1", "qubits": [0, 1]},
    {"coefficient": 1, "run": "a1b0", "qubits": [0, 1]},
    {"coefficient": -1, "run": "a1b1", "qubits": [0, 1]}
  ],
  "passes": "above",
  "bound": 2,
  "margin": {"sigmas": 5}
}
