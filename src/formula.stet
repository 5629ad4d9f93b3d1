// The lab's test: a formula over an experiment's correlations, and what its score has to clear.
import json { Json }
import ./experiment { Experiment, Name, first_repeat }
import ./refusal { refusal }
import ./verdict { Criterion, Margin, Side, Sigmas }

// A coefficient times the correlation of some qubits in one run.
pub data Term { coefficient: F64, run: Text, qubits: List<Size> }

pub data Test is Json {
  name: Name,
  constant: F64 = 0.0,
  terms: List<Term>,
  passes: Side,
  bound: F64,
  margin: Margin,
  drift_sigmas: Sigmas = 5.0,
  crosstalk_sigmas: Sigmas = 5.0,
  excess_sigmas: Sigmas = 5.0,
}

pub fn Test.criterion(self) -> Criterion {
  Criterion { side: @passes, bound: @bound, margin: @margin }
}

// It names one of the experiment's runs, and some of its qubits, each once.
pub spec fn Term.fits(self, record: Experiment) -> Bool {
  (any run in record.runs { run.name == @run }) and @qubits.size > 0 and every j, qubit in @qubits {
    qubit < record.qubits and every i in 0..j { @qubits[i] != qubit }
  }
}

fn problem_with(term: Term, record: Experiment) -> Text? {
  claim (result is none) == term.fits(record)

  if not record.runs.any(run => run.name == term.run) { return "there's no run named {term.run}" }
  if term.qubits.is_empty() { return "it names no qubits" }
  if first_repeat(term.qubits) is some(qubit) { return "qubit {qubit} is named twice" }
  if term.qubits.any(qubit => qubit >= record.qubits) {
    return "the experiment has only qubits 0 to {record.qubits - 1}"
  }

  none
}

pub fn parse(source: [u8], record: Experiment) -> Test {
  claim if succeeds {
    every term in result.terms { term.fits(record) }
  }

  claim if succeeds {
    any term in result.terms { term.coefficient != 0.0 }
  }

  parsed = experiment.decode<Test>(source)
  if parsed.terms.all(term => term.coefficient == 0.0) {
    fail refusal("the formula measures nothing")
  }

  for index, term in parsed.terms {
    if problem_with(term, record) is some(problem) { fail refusal("terms[{index}]: {problem}") }
  }

  parsed
}
