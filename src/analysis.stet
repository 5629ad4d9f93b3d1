// Combines the runs into the test's scores and its verdict.
import ./calibration { Readout }
import ./correction { Slope }
import ./dataset { Dataset }
import ./experiment { Experiment }
import ./formula { Test }
import ./refusal { refusal }
import ./runs { RunResult }
import ./verdict { Score, Verdict }
import ./shot_file

// `corrected` is none unless every run was corrected.
pub type Analysis {
  pub readonly definition: Test,
  pub readonly results: List<RunResult>,
  pub readonly raw: Score,
  pub readonly corrected: Score?,
  pub readonly verdict: Verdict,
}
  claim if @verdict is :passed {
    @corrected is some(score)
      and verdict.clears(
        verdict.Criterion {
          side: @definition.passes,
          bound: @definition.bound,
          margin: @definition.margin,
        },
        score,
      )
  }
  claim if @verdict is :passed {
    every each in @results {
      each.standing is :corrected(used)
        and runs.is_valid_for(used.calibration, each.run)
        and if used.shift is some(shift) { not (shift.sigmas() > @definition.drift_sigmas) }
    }
  }

pub fn has_drifted(run: RunResult, limit: F64) -> Bool {
  run.standing is :corrected(used) and used.shift is some(shift) and shift.sigmas() > limit
}

fn raw_score(constant: F64, results: [RunResult]) -> Score {
  Score {
    value: constant + results.sum(run => run.raw.value),
    shot_variance: results.sum(run => run.raw.shot_variance),
    calibration_variance: 0.0,
  }
}

// How the whole score depends on one qubit's rates in one calibration.
data Dependence { readout: Readout, slope: Slope = Slope {} }

fn Dependence.variance(self) -> F64 {
  @slope.zero * @slope.zero * @readout.zero.variance()
    + @slope.one * @slope.one * @readout.one.variance()
}

fn corrected_score(constant: F64, results: [RunResult]) -> Score? {
  claim (result is not none) == every run in results { run.standing is :corrected(_) }

  // A rate that's off moves every run that it corrects, so the slopes add up before they're
  // squared.
  var value = 0.0, shot_variance = 0.0, dependences = Map<(Text, Size), Dependence>()
  for run in results {
    :corrected(used) = run.standing else return none
    value += used.estimate.value
    shot_variance += used.estimate.shot_variance
    for plane, qubit in run.qubits {
      edit total = dependences.get_or_insert((used.calibration.name, qubit), Dependence {
        readout: used.calibration.readout(qubit),
      })

      total.slope.zero += used.estimate.slopes[plane].zero
      total.slope.one += used.estimate.slopes[plane].one
    }
  }

  calibration_variance = dependences.values().sum(dependence => dependence.variance())
  Score { value: constant + value, shot_variance, calibration_variance }
}

// False if the score overflowed, or if underflow or rounding could have swallowed its uncertainty.
fn is_meaningful(score: Score) -> Bool {
  uncertainty = score.uncertainty()
  uncertainty.is_finite() and uncertainty > 1e-140 and uncertainty > 1e-14 * score.value.abs()
}

fn conclude(definition: Test, take results: List<RunResult>) -> Analysis {
  raw = raw_score(definition.constant, results)
  corrected = corrected_score(definition.constant, results)
  if not is_meaningful(raw) or (corrected is some(score) and not is_meaningful(score)) {
    fail refusal("the formula's numbers are too large or too small to compute with")
  }

  any_drift = results.any(run => has_drifted(run, definition.drift_sigmas))
  Analysis {
    definition,
    results,
    raw,
    corrected,
    verdict: verdict.decide(definition.criterion(), corrected, any_drift),
  }
}

pub fn analyze(folder: Path, record: Experiment, definition: Test) -> Analysis {
  claim never uses correction.factor_for except [runs.factors_for]

  var files = Dataset.new(folder, record.qubits)
  qubits = shot_file.select(definition.terms.map(term => copy term.qubits)).qubits
  calibrations = record.calibrations.map(entry => files.calibrate(entry, qubits))

  var results = List<RunResult>()
  for run in record.runs {
    terms = definition.terms.filter(term => term.run == run.name)
    if terms.is_empty() { continue }
    results.push(runs.measure(files.open(run.file), run, terms, calibrations))
  }

  conclude(definition, results)
}
