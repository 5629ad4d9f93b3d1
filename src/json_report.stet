// An analysis as a script reads it, with no number rounded.
import json { Json }
import ./analysis { Analysis }
import ./assessment { Assessment, Status }
import ./parity
import ./sensors { Group }
import ./verdict { Score, Verdict }

data Report {
  name: Text,
  verdict: Verdict,
  raw: ScoreReport,
  corrected: ScoreReport?,
  clearance: F64?,
  required: F64?,
  drift_allowance: F64?,
  runs: List<RunReport>,
}

Report is Json

data ScoreReport { value: F64, uncertainty: F64, from_shots: F64, from_calibration: F64 }

data RunReport {
  name: Text,
  shots: Int,
  status: Status,
  calibration: Text?,
  shift_sigmas: F64?,
  crosstalk_sigmas: F64?,
  read_together: List<Group>?,
  terms: List<TermReport>,
}

data TermReport { qubits: List<Size>, coefficient: F64, odd: Int, raw: F64, corrected: F64? }

fn score_report(score: Score) -> ScoreReport {
  ScoreReport {
    value: score.value,
    uncertainty: score.uncertainty(),
    from_shots: score.shot_variance.sqrt(),
    from_calibration: score.calibration_variance.sqrt(),
  }
}

fn run_report(assessed: Assessment) -> RunReport {
  each = assessed.measured
  correction = if each.standing is :corrected(used) { some(used) } else { none }
  RunReport {
    name: each.run.name,
    shots: each.shots,
    status: assessed.status,
    calibration: correction?.calibration.name,
    shift_sigmas: correction?.drift.shift?.sigmas(),
    crosstalk_sigmas: correction?.crosstalk.gap.sigmas,
    read_together: if each.sensors.groups.is_empty() { none } else { each.sensors.groups },
    terms: List.filled_by(each.terms.size, i => TermReport {
      qubits: each.terms[i].qubits,
      coefficient: each.terms[i].coefficient,
      odd: each.odd[i],
      raw: parity.correlation(each.odd[i], each.shots),
      corrected: correction.map(used => used.estimate.correlations[i]),
    }),
  }
}

pub fn text(found: Analysis) -> Text {
  criterion = found.definition.criterion()
  report = Report {
    name: found.definition.name,
    verdict: found.verdict,
    raw: score_report(found.raw),
    corrected: found.corrected.map(score_report),
    clearance: found.corrected.map(score => criterion.clearance(score)),
    required: found.corrected.map(score => criterion.required(score)),
    drift_allowance: found.corrected.map(score => score.drift_allowance),
    runs: found.runs.map(run_report),
  }

  json.pretty(json.encode(report)) + "\n"
}
