// An analysis as a person reads it.
import printf
import unicode
import ./analysis { Analysis }
import ./assessment { Assessment }
import ./calibration { Flaw, Rate }
import ./drift { Shift }
import ./parity
import ./runs { Correction }
import ./sensors { Group }
import ./verdict { Score }

pub fn text(found: Analysis) -> Text {
  sections = [
    "Test: {printf.replace_control_chars(found.definition.name)}\n",
    terms_table(found.runs),
    runs_table(found.runs),
    rates_table(found.runs),
    groups_table(found.runs),
    scores_table(found),
    "{found.verdict.words}: {reason(found)}\n",
  ]
  sections.filter(section => not section.is_empty()).join("\n")
}

fn qubits_text(qubits: [Size]) -> Text { qubits.map(qubit => "{qubit}").join(",") }

fn state_text(group: Group, state: Int) -> Text { state.to_radix(2, group.size) }

fn terms_table(runs: [Assessment]) -> Text {
  var rows: List<List<Text>> = [
    ["run", "qubits", "coefficient", "shots", "odd", "raw", "corrected"],
  ]
  for run in runs {
    each = run.measured
    for i, term in each.terms {
      rows.push([
        each.run.name,
        qubits_text(term.qubits),
        "{term.coefficient}",
        "{each.shots}",
        "{each.odd[i]}",
        parity.correlation(each.odd[i], each.shots).to_fixed(6),
        if each.standing is :corrected(used) {
          used.estimate.correlations[i].to_fixed(6)
        } else {
          "-"
        },
      ])
    }
  }

  unicode.format_table(rows, [:left, :left, :right, :right, :right, :right, :right])
}

fn runs_table(runs: [Assessment]) -> Text {
  var rows: List<List<Text>> = [["run", "calibration", "readout"]]
  for run in runs {
    each = run.measured
    rows.push(match each.standing {
      :corrected(used) => [each.run.name, used.calibration.name, readout_note(run, used)]
      :no_valid_calibration if each.run.calibration is some(name) => [
        each.run.name,
        name,
        "not valid for the whole run",
      ]
      :no_valid_calibration => [each.run.name, "-", "no calibration is valid for the whole run"]
      :unusable(name, flaw) => [each.run.name, name, "unusable: {flaw_text(flaw)}"]
    })
  }

  unicode.format_table(rows, [])
}

fn flaw_text(flaw: Flaw) -> Text {
  match flaw {
    :qubit(qubit) => "it doesn't clearly tell qubit {qubit}'s 0 from its 1"
    :group(group, state) =>
      "it doesn't clearly read group {qubits_text(group)}'s {state_text(group, state)}"
  }
}

fn reading_text(shift: Shift) -> Text {
  match shift.reading {
    :qubit(qubit) => "qubit {qubit}'s {shift.prepared} is misread"
    :group(group, outcome) => "group {qubits_text(group)}'s {state_text(group, shift.prepared)} is read as {state_text(group, outcome)}"
  }
}

fn readout_note(run: Assessment, used: Correction) -> Text {
  match (run.status, used.drift.shift, run.excess) {
    (:drifted, some(shift), _) => "drifted by {shift.sigmas().to_fixed(1)} sigma: {reading_text(shift)} at {shift.used.value().to_fixed(6)}, but at {shift.other.value().to_fixed(6)} in {shift.against}"
    (:crosstalk, _, _) => crosstalk_note(used)
    (:impossible, _, some(sigmas)) =>
      "impossible: {sigmas.to_fixed(1)} sigma beyond what its terms can reach"
    (:unchecked, none, _) => "not checked for drift: no other calibration is next to the run"
    (:unchecked, some(_), _) => "not checked for drift: only thin calibrations are next to the run"
    (:steady, some(shift), _) =>
      "steady: the largest shift is {shift.sigmas().to_fixed(1)} sigma, against {shift.against}"
    else => panic("a corrected run has the numbers that its status went by")
  }
}

fn crosstalk_note(used: Correction) -> Text {
  (gap, source) = (used.crosstalk.gap, used.crosstalk.calibration)
  of_other = if source == used.calibration.name { "" } else { " of {source}" }
  "crosstalk of {gap.sigmas.to_fixed(1)} sigma: qubits {qubits_text(gap.qubits)} in preparation {gap.prepared}{of_other}"
}

// The error rates that the corrections used.
fn rates_table(runs: [Assessment]) -> Text {
  var rows = Map<(Text, Size), List<Text>>()
  for run in runs {
    each = run.measured
    :corrected(used) = each.standing else continue
    for qubit in each.sensors.singles {
      readout = used.calibration.readout(qubit)
      name = used.calibration.name
      rows[(name, qubit)] = [name, "{qubit}", rate_text(readout.zero), rate_text(readout.one)]
    }
  }

  if rows.is_empty() { return "" }
  heading: List<Text> = ["calibration", "qubit", "0 read as 1", "1 read as 0"]
  unicode.format_table([heading] + rows.values(), [])
}

// How often each state is misread, in the groups that the corrections used.
fn groups_table(runs: [Assessment]) -> Text {
  var rows = Map<(Text, Group, Size), List<Text>>()
  for run in runs {
    each = run.measured
    :corrected(used) = each.standing else continue
    name = used.calibration.name
    for group in each.sensors.groups {
      for state, prepared in used.calibration.group_readout(group).states {
        of_state = prepared else panic("a usable calibration has every state")
        misread = Rate {
          count: of_state.shots - of_state.shares[state].count,
          shots: of_state.shots,
        }

        rows[(name, group, state)] = [
          name,
          qubits_text(group),
          state_text(group, state),
          rate_text(misread),
        ]
      }
    }
  }

  if rows.is_empty() { return "" }
  heading: List<Text> = ["calibration", "group", "prepared", "misread"]
  unicode.format_table([heading] + rows.values(), [])
}

// Enough decimal places to show two digits of an uncertainty.
fn places_for(uncertainty: F64) -> Int {
  (1.0 - uncertainty.log10().floor()).to_int_clamped(0, 100)
}

fn with_uncertainty(value: F64, uncertainty: F64) -> Text {
  places = places_for(uncertainty)
  "{value.to_fixed(places)} ± {uncertainty.to_fixed(places)}"
}

fn rate_text(rate: Rate) -> Text { with_uncertainty(rate.value(), rate.variance().sqrt()) }

fn corrected_text(corrected: Score?) -> Text {
  score = corrected else return "-"
  places = places_for(score.uncertainty())
  shots = score.shot_variance.sqrt().to_fixed(places)
  calibration = score.calibration_variance.sqrt().to_fixed(places)
  "{with_uncertainty(score.value, score.uncertainty())} (shots {shots}, calibration {calibration})"
}

fn scores_table(found: Analysis) -> Text {
  criterion = found.definition.criterion()
  extra = if criterion.margin.absolute > 0.0 { " + {criterion.margin.absolute}" } else { "" }
  var rows: List<List<Text>> = [
    ["raw score", with_uncertainty(found.raw.value, found.raw.uncertainty())],
    ["corrected score", corrected_text(found.corrected)],
  ]
  if found.corrected is some(score) and score.drift_allowance > 0.0 {
    rows.push(["drift allowance", score.drift_allowance.to_fixed(places_for(score.uncertainty()))])
  }

  rows.push([
    "to pass",
    "{criterion.side.name} {criterion.bound} by {criterion.margin.sigmas} sigma{extra}",
  ])
  unicode.format_table(rows, [])
}

fn reason(found: Analysis) -> Text {
  if assessment.first_obstacle(found.runs) is some(obstacle) { return obstacle }

  score = found.corrected else panic("a run that wasn't corrected is an obstacle")
  criterion = found.definition.criterion()
  clearance = criterion.clearance(score)
  if clearance <= 0.0 {
    return "the corrected score isn't {criterion.side.name} the bound"
  }

  // A near miss gets more places, so that it doesn't read as a tie.
  required = criterion.required(score)
  var places = places_for(score.uncertainty())
  while places < 100
      and clearance < required
      and clearance.to_fixed(places) == required.to_fixed(places) {
    places += 1
  }

  "the corrected score clears the bound by {clearance.to_fixed(places)}, and needs {required.to_fixed(places)}"
}
