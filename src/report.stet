// An analysis as a person reads it.
import printf
import unicode
import ./analysis { Analysis, has_crosstalk, has_drifted, is_impossible }
import ./calibration { Flaw, Rate }
import ./drift { Shift }
import ./formula { Test }
import ./parity
import ./runs { Correction, RunResult }
import ./sensors { Group }
import ./verdict { Score }

pub fn text(found: Analysis) -> Text {
  sections = [
    "Test: {printf.replace_control_chars(found.definition.name)}\n",
    terms_table(found.results),
    runs_table(found),
    rates_table(found.results),
    groups_table(found.results),
    scores_table(found),
    "{found.verdict.words}: {reason(found)}\n",
  ]
  sections.filter(section => not section.is_empty()).join("\n")
}

fn qubits_text(qubits: [Size]) -> Text { qubits.map(qubit => "{qubit}").join(",") }

fn state_text(group: Group, state: Int) -> Text { state.to_radix(2, group.size) }

fn terms_table(results: [RunResult]) -> Text {
  var rows: List<List<Text>> = [
    ["run", "qubits", "coefficient", "shots", "odd", "raw", "corrected"],
  ]
  for each in results {
    for i, term in each.terms {
      rows.push([
        each.run.name,
        qubits_text(term.qubits),
        "{term.coefficient}",
        "{each.shots}",
        "{each.odd[i]}",
        parity.correlation(each.odd[i], each.shots).to_fixed(6),
        if each.standing is :corrected(used) {
          used.estimate.correlations[i].to_fixed(6)
        } else {
          "-"
        },
      ])
    }
  }

  unicode.format_table(rows, [:left, :left, :right, :right, :right, :right, :right])
}

fn runs_table(found: Analysis) -> Text {
  var rows: List<List<Text>> = [["run", "calibration", "readout"]]
  for at, each in found.results {
    rows.push(match each.standing {
      :corrected(used) => [
        each.run.name,
        used.calibration.name,
        readout_note(each, used, found.excesses[at], found.definition),
      ]
      :no_valid_calibration if each.run.calibration is some(name) => [
        each.run.name,
        name,
        "not valid for the whole run",
      ]
      :no_valid_calibration => [each.run.name, "-", "no calibration is valid for the whole run"]
      :unusable(name, flaw) => [each.run.name, name, "unusable: {flaw_text(flaw)}"]
    })
  }

  unicode.format_table(rows, [])
}

fn flaw_text(flaw: Flaw) -> Text {
  match flaw {
    :qubit(qubit) => "it doesn't clearly tell qubit {qubit}'s 0 from its 1"
    :group(group, state) =>
      "it doesn't clearly read group {qubits_text(group)}'s {state_text(group, state)}"
  }
}

fn reading_text(shift: Shift) -> Text {
  match shift.reading {
    :qubit(qubit) => "qubit {qubit}'s {shift.prepared} is misread"
    :group(group, outcome) => "group {qubits_text(group)}'s {state_text(group, shift.prepared)} is read as {state_text(group, outcome)}"
  }
}

fn readout_note(run: RunResult, used: Correction, excess: F64?, definition: Test) -> Text {
  if used.drift.shift is some(shift) and has_drifted(run, definition.drift_sigmas) {
    return "drifted by {shift.sigmas().to_fixed(1)} sigma: {reading_text(shift)} at {shift.used.value().to_fixed(6)}, but at {shift.other.value().to_fixed(6)} in {shift.against}"
  }

  if has_crosstalk(run, definition.crosstalk_sigmas) {
    (gap, source) = (used.crosstalk.gap, used.crosstalk.calibration)
    of_other = if source == used.calibration.name { "" } else { " of {source}" }
    return "crosstalk of {gap.sigmas.to_fixed(1)} sigma: qubits {qubits_text(gap.qubits)} in preparation {gap.prepared}{of_other}"
  }

  if excess is some(sigmas) and is_impossible(excess, definition.excess_sigmas) {
    return "impossible: {sigmas.to_fixed(1)} sigma beyond what its terms can reach"
  }

  shift =
    used.drift.shift else return "not checked for drift: no other calibration is next to the run"
  if used.drift.full.is_empty() {
    return "not checked for drift: only thin calibrations are next to the run"
  }

  "steady: the largest shift is {shift.sigmas().to_fixed(1)} sigma, against {shift.against}"
}

// The error rates that the corrections used.
fn rates_table(results: [RunResult]) -> Text {
  var rows = Map<(Text, Size), List<Text>>()
  for each in results {
    :corrected(used) = each.standing else continue
    for qubit in each.sensors.singles {
      readout = used.calibration.readout(qubit)
      name = used.calibration.name
      rows[(name, qubit)] = [name, "{qubit}", rate_text(readout.zero), rate_text(readout.one)]
    }
  }

  if rows.is_empty() { return "" }
  heading: List<Text> = ["calibration", "qubit", "0 read as 1", "1 read as 0"]
  unicode.format_table([heading] + rows.values(), [])
}

// How often each state is misread, in the groups that the corrections used.
fn groups_table(results: [RunResult]) -> Text {
  var rows = Map<(Text, Group, Size), List<Text>>()
  for each in results {
    :corrected(used) = each.standing else continue
    name = used.calibration.name
    for group in each.sensors.groups {
      for state, prepared in used.calibration.group_readout(group).tallies {
        tally = prepared else panic("a usable calibration has every state")
        misread = Rate { errors: tally.shots - tally.shares[state].errors, shots: tally.shots }
        rows[(name, group, state)] = [
          name,
          qubits_text(group),
          state_text(group, state),
          rate_text(misread),
        ]
      }
    }
  }

  if rows.is_empty() { return "" }
  heading: List<Text> = ["calibration", "group", "prepared", "misread"]
  unicode.format_table([heading] + rows.values(), [])
}

// Enough decimal places to show two digits of an uncertainty.
fn places_for(uncertainty: F64) -> Int {
  (1.0 - uncertainty.log10().floor()).to_int_clamped(0, 100)
}

fn with_uncertainty(value: F64, uncertainty: F64) -> Text {
  places = places_for(uncertainty)
  "{value.to_fixed(places)} ± {uncertainty.to_fixed(places)}"
}

fn rate_text(rate: Rate) -> Text { with_uncertainty(rate.value(), rate.variance().sqrt()) }

fn corrected_text(corrected: Score?) -> Text {
  score = corrected else return "-"
  places = places_for(score.uncertainty())
  shots = score.shot_variance.sqrt().to_fixed(places)
  calibration = score.calibration_variance.sqrt().to_fixed(places)
  "{with_uncertainty(score.value, score.uncertainty())} (shots {shots}, calibration {calibration})"
}

fn scores_table(found: Analysis) -> Text {
  criterion = found.definition.criterion()
  extra = if criterion.margin.absolute > 0.0 { " + {criterion.margin.absolute}" } else { "" }
  var rows: List<List<Text>> = [
    ["raw score", with_uncertainty(found.raw.value, found.raw.uncertainty())],
    ["corrected score", corrected_text(found.corrected)],
  ]
  if found.corrected is some(score) and score.drift_allowance > 0.0 {
    rows.push(["drift allowance", score.drift_allowance.to_fixed(places_for(score.uncertainty()))])
  }

  rows.push([
    "to pass",
    "{criterion.side.name} {criterion.bound} by {criterion.margin.sigmas} sigma{extra}",
  ])
  unicode.format_table(rows, [])
}

fn reason(found: Analysis) -> Text {
  score = found.corrected else return "a run has no calibration that can correct it"
  if found.verdict is :inconclusive {
    if found.results.any(run => has_drifted(run, found.definition.drift_sigmas)) {
      return "the readout drifted"
    }

    any_crosstalk = found.results.any(run => has_crosstalk(run, found.definition.crosstalk_sigmas))
    return if any_crosstalk { "the readout has crosstalk" } else { "a run is impossible" }
  }

  criterion = found.definition.criterion()
  clearance = criterion.clearance(score)
  if clearance <= 0.0 {
    return "the corrected score isn't {criterion.side.name} the bound"
  }

  // A near miss gets more places, so that it doesn't read as a tie.
  required = criterion.required(score)
  var places = places_for(score.uncertainty())
  while places < 100
      and clearance < required
      and clearance.to_fixed(places) == required.to_fixed(places) {
    places += 1
  }

  "the corrected score clears the bound by {clearance.to_fixed(places)}, and needs {required.to_fixed(places)}"
}
