// Measures one run's terms, and corrects them if a calibration allows it.
import ./calibration { Calibration, Flaw, Period }
import ./correction { Estimate, Factor, Mean }
import ./crosstalk { Finding }
import ./drift { Comparison, Peaks }
import ./experiment { Run }
import ./formula { Term }
import ./group_correction
import ./group_scores
import ./measuring
import ./method
import ./sensors { Group, Sensors }
import ./shot_by_shot { odd_in_file }
import ./shot_file { ShotFile }

pub data Correction {
  calibration: Calibration,
  estimate: Estimate,
  drift: Comparison,
  crosstalk: Finding,
}

pub type Standing =
  | corrected(Correction)
  | no_valid_calibration
  | unusable(calibration: Text, flaw: Flaw)

// `odd` and a correction's correlations follow `terms`, and its slopes follow `sensors`.
pub type RunResult {
  pub readonly run: Run,
  pub readonly shots: Size,
  pub readonly terms: List<Term>,
  pub readonly sensors: Sensors,
  pub readonly odd: List<Int>,
  pub readonly raw: Mean,
  pub readonly standing: Standing,
}
  claim if @standing is :corrected(used) { method.is_open_to(used.calibration, @run) }
  claim every qubit: Size {
    @sensors.singles.has(qubit)
      == (names(@terms, qubit) and not any group in @sensors.groups { group.has(qubit) })
  }

spec fn names(terms: [Term], qubit: Size) -> Bool {
  any term in terms { term.qubits.has(qubit) }
}

// Of the experiment's groups, it uses just those that one of its terms names a qubit of.
pub spec fn RunResult.has_its_groups(self, read_together: [Group]) -> Bool {
  every group: Group {
    @sensors.groups.has(group)
      == (read_together.has(group) and any qubit in group { names(@terms, qubit) })
  }
}

// What the calibrations show for a run that has one of its own, whose place is `own`.
pub data Evidence { own: Size, crosstalk: Finding }

pub spec fn is_evidence_for(
  evidence: Evidence?,
  calibrations: [Calibration],
  run: Run,
  terms: [Term],
) -> Bool {
  method.is_place_of_own(evidence?.own, calibrations, run)
    and if evidence is some(found) {
      method.is_crosstalk(found.crosstalk, calibrations, run, terms)
    }
}

// Each term's count is what going through the file's shots one at a time gives.
pub spec fn RunResult.has_counts_of(self, file: ShotFile) -> Bool {
  @shots == file.header.shots and @odd.size == @terms.size and every contents: List<u8> {
    every i, term in @terms {
      if file.holds(contents) { @odd[i] == odd_in_file(contents, @shots, term.qubits) }
    }
  }
}

// Of the valid ones of these calibrations, the run got the one that it names, or the nearest if it
// names none. It was corrected if that's usable for all of its sensors, and then it was compared
// with those next to it, and has the largest gap of all the valid ones.
pub spec fn RunResult.was_judged_by(self, calibrations: [Calibration]) -> Bool {
  period = Period { from: @run.started, until: @run.ended }
  match @standing {
    :corrected(used) => any at, chosen in calibrations {
      identical(chosen, used.calibration)
        and method.is_own(chosen, calibrations, @run)
        and method.is_usable_for_all(chosen, @sensors)
        and used.drift.is_of(calibrations, at, period, @sensors)
        and method.is_crosstalk(used.crosstalk, calibrations, @run, @terms)
    }
    :no_valid_calibration => every each in calibrations { not method.is_open_to(each, @run) }
    :unusable(name, flaw) => any chosen in calibrations {
      chosen.name == name
        and method.is_own(chosen, calibrations, @run)
        and method.is_flaw(flaw, chosen, @sensors)
    }
  }
}

spec fn are_terms_on(on_planes: [correction.PlaneTerm], qubits: [Size], terms: [Term]) -> Bool {
  on_planes.size == terms.size and every i, term in terms {
    identical(on_planes[i].coefficient, term.coefficient)
      and shot_by_shot.picks(on_planes[i].planes, qubits, term.qubits)
  }
}

spec fn are_factors_of(factors: [Factor], used: Calibration, qubits: [Size]) -> Bool {
  factors.size == qubits.size and every i, qubit in qubits {
    used.readouts.get(qubit) is some(readout) and factors[i].undoes(readout)
  }
}

// The only way from a calibration to the correction of a run that uses no groups.
fn factors_for(used: Calibration, run: Run, qubits: [Size]) -> List<Factor> {
  proved require method.is_open_to(used, run)
  claim are_factors_of(result, used, qubits)

  qubits.map(qubit => correction.factor_for(used.readout(qubit)))
}

// And the only way for a run that does.
fn correct_with_groups(
  file: ShotFile,
  used: Calibration,
  run: Run,
  sensors: Sensors,
  terms: [Term],
) -> Estimate {
  proved require method.is_open_to(used, run), method.is_usable_for_all(used, sensors)

  group_scores.estimate(file, group_correction.Model(used, sensors, terms))
}

pub fn measure(
  file: ShotFile,
  run: Run,
  terms: [Term],
  read_together: [Group],
  calibrations: [Calibration],
  evidence: Evidence?,
  edit peaks: Peaks,
) -> RunResult {
  proved require peaks.are_of(calibrations), is_evidence_for(evidence, calibrations, run, terms)
  claim peaks.are_of(calibrations)
  claim if succeeds {
    (result.standing is :no_valid_calibration)
      == every each in calibrations { not method.is_open_to(each, run) }
  }

  claim if succeeds {
    result.run == run and identical(result.terms, terms) and result.was_judged_by(calibrations)
  }

  // The corrected numbers are of the run's own file and terms, and were worked out with the very
  // calibration that the result names.
  claim if succeeds and result.standing is :corrected(used) and result.sensors.groups.is_empty() {
    any measuring.measure(source, qubits, on_planes, factors) returned found {
      identical(source, file)
        and qubits == result.sensors.singles
        and are_terms_on(on_planes, qubits, terms)
        and factors is some(given)
        and are_factors_of(given, used.calibration, qubits)
        and found.corrected is some(estimate)
        and identical(estimate, used.estimate)
    }
  }

  claim if succeeds
      and result.standing is :corrected(used)
      and not result.sensors.groups.is_empty() {
    any correct_with_groups(source, given, _, sensors, its_terms) returned estimate {
      identical(source, file)
        and identical(given, used.calibration)
        and sensors == result.sensors
        and identical(its_terms, terms)
        and identical(estimate, used.estimate)
    }
  }

  claim if succeeds { result.has_its_groups(read_together) }
  claim never uses files except [files.read]
  claim if succeeds { result.has_counts_of(file) }

  selection = shot_file.select(terms.map(term => copy term.qubits))
  qubits = selection.qubits
  sensors = Sensors(qubits, read_together)
  on_planes = List.filled_by(terms.size, i => correction.PlaneTerm {
    coefficient: terms[i].coefficient,
    planes: selection.sets[i],
  })

  var standing = Standing.no_valid_calibration, measured: measuring.Measured? = none
  if evidence is some(found) {
    used = calibrations[found.own]
    if used.flaw(sensors) is some(flaw) {
      standing = :unusable(used.name, flaw)
    } else {
      // With groups, the counts and the raw score take a pass of their own, as if there were none.
      estimate = if sensors.groups.is_empty() {
        both = measuring.measure(file, qubits, on_planes, factors_for(used, run, qubits))
        measured = both
        both.corrected else panic("factors were given")
      } else {
        correct_with_groups(file, used, run, sensors, terms)
      }

      standing = :corrected(Correction {
        calibration: used,
        estimate,
        drift: drift.compare(edit peaks, calibrations, found.own, run.period(), sensors),
        crosstalk: found.crosstalk,
      })
    }
  }

  counted = measured else measuring.measure(file, qubits, on_planes, none)
  prove every contents: List<u8> {
    every i, term in terms {
      if file.holds(contents) {
        counted.odd[i] == odd_in_file(contents, file.header.shots, term.qubits)
      }
    }
  } by {
    shot_by_shot.planes_stand_for_qubits(
      contents,
      file.header.shots,
      selection.sets[i],
      qubits,
      term.qubits,
    )
  }

  RunResult {
    run,
    shots: file.header.shots,
    terms,
    sensors,
    odd: counted.odd,
    raw: counted.raw,
    standing,
  }
}
