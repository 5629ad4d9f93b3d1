// Measures one run's terms, and corrects them if a calibration allows it.
import ./calibration { Calibration }
import ./correction { Estimate, Factor, Mean }
import ./drift { Shift }
import ./experiment { Run }
import ./formula { Term }
import ./measuring
import ./shot_by_shot { odd_in_file }
import ./shot_file { ShotFile }

// `shift` is the largest change to the calibrations around the run, or none if there are no others.
pub data Correction { calibration: Calibration, estimate: Estimate, shift: Shift? }

pub type Standing =
  | corrected(Correction)
  | no_valid_calibration
  | unusable(calibration: Text, qubit: Size)

// `odd` and a correction's correlations follow `terms`, and its slopes follow `qubits`.
pub type RunResult {
  pub readonly run: Run,
  pub readonly shots: Size,
  pub readonly terms: List<Term>,
  pub readonly qubits: List<Size>,
  pub readonly odd: List<Int>,
  pub readonly raw: Mean,
  pub readonly standing: Standing,
}
  claim if @standing is :corrected(used) { is_valid_for(used.calibration, @run) }

pub spec fn is_valid_for(calibration: Calibration, run: Run) -> Bool {
  calibration.validity.from <= run.started and run.ended <= calibration.validity.until
}

// The only way from a calibration to a correction.
fn factors_for(used: Calibration, run: Run, qubits: [Size]) -> List<Factor> {
  proved require is_valid_for(used, run)

  qubits.map(qubit => correction.factor_for(used.readout(qubit)))
}

pub fn measure(file: ShotFile, run: Run, terms: [Term], calibrations: [Calibration]) -> RunResult {
  claim if succeeds {
    (result.standing is :no_valid_calibration)
      == every each in calibrations { not is_valid_for(each, run) }
  }

  // Each term's count is what going through the file's shots one at a time gives.
  claim never uses files except [files.read]
  claim every contents: List<u8> {
    if succeeds and file.holds(contents) {
      result.shots == file.header.shots
        and result.odd == terms.map(term => odd_in_file(contents, file.header.shots, term.qubits))
    }
  }

  selection = shot_file.select(terms.map(term => copy term.qubits))
  qubits = selection.qubits
  on_planes = List.filled_by(terms.size, i => correction.Term {
    coefficient: terms[i].coefficient,
    planes: selection.sets[i],
  })

  var standing = Standing.no_valid_calibration, measured: measuring.Measured? = none
  if calibration.choose(calibrations, run.period()) is some(at) {
    used = calibrations[at]
    if qubits.first_where(qubit => not used.readout(qubit).is_usable()) is some(qubit) {
      standing = :unusable(used.name, qubit)
    } else {
      both = measuring.measure(file, qubits, on_planes, factors_for(used, run, qubits))
      standing = :corrected(Correction {
        calibration: used,
        estimate: both.corrected else panic("factors were given"),
        shift: drift.largest_shift(calibrations, at, run.period(), qubits),
      })

      measured = both
    }
  }

  counted = measured else measuring.measure(file, qubits, on_planes, none)
  prove every contents: List<u8> {
    every i, term in terms {
      if file.holds(contents) {
        counted.odd[i] == odd_in_file(contents, file.header.shots, term.qubits)
      }
    }
  } by {
    shot_by_shot.planes_stand_for_qubits(
      contents,
      file.header.shots,
      selection.sets[i],
      qubits,
      term.qubits,
    )
  }

  RunResult {
    run,
    shots: file.header.shots,
    terms,
    qubits,
    odd: counted.odd,
    raw: counted.raw,
    standing,
  }
}
