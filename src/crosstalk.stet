// Detects qubits that aren't misread independently, from the parities of a calibration's shots.
import ./calibration { Rate, Readout }
import ./method

// How far one preparation's share of wrong parities for these qubits is from the predicted share.
// `sigmas` can't be NaN, which would be over no limit.
pub data Gap { qubits: List<Size>, prepared: Text, sigmas: F64 } where sigmas >= 0.0

// The share of shots in which independent misreadings would flip an odd number of these qubits.
fn predicted(qubits: [Size], prepared: Str, readouts: Map<Size, Readout>) -> F64 {
  claim identical(result, method.independent_share(qubits, prepared, readouts))
  claim 0.0 <= result <= 1.0

  var correlation = 1.0
  for done, qubit in qubits {
    invariant identical(correlation, method.surviving(qubits[..done], prepared, readouts))
    invariant -1.0 <= correlation <= 1.0

    readout = readouts.get(qubit) else panic("a calibration has every qubit that the test uses")
    rate = if prepared[qubit] == '1' { readout.one } else { readout.zero }
    proof method.rate_is_never_certain(rate)
    correlation *= 1.0 - 2.0 * rate.value()
  }

  (1.0 - correlation) / 2.0
}

// `odd` of the preparation's `shots` had an odd parity for these qubits.
pub fn gap(
  qubits: [Size],
  prepared: Str,
  odd: Int,
  shots: Int,
  readouts: Map<Size, Readout>,
) -> Gap {
  claim result.qubits == qubits and result.prepared == prepared
  claim method.is_gap(result.sigmas, qubits, prepared, odd, shots, readouts)

  is_prepared_odd = qubits.count(qubit => prepared[qubit] == '1') % 2 == 1
  wrong = Rate { errors: if is_prepared_odd { shots - odd } else { odd }, shots }
  distance = (wrong.value() - predicted(qubits, prepared, readouts)).abs()
  Gap { qubits, prepared, sigmas: distance / wrong.variance().sqrt() }
}
