// Carries the uncertainty of the ungrouped qubits' rates to the score.
import ./calibration { Readout }
import ./correction { Slope }
import ./method { rate_variance }
import ./runs { Correction, RunResult }

// A calibration's name, and a qubit.
type Source = (Text, Size)

// How a score depends on one qubit's rates in one calibration.
data Dependence { readout: Readout, slope: Slope = Slope {} }

fn Dependence.variance(self) -> F64 {
  claim identical(result, variance_from(@slope, @readout))

  @slope.zero * @slope.zero * @readout.zero.variance()
    + @slope.one * @slope.one * @readout.one.variance()
}

// One run's dependence on one source.
spec data Effect { source: Source, readout: Readout, slope: Slope }

// Those of a run's first `count` qubits.
spec fn run_effects(used: Correction, qubits: [Size], count: Int) -> [Effect] {
  if count <= 0 { return [] }
  earlier = run_effects(used, qubits, count - 1)
  qubit = qubits.get(count - 1) else return earlier
  readout = used.calibration.readouts.get(qubit) else return earlier
  slope = used.estimate.slopes.get(count - 1) else return earlier
  earlier + [Effect { source: (used.calibration.name, qubit), readout, slope }]
}

spec fn effects_of(results: [RunResult]) -> [Effect] {
  last = results.last() else return []
  earlier = effects_of(results[..results.size - 1])
  :corrected(used) = last.standing else return earlier
  earlier + run_effects(used, last.sensors.singles, last.sensors.singles.size)
}

spec fn first_of_each_source(effects: [Effect]) -> [Effect] {
  last = effects.last() else return []
  earlier = first_of_each_source(effects[..effects.size - 1])
  if earlier.any(each => each.source == last.source) { earlier } else { earlier + [last] }
}

spec fn total_slope(effects: [Effect], source: Source) -> Slope {
  last = effects.last() else return Slope { zero: 0.0, one: 0.0 }
  earlier = total_slope(effects[..effects.size - 1], source)
  if last.source != source { return earlier }
  Slope { zero: earlier.zero + last.slope.zero, one: earlier.one + last.slope.one }
}

spec fn variance_from(slope: Slope, readout: Readout) -> F64 {
  slope.zero * slope.zero * rate_variance(readout.zero)
    + slope.one * slope.one * rate_variance(readout.one)
}

// Every rate that corrected a run counts once, with its variance times the square of the sum of all
// the runs' slopes for it.
pub spec fn propagated(results: [RunResult]) -> F64 {
  effects = effects_of(results)
  first_of_each_source(effects)
    .sum(each => variance_from(total_slope(effects, each.source), each.readout))
}

// `propagated` skips no run, and none of a run's qubits.
pub spec fn has_every_effect(each: RunResult) -> Bool {
  each.standing is :corrected(used) and every plane, qubit in each.sensors.singles {
    plane < used.estimate.slopes.size and used.calibration.readouts.has(qubit)
  }
}

spec fn adds_up(dependences: Map<Source, Dependence>, effects: [Effect]) -> Bool {
  entries = dependences.entry_list()
  firsts = first_of_each_source(effects)
  entries.size == firsts.size and every i, entry in entries {
    entry.key == firsts[i].source
      and entry.value.readout == firsts[i].readout
      and identical(entry.value.slope, total_slope(effects, entry.key))
  }
}

proof fn new_source_has_no_slope(effects: [Effect], source: Source) {
  claim first_of_each_source(effects).any(each => each.source == source)
    or identical(total_slope(effects, source), Slope { zero: 0.0, one: 0.0 })

  if effects.size > 0 { new_source_has_no_slope(effects[..effects.size - 1], source) }
}

fn add_slope(
  edit dependences: Map<Source, Dependence>,
  source: Source,
  readout: Readout,
  slope: Slope,
  earlier: ProofOnly<List<Effect>>,
) {
  proved require adds_up(dependences, earlier)
  claim adds_up(dependences, earlier + [Effect { source, readout, slope }])

  proof new_source_has_no_slope(earlier, source)
  edit total = dependences.get_or_insert(source, Dependence { readout })
  total.slope.zero += slope.zero
  total.slope.one += slope.one
}

// A rate that's off moves every run that it corrects, so the slopes add up before they're squared.
pub fn variance(results: [RunResult]) -> F64 {
  claim identical(result, propagated(results))
  claim every each in results { has_every_effect(each) }

  var dependences = Map<Source, Dependence>()
  for done, run in results {
    invariant adds_up(dependences, effects_of(results[..done]))
    invariant every each in results[..done] { has_every_effect(each) }

    :corrected(used) = run.standing else panic("every run was corrected")
    for plane, qubit in run.sensors.singles {
      spec earlier = effects_of(results[..done]) + run_effects(used, run.sensors.singles, plane)

      invariant adds_up(dependences, earlier)
      invariant plane <= used.estimate.slopes.size
      invariant every i in 0..plane { used.calibration.readouts.has(run.sensors.singles[i]) }

      add_slope(
        edit dependences,
        (used.calibration.name, qubit),
        used.calibration.readout(qubit),
        used.estimate.slopes[plane],
        proof_only(earlier),
      )
    }
  }

  spec effects = effects_of(results)
  spec firsts = first_of_each_source(effects)
  var total = 0.0
  for done, dependence in dependences.values() {
    invariant identical(
      total,
      firsts[..done].sum(each => variance_from(total_slope(effects, each.source), each.readout)),
    )

    prove identical(dependence.slope, total_slope(effects, firsts[done].source))
    prove dependence.readout == firsts[done].readout
    total += dependence.variance()
  }

  total
}
