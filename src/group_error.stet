// Carries the uncertainty of the groups' shares to the score.
import ./calibration { StateReadout }
import ./method
import ./moments { Moments }
import ./runs { RunResult }
import ./sensors { Group }

// A calibration's name, and a group.
type Source = (Text, Group)

// One run's dependence on one source.
data Effect { source: Source, states: [StateReadout?], slopes: [List<F64>] }

// Those of a run's first `count` groups.
spec fn run_effects(each: RunResult, count: Int) -> [Effect] {
  if count <= 0 { return [] }
  earlier = run_effects(each, count - 1)
  :corrected(used) = each.standing else return earlier
  group = each.sensors.groups.get(count - 1) else return earlier
  readout = used.calibration.groups.get(group) else return earlier
  slopes = used.estimate.group_slopes.get(count - 1) else return earlier
  earlier + [Effect { source: (used.calibration.name, group), states: readout.states, slopes }]
}

spec fn effects_of(results: [RunResult]) -> [Effect] {
  last = results.last() else return []
  effects_of(results[..results.size - 1]) + run_effects(last, last.sensors.groups.size)
}

spec fn sources_of(effects: [Effect]) -> [Source] {
  claim every source: Source {
    result.has(source) == any each in effects { each.source == source }
  }

  last = effects.last() else return []
  earlier = sources_of(effects[..effects.size - 1])
  if earlier.has(last.source) { earlier } else { earlier + [last.source] }
}

spec fn with_source(effects: [Effect], source: Source) -> [Effect] {
  effects.filter(each => each.source == source)
}

spec fn total_slopes(alike: [Effect], state: Int, outcomes: Int) -> [F64] {
  range_list(0, outcomes)
    .map(outcome => alike.sum(each => each.slopes.get(state)?.get(outcome) else 0.0))
}

// What a group's first `count` states add.
spec fn from_states(alike: [Effect], count: Int) -> F64 {
  if count <= 0 { return 0.0 }
  earlier = from_states(alike, count - 1)
  first = alike.first() else return earlier
  some(some(of_state)) = first.states.get(count - 1) else return earlier
  earlier + method.state_variance(of_state, total_slopes(alike, count - 1, of_state.shares.size))
}

spec fn from_source(alike: [Effect]) -> F64 {
  from_states(alike, alike.first()?.states.size else 0)
}

// Each state of every group that corrected a run counts once for its calibration, with the sums of
// all the runs' slopes for its shares.
pub spec fn propagated(results: [RunResult]) -> F64 {
  effects = effects_of(results)
  sources_of(effects).sum(source => from_source(with_source(effects, source)))
}

// `propagated` skips no run, and none of a run's groups.
pub spec fn has_every_effect(each: RunResult) -> Bool {
  each.standing is :corrected(used) and every at, group in each.sensors.groups {
    at < used.estimate.group_slopes.size and used.calibration.groups.has(group)
  }
}

fn all_effects(results: [RunResult]) -> List<Effect> {
  claim identical(result, effects_of(results))
  claim every each in results { has_every_effect(each) }

  var found = List<Effect>()
  for done, run in results {
    invariant identical(found, effects_of(results[..done]))
    invariant every each in results[..done] { has_every_effect(each) }

    :corrected(used) = run.standing else panic("every run was corrected")
    for at, group in run.sensors.groups {
      invariant identical(found, effects_of(results[..done]) + run_effects(run, at))
      invariant at <= used.estimate.group_slopes.size
      invariant every i in 0..at { used.calibration.groups.has(run.sensors.groups[i]) }

      found.push(Effect {
        source: (used.calibration.name, group),
        states: used.calibration.group_readout(group).states,
        slopes: used.estimate.group_slopes[at],
      })
    }
  }

  found
}

// A state's shares come from the same shots, so each shot counts as the slope for its outcome.
fn state_variance(of_state: StateReadout, slopes: [F64]) -> F64 {
  claim identical(result, method.state_variance(of_state, slopes))

  (some(lowest), some(highest)) = (slopes.min(), slopes.max()) else panic("a group has outcomes")
  mean = sum_over_shots(of_state, slopes) / F64(of_state.shots)
  squares = sum_over_shots(of_state, slopes.map(slope => (slope - mean) * (slope - mean)))
  centered = Moments { shots: F64(of_state.shots), mean: mean - (highest + lowest) / 2.0, squares }
  centered.variance_of_mean((highest - lowest) / 2.0)
}

fn sum_over_shots(of_state: StateReadout, values: [F64]) -> F64 {
  claim identical(result, method.sum_over_shots(of_state, values))

  var sum = 0.0
  for outcome, value in values { sum += F64(of_state.shares[outcome].count) * value }

  sum
}

// These effects have one source.
fn source_variance(alike: [Effect]) -> F64 {
  claim identical(result, from_source(alike))

  var total = 0.0
  for state, prepared in alike[0].states {
    invariant identical(total, from_states(alike, state))

    of_state = prepared else panic("a usable calibration has every state")
    slopes = List.filled_by(
      of_state.shares.size,
      outcome => alike.sum(each => each.slopes[state][outcome]),
    )
    total += state_variance(of_state, slopes)
  }

  total
}

fn by_source(effects: [Effect]) -> Map<Source, List<Effect>> {
  claim are_by_source(result, effects)

  var found = Map<Source, List<Effect>>()
  for done, effect in effects {
    invariant are_by_source(found, effects[..done])

    found.get_or_insert(effect.source, []).push(effect)
  }

  found
}

spec fn are_by_source(found: Map<Source, List<Effect>>, effects: [Effect]) -> Bool {
  found.keys() == sources_of(effects)
    and every source, alike in found { identical(alike, with_source(effects, source)) }
}

pub fn variance(results: [RunResult]) -> F64 {
  claim identical(result, propagated(results))
  claim every each in results { has_every_effect(each) }

  effects = all_effects(results)
  var total = 0.0
  for done, alike in by_source(effects).values() {
    invariant identical(
      total,
      sources_of(effects)[..done].sum(source => from_source(with_source(effects, source))),
    )

    total += source_variance(alike)
  }

  total
}
