// Tests which holds change where a network settles.

part proofs/effects

import random
import ./dynamics { Dynamics, Hold, HoldError }
import ./exploring { explore, has_every_pattern, is_sound }
import ./forcing
import ./networks { Network }
import ./options { Options, with_hold }
import ./reach { is_pattern }
import ./reports { Pattern, Report }
import ./rules { State, agrees, with_value }
import ./runs

// A sample can show that a hold changes the outcome, but not that it leaves it unchanged.
pub type Verdict = changed | unchanged | no_change_found

// Patterns are compared as sets of states, without the held node itself. Each one that's listed as
// lost or gained really is, even in a sample, though a sample may miss others.
pub data Effect {
  hold: Hold,

  // The network with this hold added.
  report: Report,

  // The positions of the baseline's patterns that the hold takes away.
  lost: List<Size>,

  // The positions of this report's patterns that the network doesn't have without the hold.
  gained: List<Size>,
  verdict: Verdict,
}

pub data Comparison { baseline: Report, effects: List<Effect> }

// A summary, with a line for each hold, and then one for each pattern that it loses or gains. Each
// report that's a sample says so, since those lines may then be incomplete.
pub Comparison is Shown {
  fn text(self) -> Text {
    var lines = List<Text>()
    if @baseline.coverage is :sample(_) { lines.push("Baseline: {@baseline.coverage}") }

    for effect in @effects {
      lines.push("Holding {effect.hold}: {effect.verdict.name.replace("_", " ")}")
      if effect.report.coverage is :sample(_) {
        lines.push("- with this hold: {effect.report.coverage}")
      }

      for at in effect.lost {
        lines.push("- lost: {@baseline.describe(@baseline.patterns[at])}")
      }

      for at in effect.gained {
        lines.push("- gained: {effect.report.describe(effect.report.patterns[at])}")
      }
    }

    lines.join("\n")
  }
}

pub fn try_holds(network: Network, options: Options, holds: [Hold]) -> Comparison fails HoldError {
  // It fails only for a hold that names no node, or contradicts one of the options'.
  claim fails
    == ((Dynamics.new(network, options.holds, options.update) fails) or any hold in holds {
      Dynamics.new(network, with_hold(options, hold).holds, options.update) fails
    })

  claim if succeeds {
    result.baseline == explore(network, options) and result.effects.size == holds.size
  }

  claim if succeeds {
    every at, effect in result.effects {
      effect.hold == holds[at]
        and effect.report == explore(network, with_hold(options, holds[at]))
        and is_justified(effect, result.baseline)
    }
  }

  // Just the right patterns are listed as lost and gained, and the verdict is true.
  claim if succeeds and Dynamics.new(network, options.holds, options.update) returns free {
    every effect in result.effects {
      if Dynamics.new(network, with_hold(options, effect.hold).holds, options.update) returns held {
        network.names.find(effect.hold.node) is some(node)
          and tells_truth(effect, result.baseline, free, held, node)
      }
    }
  }

  baseline = explore(network, options)
  var effects = List<Effect>()
  for hold in holds { effects.push(effect_of(hold, network, options, baseline)) }
  Comparison { baseline, effects }
}

fn effect_of(hold: Hold, network: Network, options: Options, baseline: Report) -> Effect
    fails HoldError {
  proved require if Dynamics.new(network, options.holds, options.update) returns free {
    is_report(free, baseline)
  }

  claim fails
    == ((Dynamics.new(network, options.holds, options.update) fails)
      or (Dynamics.new(network, with_hold(options, hold).holds, options.update) fails))
  claim if succeeds {
    result.hold == hold
      and result.report == explore(network, with_hold(options, hold))
      and is_justified(result, baseline)
  }

  claim if succeeds and Dynamics.new(network, options.holds, options.update) returns free {
    if Dynamics.new(network, with_hold(options, hold).holds, options.update) returns held {
      network.names.find(hold.node) is some(node)
        and tells_truth(result, baseline, free, held, node)
    }
  }

  held_options = with_hold(options, hold)
  report = explore(network, held_options)

  node = network.names.find(hold.node) else panic("explore refuses a hold on an unknown node")
  free = Dynamics.new(network, options.holds, options.update)
  held = Dynamics.new(network, held_options.holds, options.update)
  compare(hold, node, free, baseline, held, report)
}

fn compare(
  take hold: Hold,
  node: Size,
  free: Dynamics,
  baseline: Report,
  held: Dynamics,
  take report: Report,
) -> Effect {
  proved require is_report(free, baseline)
    and is_report(held, report)
    and differ_only_at(free, held, node)
  claim result.hold == old hold and result.report == old report
  claim is_justified(result, baseline) and tells_truth(result, baseline, free, held, node)

  lost = missing_from(held, baseline.patterns, node)
  gained = missing_from(free, report.patterns, node)
  proof missing_decides(free, baseline, held, node, lost)
  proof missing_decides(held, report, free, node, gained)

  is_complete = baseline.coverage is :complete(_) and report.coverage is :complete(_)
  verdict = verdict_for(lost.size + gained.size > 0, is_complete)
  Effect { hold, report, lost, gained, verdict }
}

table verdict_for(has_difference: Bool, is_complete: Bool) -> Verdict {
  true  | _     => :changed
  false | true  => :unchanged
  false | false => :no_change_found
}

// Returns the positions of the patterns that `dynamics` doesn't have.
fn missing_from(dynamics: Dynamics, patterns: [Pattern], ignored: Size) -> List<Size> {
  proved require every pattern in patterns { could_match(dynamics, pattern.states, ignored) }
  claim are_missing(dynamics, patterns, ignored, result)

  var missing = List<Size>()
  for at, pattern in patterns {
    if not has_pattern(dynamics, pattern.states, ignored) { missing.push(at) }
  }

  missing
}

// Whether there's a final pattern with these states, apart from the ignored node. This asks the
// rules and not a report, since a sample could have missed it.
//
// Such a pattern has the first of the states, with the ignored node either off or on. It has at
// most two states for each of these, and a run that starts inside a pattern finds just that
// pattern.
fn has_pattern(dynamics: Dynamics, states: [State], ignored: Size) -> Bool {
  proved require could_match(dynamics, states, ignored)
  claim result == has_like(dynamics, states, ignored)

  wanted = without_node(states, ignored)
  proof starts_from_first(dynamics, states, ignored)
  [false, true].any(
    is_on => dynamics.held[ignored] != not is_on
      and run_finds(dynamics, states, wanted, ignored, is_on)
  )
}

// Whether a run arrives at the wanted states, from the first state with the ignored node at
// `is_on`.
fn run_finds(
  dynamics: Dynamics,
  states: [State],
  wanted: Set<State>,
  ignored: Size,
  is_on: Bool,
) -> Bool {
  proved require could_match(dynamics, states, ignored) and dynamics.held[ignored] != not is_on
  proved require is_without(wanted, states, ignored)
  claim if result { has_like(dynamics, states, ignored) }
  claim if is_in_like(dynamics, states[0].with_item_at(ignored, is_on), states, ignored) { result }

  start = with_value(states[0], ignored, is_on)
  var rng = random.new(0)  // The order of a run's turns can't change the answer.
  run = runs.run(dynamics, start, limit: 2 * wanted.size, known: Map(), edit rng)
  prove every others: List<State> {
    if is_like(dynamics, others, states, ignored) { others.size <= 2 * wanted.size }
  } by {
    is_at_most_double(others, states, wanted, ignored)
  }

  :arrived(arrival) = run.ending else return false
  found = without_node(arrival.states, ignored)
  proof compares_arrival(dynamics, start, arrival.states, found, states, wanted, ignored)
  found == wanted
}

fn without_node(states: [State], node: Size) -> Set<State> {
  claim is_without(result, states, node)

  var set = Set<State>()
  for state in states { set.put(with_value(state, node, false)) }

  set
}

// The rest of this file defines the terms that the claims use.

// A change comes with a pattern that was lost or gained, and "unchanged" needs two complete
// reports.
spec fn is_justified(effect: Effect, baseline: Report) -> Bool {
  (effect.verdict is :changed) == (effect.lost.size + effect.gained.size > 0)
    and if effect.verdict is :unchanged {
      baseline.coverage is :complete(_) and effect.report.coverage is :complete(_)
    }
}

// `free` and `held` are the network without and with the effect's hold, which is on `node`.
spec fn tells_truth(
  effect: Effect,
  baseline: Report,
  free: Dynamics,
  held: Dynamics,
  node: Int,
) -> Bool {
  opaque
  is_same = keeps_patterns(free, held, node) and keeps_patterns(held, free, node)
  are_missing(held, baseline.patterns, node, effect.lost)
    and are_missing(free, effect.report.patterns, node, effect.gained)
    and match effect.verdict {
      :changed => not is_same
      :unchanged => is_same
      :no_change_found => baseline.coverage is :sample(_) or effect.report.coverage is :sample(_)
    }
}

// `missing` has the positions of just those patterns that `dynamics` has nothing like.
spec fn are_missing(dynamics: Dynamics, patterns: [Pattern], node: Int, missing: [Size]) -> Bool {
  (every at in missing { at < patterns.size }) and every at, pattern in patterns {
    (any listed in missing { listed == at }) != has_like(dynamics, pattern.states, node)
  }
}

// Each final pattern of `from` has one like it in `to`.
spec fn keeps_patterns(from: Dynamics, to: Dynamics, node: Int) -> Bool {
  every states: List<State> {
    if is_held_pattern(from, states) { has_like(to, states, node) }
  }
}

// There's a final pattern with these states, apart from one node.
spec fn has_like(dynamics: Dynamics, states: [State], node: Int) -> Bool {
  opaque
  any others: List<State> { is_like(dynamics, others, states, node) }
}

spec fn is_like(dynamics: Dynamics, others: [State], states: [State], node: Int) -> Bool {
  is_held_pattern(dynamics, others)
    and are_among(states, others, node)
    and are_among(others, states, node)
}

// A final pattern that obeys the holds, with each of its states listed once.
spec fn is_held_pattern(dynamics: Dynamics, states: [State]) -> Bool {
  is_pattern(dynamics, states)
    and states.all_distinct(state => state)
    and every state in states { agrees(state, dynamics.held) }
}

spec fn are_among(states: [State], others: [State], node: Int) -> Bool {
  every state in states {
    any other in others { cleared(state, node) == cleared(other, node) }
  }
}

spec fn cleared(state: [Bool], node: Int) -> [Bool] {
  if 0 <= node < state.size { state.with_item_at(node, false) } else { state }
}
