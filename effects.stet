// Tests which holds change where a network settles.

import random
import ./dynamics { Dynamics, Hold, HoldError }
import ./exploring { Options, explore }
import ./networks { Network }
import ./reports { Pattern, Report }
import ./rules { State }
import ./runs

// A sample can show that a hold changes the outcome, but not that it leaves it unchanged.
pub type Verdict = changed | unchanged | no_change_found

// Patterns are compared as sets of states, without the held node itself. Each one that's listed as
// lost or gained really is, even in a sample, though a sample may miss others.
pub data Effect {
  hold: Hold,

  // The network with this hold added.
  report: Report,

  // The positions of the baseline's patterns that the hold takes away.
  lost: List<Size>,

  // The positions of this report's patterns that the network doesn't have without the hold.
  gained: List<Size>,
  verdict: Verdict,
}

pub data Comparison { baseline: Report, effects: List<Effect> }

// A summary, with a line for each hold, and then one for each pattern that it loses or gains.
pub Comparison is Shown {
  fn text(self) -> Text {
    var lines = List<Text>()
    for effect in @effects {
      lines.push("Holding {effect.hold}: {effect.verdict.name.replace("_", " ")}")
      for at in effect.lost {
        lines.push("- lost: {@baseline.describe(@baseline.patterns[at])}")
      }

      for at in effect.gained {
        lines.push("- gained: {effect.report.describe(effect.report.patterns[at])}")
      }
    }

    lines.join("\n")
  }
}

pub fn try_holds(network: Network, options: Options, holds: [Hold]) -> Comparison fails HoldError {
  claim if succeeds {
    result.baseline == explore(network, options) and result.effects.size == holds.size
  }

  claim if succeeds {
    every at, effect in result.effects {
      effect.hold == holds[at]
        and effect.report == explore(network, with_hold(options, holds[at]))
        and is_justified(effect, result.baseline)
    }
  }

  baseline = explore(network, options)
  var effects = List<Effect>()
  for hold in holds { effects.push(effect_of(hold, network, options, baseline)) }
  Comparison { baseline, effects }
}

// A change comes with a pattern that was lost or gained, and "unchanged" needs two complete
// reports.
spec fn is_justified(effect: Effect, baseline: Report) -> Bool {
  (effect.verdict is :changed) == (effect.lost.size + effect.gained.size > 0)
    and if effect.verdict is :unchanged {
      baseline.coverage is :complete(_) and effect.report.coverage is :complete(_)
    }
}

// Returns an off hold and an on hold for each node that isn't held already.
pub fn every_hold(network: Network, options: Options) -> List<Hold> {
  claim every hold: Hold {
    result.has(hold)
      == (network.names.has(hold.node) and every held in options.holds { held.node != hold.node })
  }

  names = network.names.filter(name => not options.holds.any(hold => hold.node == name))
  names.flat_map(name => [Hold.off(name), Hold.on(name)])
}

fn effect_of(hold: Hold, network: Network, options: Options, baseline: Report) -> Effect
    fails HoldError {
  held = with_hold(options, hold)
  report = explore(network, held)

  node = network.names.find(hold.node) else panic("explore refuses a hold on an unknown node")
  lost = missing_from(Dynamics.new(network, held.holds, held.update), baseline.patterns, node)
  gained = missing_from(Dynamics.new(network, options.holds, options.update), report.patterns, node)

  is_complete = baseline.coverage is :complete(_) and report.coverage is :complete(_)
  verdict = verdict_for(lost.size + gained.size > 0, is_complete)
  Effect { hold, report, lost, gained, verdict }
}

fn with_hold(options: Options, hold: Hold) -> Options {
  // The hold is added, and every other option stays as the caller gave it.
  claim result.holds == options.holds + [hold]
  claim Options { ..result, holds: options.holds } == options

  Options { ..options, holds: options.holds + [hold] }
}

table verdict_for(has_difference: Bool, is_complete: Bool) -> Verdict {
  true  | _     => :changed
  false | true  => :unchanged
  false | false => :no_change_found
}

// Returns the positions of the patterns that `dynamics` doesn't have.
fn missing_from(dynamics: Dynamics, patterns: [Pattern], ignored: Size) -> List<Size> {
  var missing = List<Size>()
  for at, pattern in patterns {
    if not has_pattern(dynamics, pattern.states, ignored) { missing.push(at) }
  }

  missing
}

// Whether there's a final pattern with these states, apart from the ignored node. This asks the
// rules and not a report, since a sample could have missed it.
//
// Such a pattern has the first of the states, with the ignored node either off or on. It has at
// most two states for each of these, and a run that starts inside a pattern finds just that
// pattern.
fn has_pattern(dynamics: Dynamics, states: [State], ignored: Size) -> Bool {
  wanted = without_node(states, ignored)
  var rng = random.new(0)  // The order of a run's turns can't change the answer.
  for is_on in [false, true] {
    if dynamics.held[ignored] == not is_on { continue }
    start = with_value(states[0], ignored, is_on)
    run = runs.run(dynamics, start, limit: 2 * wanted.size, known: Map(), edit rng)
    if run.ending is :arrived(arrival) and without_node(arrival.states, ignored) == wanted {
      return true
    }
  }

  false
}

fn without_node(states: [State], node: Size) -> Set<State> {
  var set = Set<State>()
  for state in states { set.put(with_value(state, node, false)) }
  set
}

fn with_value(take state: State, node: Size, is_on: Bool) -> State {
  state[node] = is_on
  state
}
