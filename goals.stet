// Where a ranking should end, and a forecast's chance of ending there.

part proofs/goals

import ./chances { Chance, Range, Share, whole }
import ./dynamics { Dynamics }
import ./forecasts { Forecast, Outcome, lower_bound_at, are_sound, has_every_ending, is_forecast }
import ./naming { are_named, first_unknown, first_with_both, is_refused, named_values }
import ./networks { Network }
import ./odds { Odds, are_odds_of, is_between }
import ./reach { is_final, leads_to }
import ./regions { every_start }
import ./rules { State, agrees }

// The nodes that should end on or off. A pattern meets it if they're so in all of its states.
pub data Goal { on: List<Text> = [], off: List<Text> = [] }

pub type GoalError = unknown_node(Text) | both_values(Text)

pub GoalError is Shown {
  fn text(self) -> Text {
    match self {
      :unknown_node(name) => "the goal names {name}, which isn't a node"
      :both_values(name) => "the goal has {name} both on and off"
    }
  }
}

// Returns the value that each node should end with, or none if it may have either.
internal fn Goal.values(self, network: Network) -> List<Bool?> fails GoalError {
  claim fails == is_refused(network, @on, @off)
  claim if succeeds { are_named(network, @on, @off, result) }

  if first_unknown(network, @on + @off) is some(name) { fail :unknown_node(name) }
  if first_with_both(@on, @off) is some(name) { fail :both_values(name) }
  named_values(network, @on, @off)
}

// Returns the chance of ending in a pattern that has the wanted values in all of its states.
pub fn chance_of(forecast: Forecast, wanted: [Bool?]) -> Chance {
  claim follows_patterns(forecast, wanted, result)

  if forecast.coverage is :sample(sample) {
    count = forecast.patterns.sum(pattern => if meets(pattern, wanted) {
      pattern.chance.run_count()
    } else {
      0
    })

    return :sampled(Share { count, runs: sample.runs })
  }

  if forecast.patterns.all(pattern => meets(pattern, wanted)) {
    return :range(Range.from_bounds(whole, rest: 0))
  }

  if not forecast.patterns.any(pattern => meets(pattern, wanted)) {
    return :range(Range.from_bounds(0, rest: whole))
  }

  // Adding up the patterns' own ranges would add up their widths too.
  met = forecast.patterns.sum(pattern => if meets(pattern, wanted) {
    pattern.chance.lower_bound()
  } else {
    0
  })

  total = forecast.patterns.sum(pattern => pattern.chance.lower_bound())
  :range(Range.from_bounds(met, rest: total - met))
}

fn meets(pattern: Outcome, wanted: [Bool?]) -> Bool {
  claim result == is_met(pattern, wanted)

  pattern.states.all(state => has_values(state, wanted))
}

fn has_values(state: State, wanted: [Bool?]) -> Bool {
  require state.size == wanted.size
  claim result == agrees(state, wanted)

  for node, value in wanted {
    if value == not state[node] { return false }
  }

  true
}

// The rest of this file defines the terms that the claims use.

// A range has the true chance of ending in a pattern that meets the goal. A share has the runs that
// did, out of all the runs.
pub spec fn is_goal_chance(
  dynamics: Dynamics,
  start: [Bool?],
  wanted: [Bool?],
  forecast: Forecast,
  chance: Chance,
) -> Bool {
  opaque
  match forecast.coverage {
    :complete(_) => chance is :range(range) and every odds: Odds {
      if are_odds_of(dynamics, odds, state => always_agrees(dynamics, state, wanted)) {
        is_between(odds, start, range.least, range.most)
      }
    }
    :sample(sample) => chance is :sampled(share)
      and share.runs == sample.runs
      and share.count == runs_met(forecast.patterns, wanted)
  }
}

spec fn always_agrees(dynamics: Dynamics, state: State, wanted: [Bool?]) -> Bool {
  opaque
  every other: State {
    if leads_to(dynamics, state, other) { agrees(other, wanted) }
  }
}

spec fn is_met(pattern: Outcome, wanted: [Bool?]) -> Bool {
  every state in pattern.states { agrees(state, wanted) }
}

spec fn lower_bound_met(patterns: [Outcome], wanted: [Bool?]) -> Int {
  patterns.sum(pattern => if is_met(pattern, wanted) { pattern.chance.lower_bound() } else { 0 })
}

spec fn runs_met(patterns: [Outcome], wanted: [Bool?]) -> Int {
  patterns.sum(pattern => if is_met(pattern, wanted) { pattern.chance.run_count() } else { 0 })
}
