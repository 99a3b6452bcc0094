// Ranks holds by their chance of meeting a goal.

part margins

import ./chances { Chance, Range, whole }
import ./dynamics { Dynamics, Hold, HoldError }
import ./forecasts { Forecast }
import ./goals { Goal, GoalError, chance_of, holds_goal_chance, is_goal_chance }
import ./naming { is_refused }
import ./networks { Network }
import ./options { Options, every_hold, with_hold }
import ./starts { Start, StartError }

// A forecast, and its chance of ending in a pattern that meets the goal.
pub data Prospect { forecast: Forecast, chance: Chance }

// What a hold does to the chance. A sample never shows a difference.
pub type Shift = raises | lowers | no_difference_shown

pub data RankedHold { hold: Hold, forecast: Forecast, chance: Chance, shift: Shift }

// The `baseline` has no hold added. The holds with the highest chance come first, and those with
// too few runs to tell come last.
pub data Ranking { baseline: Prospect, holds: List<RankedHold> }

pub Ranking is Shown {
  fn text(self) -> Text { summary(@baseline, @holds) }
}

// Has a line for each hold. Each forecast that's a sample or has wide ranges says so.
fn summary(baseline: Prospect, holds: [RankedHold]) -> Text {
  var lines: List<Text> = ["Chance of the goal with no hold added: {baseline.chance}"]
  add_warning(edit lines, baseline.forecast)
  for entry in holds {
    lines.push("Holding {entry.hold}: {entry.chance}, {entry.shift.name.replace("_", " ")}")
    add_warning(edit lines, entry.forecast)
  }

  lines.join("\n")
}

fn add_warning(edit lines: List<Text>, forecast: Forecast) {
  if forecast.coverage is :complete(reached) and not reached.has_wide_ranges { return }
  lines.push("- {forecast.coverage}")
}

pub fn rank_holds(
  network: Network,
  options: Options,
  start: Start,
  goal: Goal,
  holds: [Hold],
) -> Ranking fails HoldError | StartError | GoalError {
  // It fails only for a bad start, goal or hold.
  claim fails
    == (is_refused(network, start.on, start.off)
      or is_refused(network, goal.on, goal.off)
      or (Dynamics.new(network, options.holds, options.update) fails)
      or any hold in holds {
        Dynamics.new(network, with_hold(options, hold).holds, options.update) fails
      })

  // Each hold is listed as often as it was given, with its own forecast. `prospect` claims that its
  // chance is right.
  claim if succeeds {
    result.baseline == prospect(network, options, start, goal)
      and is_permutation(result.holds.map(entry => entry.hold), holds)
  }

  claim if succeeds {
    every entry in result.holds {
      prospect(network, with_hold(options, entry.hold), start, goal) returns own
        and is_entry(entry, own, result.baseline)
    }
  }

  claim if succeeds {
    every at in 1..result.holds.size {
      if result.holds[at].chance.figure() is some(later) {
        result.holds[at - 1].chance.figure() is some(earlier) and earlier >= later
      }
    }
  }

  // A hold with too few runs is never listed before one that has enough, or has a range.
  claim if succeeds {
    every at, entry in result.holds {
      every later in result.holds[at..] {
        if entry.chance.has_too_few_runs() { later.chance.has_too_few_runs() }
      }
    }
  }

  baseline = prospect(network, options, start, goal)
  var ranked = List<RankedHold>()
  for hold in holds {
    invariant every entry in ranked {
      prospect(network, with_hold(options, entry.hold), start, goal) returns own
        and is_entry(entry, own, baseline)
    }

    ranked.push(entry_for(hold, prospect(network, with_hold(options, hold), start, goal), baseline))
  }

  prove ranked.map(entry => entry.hold) == holds
  ranked.sort_by_int(entry => sort_key(entry.chance))
  Ranking { baseline, holds: ranked }
}

// Puts the highest figure first, and a chance that has none after a figure of 0.
fn sort_key(chance: Chance) -> Int {
  if chance.figure() is some(figure) { -figure } else { 1 }
}

// Returns an off hold and an on hold for each node that's neither held nor in the goal.
pub fn every_hold_outside_goal(network: Network, options: Options, goal: Goal) -> List<Hold> {
  claim every hold: Hold {
    result.has(hold)
      == (network.names.has(hold.node)
        and not goal.on.has(hold.node)
        and not goal.off.has(hold.node)
        and every held in options.holds { held.node != hold.node })
  }

  every_hold(network, options)
    .filter(hold => not goal.on.has(hold.node) and not goal.off.has(hold.node))
}

fn prospect(network: Network, options: Options, start: Start, goal: Goal) -> Prospect
    fails HoldError | StartError | GoalError {
  claim fails
    == (is_refused(network, start.on, start.off)
      or is_refused(network, goal.on, goal.off)
      or (Dynamics.new(network, options.holds, options.update) fails))
  claim if succeeds {
    result.forecast == forecasts.forecast(network, options, start)
  }

  claim if succeeds and Dynamics.new(network, options.holds, options.update) returns allowed {
    start.values(network, allowed) returns values
      and goal.values(network) returns wanted
      and is_goal_chance(allowed, values, wanted, result.forecast, result.chance)
  }

  wanted = goal.values(network)
  forecast = forecasts.forecast(network, options, start)
  chance = chance_of(forecast, wanted)
  prove if Dynamics.new(network, options.holds, options.update) returns allowed {
    start.values(network, allowed) returns values
      and is_goal_chance(allowed, values, wanted, forecast, chance)
  } by {
    if Dynamics.new(network, options.holds, options.update) returns allowed
        and start.values(network, allowed) returns values {
      holds_goal_chance(allowed, values, options.budget, wanted, forecast, chance)
    }
  }

  Prospect { forecast, chance }
}

fn entry_for(hold: Hold, take own: Prospect, baseline: Prospect) -> RankedHold {
  claim result.hold == hold and is_entry(result, old own, baseline)

  Prospect { forecast, chance } = take own
  RankedHold { hold, forecast, chance, shift: shift_of(baseline.chance, chance) }
}

fn shift_of(baseline: Chance, chance: Chance) -> Shift {
  claim is_shift(result, baseline, chance)

  match (baseline, chance) {
    (:range(before), :range(after)) if after.least > before.most => :raises
    (:range(before), :range(after)) if after.most < before.least => :lowers
    else => :no_difference_shown
  }
}

// The rest of this file defines the terms that the claims use.

spec fn is_entry(entry: RankedHold, own: Prospect, baseline: Prospect) -> Bool {
  opaque
  entry.forecast == own.forecast
    and entry.chance == own.chance
    and is_shift(entry.shift, baseline.chance, own.chance)
}

spec fn is_shift(shift: Shift, baseline: Chance, chance: Chance) -> Bool {
  (shift is :raises) == is_above(chance, baseline)
    and (shift is :lowers) == is_above(baseline, chance)
}

spec fn is_above(one: Chance, other: Chance) -> Bool {
  one is :range(upper) and other is :range(lower) and upper.least > lower.most
}
