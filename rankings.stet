// Ranks holds by their chance of meeting a goal.

import ./chances { Chance, Range, Share, whole }
import ./dynamics { Hold, HoldError }
import ./effects { with_hold }
import ./exploring { Options }
import ./forecasts { Forecast, Outcome }
import ./networks { Network }
import ./starts { Goal, GoalError, Start, StartError }

// A forecast, and its chance of ending in a pattern that meets the goal.
pub data Prospect { forecast: Forecast, chance: Chance }

// What a hold does to the chance. A sample never shows a difference.
pub type Shift = raises | lowers | no_difference_shown

pub data RankedHold { hold: Hold, forecast: Forecast, chance: Chance, shift: Shift }

// The `baseline` has no hold added. The holds with the highest chance come first.
pub data Ranking { baseline: Prospect, holds: List<RankedHold> }

// A summary, with a line for each hold. Each forecast that's a sample or has wide ranges says so.
pub Ranking is Shown {
  fn text(self) -> Text {
    var lines: List<Text> = ["Chance of the goal with no hold added: {@baseline.chance}"]
    add_warning(edit lines, @baseline.forecast)
    for entry in @holds {
      lines.push("Holding {entry.hold}: {entry.chance}, {entry.shift.name.replace("_", " ")}")
      add_warning(edit lines, entry.forecast)
    }

    lines.join("\n")
  }
}

fn add_warning(edit lines: List<Text>, forecast: Forecast) {
  if forecast.coverage is :complete(reached) and not reached.has_wide_ranges { return }
  lines.push("- {forecast.coverage}")
}

pub fn rank_holds(
  network: Network,
  options: Options,
  start: Start,
  goal: Goal,
  holds: [Hold],
) -> Ranking fails HoldError | StartError | GoalError {
  wanted = goal.values(network)
  baseline = prospect_of(forecasts.forecast(network, options, start), wanted)
  var ranked = List<RankedHold>()
  for hold in holds {
    Prospect { forecast, chance } =
      prospect_of(forecasts.forecast(network, with_hold(options, hold), start), wanted)
    ranked.push(RankedHold { hold, forecast, chance, shift: shift_of(baseline.chance, chance) })
  }

  ranked.sort_by_int(entry => -entry.chance.thousandths())
  Ranking { baseline, holds: ranked }
}

// Returns an off hold and an on hold for each node that's neither held nor in the goal.
pub fn every_hold(network: Network, options: Options, goal: Goal) -> List<Hold> {
  effects.every_hold(network, options)
    .filter(hold => not goal.on.has(hold.node) and not goal.off.has(hold.node))
}

fn prospect_of(take forecast: Forecast, wanted: [Bool?]) -> Prospect {
  is_met = forecast.patterns.map(pattern => meets(pattern, wanted))
  chance: Chance = match forecast.coverage {
    :sample(sample) => :sampled(Share { count: total(forecast, is_met, true), runs: sample.runs })
    :complete(_) if not is_met.has(false) => :range(Range.from_bounds(whole, rest: 0))
    :complete(_) if not is_met.has(true) => :range(Range.from_bounds(0, rest: whole))

    // Adding up the patterns' own ranges would add up their widths too.
    :complete(_) =>
      :range(Range.from_bounds(total(forecast, is_met, true), rest: total(forecast, is_met, false)))
  }

  Prospect { forecast, chance }
}

fn meets(pattern: Outcome, wanted: [Bool?]) -> Bool {
  for node, value in wanted {
    if value is not none and pattern.value_of(node) != value { return false }
  }

  true
}

// Adds up the runs or the lower bounds of the patterns that meet the goal, or of those that don't.
fn total(forecast: Forecast, is_met: [Bool], side: Bool) -> Size {
  var sum: Size = 0
  for at, pattern in forecast.patterns {
    if is_met[at] == side { sum += pattern.chance.amount() }
  }

  sum
}

fn shift_of(baseline: Chance, chance: Chance) -> Shift {
  match (baseline, chance) {
    (:range(before), :range(after)) if after.least > before.most => :raises
    (:range(before), :range(after)) if after.most < before.least => :lowers
    else => :no_difference_shown
  }
}
