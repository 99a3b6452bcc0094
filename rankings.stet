// Ranks holds by their chance of meeting a goal.

import ./chances { Chance, Range, whole }
import ./dynamics { Dynamics, Hold, HoldError }
import ./forecasts { Forecast }
import ./goals { Goal, GoalError, chance_of, holds_goal_chance, is_goal_chance }
import ./naming { is_refused }
import ./networks { Network }
import ./options { Options, every_hold, with_hold }
import ./starts { Start, StartError }

// A forecast, and its chance of ending in a pattern that meets the goal.
pub data Prospect { forecast: Forecast, chance: Chance }

// What a hold does to the chance. A sample never shows a difference.
pub type Shift = raises | lowers | no_difference_shown

pub data RankedHold { hold: Hold, forecast: Forecast, chance: Chance, shift: Shift }

// The `baseline` has no hold added. The holds with the highest chance come first, and those with
// too few runs to tell come last.
pub data Ranking { baseline: Prospect, holds: List<RankedHold> }

pub Ranking is Shown {
  fn text(self) -> Text { summary(@baseline, @holds) }
}

// The smallest difference that matters, in percentage points.
pub type Margin = Int where 1 <= it <= 100

// This isn't a field of Ranking, since a new one would break callers who take a Ranking apart.
pub data RankingWithMargin { baseline: Prospect, holds: List<RankedHold>, margin: Margin }

pub RankingWithMargin is Shown {
  fn text(self) -> Text {
    points = @margin.with_noun("percentage point", "percentage points")
    "{summary(@baseline, @holds)}\nMargin: {points}."
  }
}

// Has a line for each hold. Each forecast that's a sample or has wide ranges says so.
fn summary(baseline: Prospect, holds: [RankedHold]) -> Text {
  var lines: List<Text> = ["Chance of the goal with no hold added: {baseline.chance}"]
  add_warning(edit lines, baseline.forecast)
  for entry in holds {
    lines.push("Holding {entry.hold}: {entry.chance}, {entry.shift.name.replace("_", " ")}")
    add_warning(edit lines, entry.forecast)
  }

  lines.join("\n")
}

fn add_warning(edit lines: List<Text>, forecast: Forecast) {
  if forecast.coverage is :complete(reached) and not reached.has_wide_ranges { return }
  lines.push("- {forecast.coverage}")
}

pub fn rank_holds(
  network: Network,
  options: Options,
  start: Start,
  goal: Goal,
  holds: [Hold],
) -> Ranking fails HoldError | StartError | GoalError {
  // It fails only for a bad start, goal or hold.
  claim fails
    == (is_refused(network, start.on, start.off)
      or is_refused(network, goal.on, goal.off)
      or (Dynamics.new(network, options.holds, options.update) fails)
      or any hold in holds {
        Dynamics.new(network, with_hold(options, hold).holds, options.update) fails
      })

  // Each hold is listed as often as it was given, with its own forecast. `prospect` claims that its
  // chance is right.
  claim if succeeds {
    result.baseline == prospect(network, options, start, goal)
      and is_permutation(result.holds.map(entry => entry.hold), holds)
  }

  claim if succeeds {
    every entry in result.holds {
      prospect(network, with_hold(options, entry.hold), start, goal) returns own
        and is_entry(entry, own, result.baseline)
    }
  }

  claim if succeeds {
    every at in 1..result.holds.size {
      if result.holds[at].chance.figure() is some(later) {
        result.holds[at - 1].chance.figure() is some(earlier) and earlier >= later
      }
    }
  }

  // A hold with too few runs is never listed before one that has enough, or has a range.
  claim if succeeds {
    every at, entry in result.holds {
      every later in result.holds[at..] {
        if entry.chance.has_too_few_runs() { later.chance.has_too_few_runs() }
      }
    }
  }

  baseline = prospect(network, options, start, goal)
  var ranked = List<RankedHold>()
  for hold in holds {
    invariant every entry in ranked {
      prospect(network, with_hold(options, entry.hold), start, goal) returns own
        and is_entry(entry, own, baseline)
    }

    ranked.push(entry_for(hold, prospect(network, with_hold(options, hold), start, goal), baseline))
  }

  prove ranked.map(entry => entry.hold) == holds
  ranked.sort_by_int(entry => sort_key(entry.chance))
  Ranking { baseline, holds: ranked }
}

// Puts the highest figure first, and a chance that has none after a figure of 0.
fn sort_key(chance: Chance) -> Int {
  if chance.figure() is some(figure) { -figure } else { 1 }
}

// Returns the same ranking, in which a hold raises or lowers the chance only if it's at least the
// margin from the baseline. Two narrow ranges go by their figures, and any others by their nearer
// ends. A sample still shows no difference.
pub fn Ranking.with_margin(take self, margin: Margin) -> RankingWithMargin {
  spec before = old self

  // Nothing changes but the shifts.
  claim result.baseline == before.baseline and result.margin == margin
  claim result.holds.size == before.holds.size
  claim every at, entry in result.holds {
    entry == RankedHold { ..before.holds[at], shift: entry.shift }
  }

  claim every entry in result.holds {
    is_shift_by_margin(entry.shift, result.baseline.chance, entry.chance, margin)
  }

  // If either range is wide, a mark is right wherever in the ranges the true chances are.
  claim every entry in result.holds {
    is_worth_its_mark(entry.shift, result.baseline.chance, entry.chance, margin)
  }

  var ranking = RankingWithMargin { baseline: take @baseline, holds: take @holds, margin }
  for edit entry in ranking.holds {
    entry.shift = shift_by_margin(ranking.baseline.chance, entry.chance, margin)
  }

  ranking
}

// Returns an off hold and an on hold for each node that's neither held nor in the goal.
pub fn every_hold_outside_goal(network: Network, options: Options, goal: Goal) -> List<Hold> {
  claim every hold: Hold {
    result.has(hold)
      == (network.names.has(hold.node)
        and not goal.on.has(hold.node)
        and not goal.off.has(hold.node)
        and every held in options.holds { held.node != hold.node })
  }

  every_hold(network, options)
    .filter(hold => not goal.on.has(hold.node) and not goal.off.has(hold.node))
}

fn prospect(network: Network, options: Options, start: Start, goal: Goal) -> Prospect
    fails HoldError | StartError | GoalError {
  claim fails
    == (is_refused(network, start.on, start.off)
      or is_refused(network, goal.on, goal.off)
      or (Dynamics.new(network, options.holds, options.update) fails))
  claim if succeeds {
    result.forecast == forecasts.forecast(network, options, start)
  }

  claim if succeeds and Dynamics.new(network, options.holds, options.update) returns allowed {
    start.values(network, allowed) returns values
      and goal.values(network) returns wanted
      and is_goal_chance(allowed, values, wanted, result.forecast, result.chance)
  }

  wanted = goal.values(network)
  forecast = forecasts.forecast(network, options, start)
  chance = chance_of(forecast, wanted)
  prove if Dynamics.new(network, options.holds, options.update) returns allowed {
    start.values(network, allowed) returns values
      and is_goal_chance(allowed, values, wanted, forecast, chance)
  } by {
    if Dynamics.new(network, options.holds, options.update) returns allowed
        and start.values(network, allowed) returns values {
      holds_goal_chance(allowed, values, options.budget, wanted, forecast, chance)
    }
  }

  Prospect { forecast, chance }
}

fn entry_for(hold: Hold, take own: Prospect, baseline: Prospect) -> RankedHold {
  claim result.hold == hold and is_entry(result, old own, baseline)

  Prospect { forecast, chance } = take own
  RankedHold { hold, forecast, chance, shift: shift_of(baseline.chance, chance) }
}

fn shift_of(baseline: Chance, chance: Chance) -> Shift {
  claim is_shift(result, baseline, chance)

  match (baseline, chance) {
    (:range(before), :range(after)) if after.least > before.most => :raises
    (:range(before), :range(after)) if after.most < before.least => :lowers
    else => :no_difference_shown
  }
}

fn shift_by_margin(baseline: Chance, chance: Chance, margin: Margin) -> Shift {
  claim is_shift_by_margin(result, baseline, chance, margin)

  // Nobody is sent to try a hold for a difference that's too small, or that may not be there.
  claim if result is not :no_difference_shown {
    (is_margin_above(chance, baseline, margin) or is_margin_above(baseline, chance, margin))
      and is_shift(result, baseline, chance)
  }

  claim is_worth_its_mark(result, baseline, chance, margin)

  // Where both ranges are narrow, the figures alone decide.
  claim if baseline is :range(one)
      and one.is_narrow()
      and chance is :range(other)
      and other.is_narrow() {
    (result is :raises) == is_margin_above(chance, baseline, margin)
      and (result is :lowers) == is_margin_above(baseline, chance, margin)
  }

  match (baseline, chance) {
    (:range(before), :range(after)) if clears_margin(after, before, margin) => :raises
    (:range(before), :range(after)) if clears_margin(before, after, margin) => :lowers
    else => :no_difference_shown
  }
}

// A wide range's figure can be far from its true chance, so only its ends can be trusted.
fn clears_margin(upper: Range, lower: Range, margin: Margin) -> Bool {
  if upper.is_narrow() and lower.is_narrow() {
    upper.figure() - lower.figure() >= 10 * margin
  } else {
    100 * (upper.least - lower.most) >= margin * whole
  }
}

// The rest of this file defines the terms that the claims use.

spec fn is_entry(entry: RankedHold, own: Prospect, baseline: Prospect) -> Bool {
  opaque
  entry.forecast == own.forecast
    and entry.chance == own.chance
    and is_shift(entry.shift, baseline.chance, own.chance)
}

spec fn is_shift(shift: Shift, baseline: Chance, chance: Chance) -> Bool {
  (shift is :raises) == is_above(chance, baseline)
    and (shift is :lowers) == is_above(baseline, chance)
}

spec fn is_above(one: Chance, other: Chance) -> Bool {
  one is :range(upper) and other is :range(lower) and upper.least > lower.most
}

spec fn is_shift_by_margin(shift: Shift, baseline: Chance, chance: Chance, margin: Int) -> Bool {
  (shift is :raises) == is_marked_above(chance, baseline, margin)
    and (shift is :lowers) == is_marked_above(baseline, chance, margin)
}

// If either range is wide, their nearer ends have to be the margin apart, as well as their figures.
spec fn is_marked_above(one: Chance, other: Chance, margin: Int) -> Bool {
  is_above(one, other)
    and is_margin_above(one, other, margin)
    and one is :range(upper)
    and other is :range(lower)
    and ((upper.is_narrow() and lower.is_narrow())
      or 100 * upper.least >= 100 * lower.most + margin * whole)
}

spec fn is_margin_above(one: Chance, other: Chance, margin: Int) -> Bool {
  one.figure() is some(upper) and other.figure() is some(lower) and upper >= lower + 10 * margin
}

spec fn is_worth_its_mark(shift: Shift, baseline: Chance, chance: Chance, margin: Int) -> Bool {
  opaque
  if baseline is :range(before)
      and chance is :range(after)
      and not (before.is_narrow() and after.is_narrow()) {
    match shift {
      :raises => is_truly_above(after, before, margin)
      :lowers => is_truly_above(before, after, margin)
      :no_difference_shown => true
    }
  }
}

// Each chance in the upper range is at least the margin above each in the lower one. The two are
// written as fractions of the same `scale`.
spec fn is_truly_above(upper: Range, lower: Range, margin: Int) -> Bool {
  every scale: Int {
    every high: Int {
      every low: Int {
        if is_in(upper, high, scale) and is_in(lower, low, scale) {
          100 * (high - low) >= margin * scale
        }
      }
    }
  }
}

spec fn is_in(range: Range, amount: Int, scale: Int) -> Bool {
  scale > 0 and range.least * scale <= whole * amount <= range.most * scale
}
