// Why the range for a goal has its true chance.

part of goals

spec fn follows_patterns(forecast: Forecast, wanted: [Bool?], chance: Chance) -> Bool {
  met = lower_bound_met(forecast.patterns, wanted)
  match forecast.coverage {
    :sample(sample) => chance is :sampled(share)
      and share.runs == sample.runs
      and share.count == runs_met(forecast.patterns, wanted)
    :complete(_) => chance is :range(range)
      and if every pattern in forecast.patterns { is_met(pattern, wanted) } {
        range.least == whole and range.most == whole
      } else if every pattern in forecast.patterns { not is_met(pattern, wanted) } {
        range.least == 0 and range.most == 0
      } else {
        range.least == met
          and whole - range.most
            == forecast.patterns.sum(pattern => pattern.chance.lower_bound()) - met
      }
  }
}

// A pattern's states all agree with the goal just if any one of them always will.
proof fn agrees_throughout(dynamics: Dynamics, pattern: Outcome, state: State, wanted: [Bool?]) {
  require reach.is_pattern(dynamics, pattern.states), pattern.states.has(state)
  claim always_agrees(dynamics, state, wanted) == is_met(pattern, wanted)
  claim is_final(dynamics, state) and state.size == dynamics.rules.size

  prove every other: State {
    if leads_to(dynamics, state, other) { pattern.states.has(other) }
  } by {
    reach.stays_inside(dynamics, pattern.states, state, other)
  }
}

proof fn splits_bounds(odds: Odds, patterns: [Outcome], wanted: [Bool?]) {
  require odds.scale > 0,
    every pattern in patterns {
      pattern.states.first() is some(entry)
        and odds.at(entry) == if is_met(pattern, wanted) { odds.scale } else { 0 }
    }

  decreases patterns.size
  claim lower_bound_at(odds, odds.scale, patterns) == lower_bound_met(patterns, wanted)
  claim lower_bound_at(odds, 0, patterns) + lower_bound_met(patterns, wanted)
    == patterns.sum(pattern => pattern.chance.lower_bound())

  if patterns.size > 0 { splits_bounds(odds, patterns[..patterns.size - 1], wanted) }
}

// If the patterns all meet the goal, it's certain, and if none does, it's impossible.
proof fn is_settled(
  dynamics: Dynamics,
  start: [Bool?],
  patterns: [Outcome],
  wanted: [Bool?],
  odds: Odds,
  is_certain: Bool,
) {
  require are_sound(dynamics, start, patterns),
    has_every_ending(dynamics, start, patterns),
    start.size == dynamics.rules.size
  require are_odds_of(dynamics, odds, state => always_agrees(dynamics, state, wanted))
  require every pattern in patterns { is_met(pattern, wanted) == is_certain }
  claim is_between(
    odds,
    start,
    if is_certain { whole } else { 0 },
    if is_certain { whole } else { 0 },
  )

  prove every pattern in patterns {
    every state in pattern.states { always_agrees(dynamics, state, wanted) == is_certain }
  } by {
    agrees_throughout(dynamics, pattern, state, wanted)
  }

  level = if is_certain { odds.scale } else { 0 }

  sum_bounds(every_start(start), first => odds.at(first), level, level)
}

pub proof fn holds_goal_chance(
  dynamics: Dynamics,
  start: [Bool?],
  budget: Int,
  wanted: [Bool?],
  forecast: Forecast,
  chance: Chance,
) {
  require is_forecast(dynamics, start, budget, forecast.patterns, forecast.coverage),
    start.size == dynamics.rules.size
  require follows_patterns(forecast, wanted, chance)
  claim is_goal_chance(dynamics, start, wanted, forecast, chance)

  patterns = forecast.patterns
  if forecast.coverage is :complete(_) and chance is :range(range) {
    prove every odds: Odds {
      if are_odds_of(dynamics, odds, state => always_agrees(dynamics, state, wanted)) {
        is_between(odds, start, range.least, range.most)
      }
    } by {
      if every pattern in patterns { is_met(pattern, wanted) } {
        is_settled(dynamics, start, patterns, wanted, odds, true)
      } else if every pattern in patterns { not is_met(pattern, wanted) } {
        is_settled(dynamics, start, patterns, wanted, odds, false)
      } else {
        prove every pattern in patterns {
          odds.at(pattern.states[0]) == if is_met(pattern, wanted) { odds.scale } else { 0 }
        } by {
          agrees_throughout(dynamics, pattern, pattern.states[0], wanted)
        }

        splits_bounds(odds, patterns, wanted)
      }
    }
  }
}
