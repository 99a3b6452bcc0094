// Why a forecast keeps what was proved of its findings.

part of forecasts

spec fn obeys_holds(dynamics: Dynamics, start: [Bool?]) -> Bool {
  start.size == dynamics.held.size
    and every node, value in dynamics.held { value is none or start[node] == value }
}

spec fn are_ways_in(region: Region, fates: Fates, findings: [Finding]) -> Bool {
  findings.size == fates.entries.size and every at, finding in findings {
    agrees(finding.start, region.start)
      and fates.entries[at] < region.states.size
      and finding.entry(region.dynamics) == region.states[fates.entries[at]]
  }
}

spec fn are_outcomes_of(dynamics: Dynamics, findings: [Finding], patterns: [Outcome]) -> Bool {
  patterns.size == findings.size and every at, pattern in patterns {
    findings[at].is_spelled_out(dynamics, pattern.route, pattern.states)
  }
}

// Wherever the start goes, it can get to one of the findings.
spec fn are_all_found(dynamics: Dynamics, start: [Bool?], findings: [Finding]) -> Bool {
  every first: State {
    every state: State {
      if agrees(first, start) and leads_to(dynamics, first, state) {
        any finding in findings { leads_to(dynamics, state, finding.entry(dynamics)) }
      }
    }
  }
}

proof fn finds_patterns(region: Region, fates: Fates, findings: [Finding]) {
  require fates.are_true(region.dynamics, region.states), are_ways_in(region, fates, findings)
  claim are_patterns(region.dynamics, region.start, findings)
  claim are_all_found(region.dynamics, region.start, findings)

  dynamics = region.dynamics

  prove every first: State {
    every state: State {
      if agrees(first, region.start) and leads_to(dynamics, first, state) {
        region.states.has(state)
      }
    }
  } by {
    regions.stays_in_region(region, first, state)
  }
}

proof fn misses_none(dynamics: Dynamics, start: [Bool?], findings: [Finding], patterns: [Outcome]) {
  require are_patterns(dynamics, start, findings), are_all_found(dynamics, start, findings)
  require are_outcomes_of(dynamics, findings, patterns)
  claim has_every_ending(dynamics, start, patterns)

  lists_each_once(dynamics, start, findings, patterns.map(pattern => pattern.states))
}

proof fn ignores_order(dynamics: Dynamics, start: [Bool?], found: [Outcome], ranked: [Outcome]) {
  require are_sound(dynamics, start, found), is_permutation(ranked, found)
  claim are_sound(dynamics, start, ranked)
  claim if has_every_ending(dynamics, start, found) { has_every_ending(dynamics, start, ranked) }
  claim if are_lower_bounds(dynamics, start, found) { are_lower_bounds(dynamics, start, ranked) }
}

proof fn same_bounds(
  dynamics: Dynamics,
  odds: Odds,
  level: Int,
  findings: [Finding],
  bounds: [Parts],
  patterns: [Outcome],
) {
  require patterns.size == bounds.size, bounds.size <= findings.size
  require every at, pattern in patterns {
    pattern.states.first() is some(entry)
      and entry == findings[at].entry(dynamics)
      and pattern.chance.lower_bound() == bounds[at]
  }

  decreases patterns.size
  claim lower_bound_at(odds, level, patterns) == bound_at(odds, level, dynamics, findings, bounds)

  last = patterns.size - 1
  if last >= 0 {
    same_bounds(dynamics, odds, level, findings, bounds[..last], patterns[..last])
  }
}

proof fn keeps_bounds(
  region: Region,
  fates: Fates,
  bounds: [Parts],
  findings: [Finding],
  patterns: [Outcome],
) {
  require fates.are_true(region.dynamics, region.states), flows.are_bounds(region, fates, bounds)
  require are_ways_in(region, fates, findings), are_outcomes_of(region.dynamics, findings, patterns)
  require every at, pattern in patterns { pattern.chance.lower_bound() == bounds[at] }
  claim are_lower_bounds(region.dynamics, region.start, patterns)

  dynamics = region.dynamics
  prove every given: Odds {
    if are_odds(dynamics, given) {
      is_between(
        given,
        region.start,
        lower_bound_at(given, given.scale, patterns),
        whole - lower_bound_at(given, 0, patterns),
      )
    }
  } by {
    odds.bounds_hold(region, fates, bounds, findings, given)
    same_bounds(dynamics, given, given.scale, findings, bounds, patterns)
    same_bounds(dynamics, given, 0, findings, bounds, patterns)
  }
}

proof fn singles_out(odds: Odds, patterns: [Outcome], own: Int) {
  require odds.scale > 0, own >= 0
  require every at, pattern in patterns {
    pattern.states.first() is some(entry)
      and odds.at(entry) == if at == own { odds.scale } else { 0 }
  }

  decreases patterns.size
  claim lower_bound_at(odds, odds.scale, patterns)
    == if own < patterns.size { patterns[own].chance.lower_bound() } else { 0 }
  claim lower_bound_at(odds, 0, patterns) + lower_bound_at(odds, odds.scale, patterns)
    == patterns.sum(pattern => pattern.chance.lower_bound())

  if patterns.size > 0 { singles_out(odds, patterns[..patterns.size - 1], own) }
}

proof fn ranges_hold(dynamics: Dynamics, start: [Bool?], patterns: [Outcome]) {
  require are_sound(dynamics, start, patterns), are_lower_bounds(dynamics, start, patterns)
  require every pattern in patterns {
    pattern.chance is :range(range)
      and whole - range.most == patterns.sum(other => other.chance.lower_bound()) - range.least
  }

  claim every pattern in patterns { has_true_chance(dynamics, start, pattern) }

  prove every pattern in patterns {
    is_final(dynamics, pattern.states[0]) and pattern.states[0].size == dynamics.rules.size
  } by {
    reach.pattern_is_final(dynamics, pattern.states, pattern.states[0])
  }

  prove every own, pattern in patterns {
    every odds: Odds {
      if are_odds_of(dynamics, odds, state => pattern.states.has(state)) {
        pattern.chance is :range(range) and is_between(odds, start, range.least, range.most)
      }
    }
  } by {
    singles_out(odds, patterns, own)
  }
}
