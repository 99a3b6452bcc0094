// Why a forecast keeps what was proved of its findings.

part of forecasts

spec fn obeys_holds(dynamics: Dynamics, start: [Bool?]) -> Bool {
  start.size == dynamics.held.size
    and every node, value in dynamics.held { value is none or start[node] == value }
}

spec fn are_ways_in(
  region: Region,
  endings: Endings,
  bounds: [Parts],
  findings: [Finding],
) -> Bool {
  findings.size == endings.entries.size
    and bounds.size == findings.size
    and every at, finding in findings {
      agrees(finding.start, region.start)
        and finding.count == bounds[at]
        and endings.entries[at] < region.states.size
        and finding.entry(region.dynamics) == region.states[endings.entries[at]]
    }
}

spec fn is_outcome_of(dynamics: Dynamics, finding: Finding, pattern: Outcome) -> Bool {
  is_way_in(dynamics, pattern.route, pattern.states)
    and pattern.route[0] == finding.start
    and pattern.states[0] == finding.entry(dynamics)
}

spec fn are_outcomes_of(dynamics: Dynamics, findings: [Finding], patterns: [Outcome]) -> Bool {
  patterns.size == findings.size
    and every at, pattern in patterns { is_outcome_of(dynamics, findings[at], pattern) }
}

// Wherever the start goes, it can get to one of the findings.
spec fn are_all_found(dynamics: Dynamics, start: [Bool?], findings: [Finding]) -> Bool {
  every first: State {
    every state: State {
      if agrees(first, start) and leads_to(dynamics, first, state) {
        any finding in findings { leads_to(dynamics, state, finding.entry(dynamics)) }
      }
    }
  }
}

proof fn finds_patterns(
  region: Region,
  endings: Endings,
  bounds: [Parts],
  found: [Finding],
  ranked: [Finding],
) {
  require endings.are_true(region),
    are_ways_in(region, endings, bounds, found),
    is_permutation(ranked, found)
  claim are_patterns(region.dynamics, region.start, ranked)
  claim are_all_found(region.dynamics, region.start, ranked)

  dynamics = region.dynamics
  exploring.ignores_order(dynamics, region.start, found, ranked)
  prove every finding in found { ranked.has(finding) }
  prove every state in region.states {
    any finding in found { leads_to(dynamics, state, finding.entry(dynamics)) }
  }

  prove every first: State {
    every state: State {
      if agrees(first, region.start) and leads_to(dynamics, first, state) {
        region.states.has(state)
      }
    }
  } by {
    regions.stays_in_region(region, first, state)
  }
}

proof fn lists_each_once(
  dynamics: Dynamics,
  start: [Bool?],
  findings: [Finding],
  patterns: [Outcome],
) {
  require are_patterns(dynamics, start, findings), are_outcomes_of(dynamics, findings, patterns)
  claim are_sound(dynamics, start, patterns)

  prove every i, one in patterns {
    every j, other in patterns {
      every state in one.states {
        if other.states.has(state) { i == j }
      }
    }
  } by {
    reach.leads_through(dynamics, one.states[0], state, other.states[0])
  }
}

proof fn misses_none(dynamics: Dynamics, start: [Bool?], findings: [Finding], patterns: [Outcome]) {
  require are_all_found(dynamics, start, findings), are_outcomes_of(dynamics, findings, patterns)
  claim has_every_ending(dynamics, start, patterns)

  prove every state: State {
    every at, finding in findings {
      if is_final(dynamics, state) and leads_to(dynamics, state, finding.entry(dynamics)) {
        patterns[at].states.has(state)
      }
    }
  } by {
    reach.stays_inside(dynamics, patterns[at].states, patterns[at].states[0], state)
  }
}
