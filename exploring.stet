// Explores a network, and turns what the search found into a report.

part proofs/exploring

import ./census { is_census }
import ./dynamics { Dynamics, HoldError }
import ./forcing
import ./networks { Network }
import ./options { Options, fits }
import ./reach { is_final, is_pattern, leads_to }
import ./reports { Count, Coverage, Finding, Pattern, Report, are_patterns }
import ./rules { State, agrees }
import ./runs
import ./sampling { runs_into }
import ./space { starts_into }

// Returns the patterns that the network can never leave.
pub fn explore(network: Network, options: Options) -> Report fails HoldError {
  // It fails only for a hold that names no node, or contradicts another.
  claim fails == (Dynamics.new(network, options.holds, options.update) fails)

  // Each pattern is a whole final pattern with nothing extra, and its route leads into it.
  claim if Dynamics.new(network, options.holds, options.update) returns allowed {
    succeeds and every pattern in result.patterns { is_sound(allowed, pattern) }
  }

  // No pattern is listed twice, and a complete report misses none.
  claim if Dynamics.new(network, options.holds, options.update) returns allowed {
    succeeds
      and are_disjoint(result.patterns)
      and if result.coverage is :complete(_) { has_every_pattern(allowed, result.patterns) }
  }

  // An exact count has the starts that can end nowhere else, and a sampled one the runs that ended
  // there.
  claim if Dynamics.new(network, options.holds, options.update) returns allowed {
    succeeds and every pattern in result.patterns {
      match pattern.starts {
        :exact(count) => count == starts_into(allowed, result.fixed, pattern.states[0])
        :sampled(count) => count == runs_into(allowed, pattern.states[0], runs.run.calls)
      }
    }
  }

  // No update changes a node that the report calls fixed, and every final pattern has its value.
  claim if Dynamics.new(network, options.holds, options.update) returns allowed {
    succeeds
      and forcing.is_trap(allowed, result.fixed)
      and forcing.loses_no_pattern(allowed, result.fixed)
  }

  // A held node never changes.
  claim if succeeds {
    every hold in options.holds {
      network.names.find(hold.node) is some(node) and every pattern in result.patterns {
        (every state in pattern.route { state[node] == hold.is_on })
          and every state in pattern.states { state[node] == hold.is_on }
      }
    }
  }

  // A count is exact only in a complete report, and the counts account for every start or run.
  claim if succeeds {
    (every pattern in result.patterns {
      (pattern.starts is :exact(_)) == (result.coverage is :complete(_))
    })
      and accounts_for(
        result.coverage,
        result.patterns.sum(pattern => pattern.starts.number()),
        result.fixed,
        options.budget,
      )
  }

  // The runs of a sample visit no more states than the budget.
  claim runs.Search.visit.calls.size <= options.budget

  dynamics = Dynamics.new(network, options.holds, options.update)
  fixed = if options.fix_forced { forcing.fix(dynamics) } else { dynamics.held }
  (findings, coverage) = search(dynamics, fixed, options)
  spec found = findings
  ranked = highest_first(findings)
  proof ignores_order(dynamics, fixed, found, ranked)
  patterns = patterns_of(dynamics, ranked, is_exact: coverage is :complete(_))
  proof lists_each_once(dynamics, fixed, ranked, patterns)
  prove if coverage is :complete(_) { has_every_pattern(dynamics, patterns) } by {
    misses_none(dynamics, fixed, ranked, patterns)
  }

  Report { names: network.names, fixed, patterns, coverage }
}

fn search(dynamics: Dynamics, fixed: [Bool?], options: Options) -> (List<Finding>, Coverage) {
  proved require forcing.is_trap(dynamics, fixed)
  claim accounts_for(result.1, result.0.sum(finding => finding.count), fixed, options.budget)
  claim are_patterns(dynamics, fixed, result.0)
  claim if result.1 is :complete(_) {
    is_census(dynamics, fixed, result.0)
  } else {
    every finding in result.0 {
      finding.count == runs_into(dynamics, finding.entry(dynamics), runs.run.calls)
    }
  }

  if fits(fixed.count(value => value is none), options.budget) {
    (findings, complete) = census.explore(dynamics, fixed)
    (findings, :complete(complete))
  } else {
    (findings, sample) = sampling.explore(dynamics, fixed, options.budget, options.seed)
    (findings, :sample(sample))
  }
}

pub fn highest_first(take findings: List<Finding>) -> List<Finding> {
  claim is_permutation(result, old findings)
    and result.sum(finding => finding.count) == (old findings).sum(finding => finding.count)
  claim every at in 1..result.size { result[at - 1].count >= result[at].count }

  findings.sort_by_int(finding => -finding.count)
  findings
}

fn patterns_of(dynamics: Dynamics, findings: [Finding], is_exact: Bool) -> List<Pattern> {
  proved require every finding in findings {
    agrees(finding.start, dynamics.held) and is_final(dynamics, finding.entry(dynamics))
  }

  claim are_patterns_of(dynamics, findings, result)
  claim every at, pattern in result {
    pattern.starts.number() == findings[at].count and (pattern.starts is :exact(_)) == is_exact
  }

  claim result.sum(pattern => pattern.starts.number()) == findings.sum(finding => finding.count)

  findings.map(finding => {
    starts: Count = if is_exact { :exact(finding.count) } else { :sampled(finding.count) }
    pattern_of(dynamics, finding, starts)
  })
}

// The route and the states are worked out from the rules again, so no mistake in a search could
// make a pattern that isn't closed.
fn pattern_of(dynamics: Dynamics, finding: Finding, starts: Count) -> Pattern {
  proved require agrees(finding.start, dynamics.held)
    and is_final(dynamics, finding.entry(dynamics))
  claim is_sound(dynamics, result)
    and result.starts == starts
    and result.states[0] == finding.entry(dynamics)

  route = dynamics.route(finding.start, finding.turns)
  states = dynamics.reachable(route[route.size - 1])
  proof reach.final_has_pattern(dynamics, states[0], states)
  Pattern { states, route, starts }
}

// The pattern is closed, lists each state once, and has none that doesn't lead to all the others.
// Its route leads into it, and both keep the held nodes at their values.
pub spec fn is_way_in(dynamics: Dynamics, route: [State], states: [State]) -> Bool {
  is_pattern(dynamics, states)
    and states.all_distinct(state => state)
    and dynamics.is_route(route)
    and route.last() is some(entry)
    and states.first() == entry
    and (every state in route { agrees(state, dynamics.held) })
    and every state in states { agrees(state, dynamics.held) }
}

pub spec fn is_sound(dynamics: Dynamics, pattern: Pattern) -> Bool {
  is_way_in(dynamics, pattern.route, pattern.states)
}

// No two of the patterns share a state.
spec fn are_disjoint(patterns: [Pattern]) -> Bool {
  every i, one in patterns {
    every j, other in patterns {
      i == j or every state in one.states { not other.states.has(state) }
    }
  }
}

// Each final state that obeys the holds is in one of the patterns.
pub spec fn has_every_pattern(dynamics: Dynamics, patterns: [Pattern]) -> Bool {
  every state: State {
    if agrees(state, dynamics.held) and is_final(dynamics, state) {
      any pattern in patterns { pattern.states.has(state) }
    }
  }
}

// A report is complete just if the budget covers every way to set the free nodes. `counted` is the
// total of its patterns' counts.
spec fn accounts_for(coverage: Coverage, counted: Int, fixed: [Bool?], budget: Int) -> Bool {
  starts = 1 << fixed.count(value => value is none)
  match coverage {
    :complete(complete) =>
      starts <= budget and complete.starts == starts and counted + complete.undecided == starts
    :sample(sample) =>
      starts > budget and sample.explored == budget and counted + sample.unfinished == sample.runs
  }
}
