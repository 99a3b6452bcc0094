// Explores a network, and turns what the search found into a report.

part proofs/exploring

import ./census { is_census }
import ./dynamics { Dynamics, HoldError }
import ./findings { Finding, are_patterns, highest_first, lists_each_once }
import ./forcing
import ./networks { Network }
import ./options { Options, fits }
import ./patterns { are_disjoint, is_way_in }
import ./reach { is_final }
import ./reports { Count, Coverage, Pattern, Report }
import ./rules { State, agrees }
import ./runs
import ./sampling { runs_into }
import ./space { starts_into }

// Returns the patterns that the network can never leave.
pub fn explore(network: Network, options: Options) -> Report fails HoldError {
  // It fails only for a hold that names no node, or contradicts another.
  claim fails == (Dynamics.new(network, options.holds, options.update) fails)

  // Each pattern is a whole final pattern with nothing extra, and its route leads into it.
  claim if Dynamics.new(network, options.holds, options.update) returns allowed {
    succeeds and every pattern in result.patterns { is_sound(allowed, pattern) }
  }

  // No pattern is listed twice, and a complete report misses none.
  claim if Dynamics.new(network, options.holds, options.update) returns allowed {
    succeeds
      and are_disjoint(result.patterns.map(pattern => pattern.states))
      and if result.coverage is :complete(_) { has_every_pattern(allowed, result.patterns) }
  }

  // An exact count has the starts that can end nowhere else, and a sampled one the runs that ended
  // there.
  claim if Dynamics.new(network, options.holds, options.update) returns allowed {
    succeeds and every pattern in result.patterns {
      match pattern.starts {
        :exact(count) => count == starts_into(allowed, result.fixed, pattern.states[0])
        :sampled(count) => count == runs_into(allowed, pattern.states[0], runs.run.calls)
      }
    }
  }

  // No update changes a node that the report calls fixed, and every final pattern has its value.
  claim if Dynamics.new(network, options.holds, options.update) returns allowed {
    succeeds
      and forcing.is_trap(allowed, result.fixed)
      and forcing.loses_no_pattern(allowed, result.fixed)
  }

  // A held node never changes.
  claim if succeeds {
    every hold in options.holds {
      network.names.find(hold.node) is some(node) and every pattern in result.patterns {
        (every state in pattern.route { state[node] == hold.is_on })
          and every state in pattern.states { state[node] == hold.is_on }
      }
    }
  }

  // A count is exact only in a complete report, and the counts account for every start or run.
  claim if succeeds {
    (every pattern in result.patterns {
      (pattern.starts is :exact(_)) == (result.coverage is :complete(_))
    })
      and accounts_for(
        result.coverage,
        result.patterns.sum(pattern => pattern.starts.number()),
        result.fixed,
        options.budget,
      )
  }

  // The runs of a sample visit no more states than the budget.
  claim runs.Search.visit.calls.size <= options.budget

  dynamics = Dynamics.new(network, options.holds, options.update)
  fixed = if options.fix_forced { forcing.fix(dynamics) } else { dynamics.held }
  (findings, coverage) = search(dynamics, fixed, options)
  spec found = findings
  ranked = highest_first(findings)
  proof ignores_order(dynamics, fixed, found, ranked)
  patterns = patterns_of(dynamics, ranked, is_exact: coverage is :complete(_))
  proof lists_each_once(dynamics, fixed, ranked, patterns.map(pattern => pattern.states))
  Report { names: network.names, fixed, patterns, coverage }
}

fn search(dynamics: Dynamics, fixed: [Bool?], options: Options) -> (List<Finding>, Coverage) {
  proved require forcing.is_trap(dynamics, fixed)
  claim accounts_for(result.1, result.0.sum(finding => finding.count), fixed, options.budget)
  claim are_patterns(dynamics, fixed, result.0)
  claim if result.1 is :complete(_) {
    is_census(dynamics, fixed, result.0)
  } else {
    every finding in result.0 {
      finding.count == runs_into(dynamics, finding.entry(dynamics), runs.run.calls)
    }
  }

  if fits(fixed.count(value => value is none), options.budget) {
    (findings, complete) = census.explore(dynamics, fixed)
    (findings, :complete(complete))
  } else {
    (findings, sample) = sampling.explore(dynamics, fixed, options.budget, options.seed)
    (findings, :sample(sample))
  }
}

fn patterns_of(dynamics: Dynamics, findings: [Finding], is_exact: Bool) -> List<Pattern> {
  proved require every finding in findings {
    agrees(finding.start, dynamics.held) and is_final(dynamics, finding.entry(dynamics))
  }

  claim are_patterns_of(dynamics, findings, result)
  claim every at, pattern in result {
    pattern.starts.number() == findings[at].count and (pattern.starts is :exact(_)) == is_exact
  }

  claim result.sum(pattern => pattern.starts.number()) == findings.sum(finding => finding.count)

  findings.map(finding => {
    starts: Count = if is_exact { :exact(finding.count) } else { :sampled(finding.count) }
    (route, states) = finding.route_and_states(dynamics)
    Pattern { states, route, starts }
  })
}

// The rest of this file defines the terms that the claims use.

pub spec fn is_sound(dynamics: Dynamics, pattern: Pattern) -> Bool {
  is_way_in(dynamics, pattern.route, pattern.states)
}

// Each final state that obeys the holds is in one of the patterns.
pub spec fn has_every_pattern(dynamics: Dynamics, patterns: [Pattern]) -> Bool {
  every state: State {
    if agrees(state, dynamics.held) and is_final(dynamics, state) {
      any pattern in patterns { pattern.states.has(state) }
    }
  }
}

// A report is complete just if the budget covers every way to set the free nodes. `counted` is the
// total of its patterns' counts.
spec fn accounts_for(coverage: Coverage, counted: Int, fixed: [Bool?], budget: Int) -> Bool {
  starts = 1 << fixed.count(value => value is none)
  match coverage {
    :complete(complete) =>
      starts <= budget and complete.starts == starts and counted + complete.undecided == starts
    :sample(sample) =>
      starts > budget and sample.explored == budget and counted + sample.unfinished == sample.runs
  }
}
