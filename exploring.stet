// Explores a network, and turns what the search found into a report.

part proofs/exploring

import ./census { is_census }
import ./dynamics { Dynamics, HoldError }
import ./findings { Finding, are_patterns, lists_each_once }
import ./forcing
import ./networks { Network }
import ./options { Options, fits }
import ./patterns { are_disjoint, highest_first, is_way_in }
import ./reach { is_final }
import ./reports { Count, Coverage, Pattern, Report }
import ./rules { State, agrees }
import ./runs
import ./sampling { runs_into }
import ./space { starts_into }

// Returns the patterns that the network can never leave.
pub fn explore(network: Network, options: Options) -> Report fails HoldError {
  // It fails only for a hold that names no node, or contradicts another.
  claim fails == (Dynamics.new(network, options.holds, options.update) fails)

  // Each pattern is a whole final pattern with nothing extra, and its route leads into it.
  claim if Dynamics.new(network, options.holds, options.update) returns allowed {
    succeeds and every pattern in result.patterns { is_sound(allowed, pattern) }
  }

  // No pattern is listed twice, and a complete report misses none.
  claim if Dynamics.new(network, options.holds, options.update) returns allowed {
    succeeds
      and are_disjoint(result.patterns.map(pattern => pattern.states))
      and if result.coverage is :complete(_) { has_every_pattern(allowed, result.patterns) }
  }

  // An exact count has the starts that can end nowhere else, and a sampled one the runs that ended
  // there.
  claim if Dynamics.new(network, options.holds, options.update) returns allowed {
    succeeds and every pattern in result.patterns {
      match pattern.starts {
        :exact(count) => count == starts_into(allowed, result.fixed, pattern.states[0])
        :sampled(count) => count == runs_into(allowed, pattern.states[0], runs.run.calls)
      }
    }
  }

  // No update changes a node that the report calls fixed, and every final pattern has its value.
  claim if Dynamics.new(network, options.holds, options.update) returns allowed {
    succeeds
      and forcing.is_trap(allowed, result.fixed)
      and forcing.loses_no_pattern(allowed, result.fixed)
  }

  // A held node never changes.
  claim if succeeds {
    every hold in options.holds {
      network.names.find(hold.node) is some(node) and every pattern in result.patterns {
        (every state in pattern.route { state[node] == hold.is_on })
          and every state in pattern.states { state[node] == hold.is_on }
      }
    }
  }

  // A count is exact only in a complete report, and the counts account for every start or run.
  claim if succeeds {
    (every pattern in result.patterns {
      (pattern.starts is :exact(_)) == (result.coverage is :complete(_))
    })
      and accounts_for(
        result.coverage,
        result.patterns.sum(pattern => pattern.starts.number()),
        result.fixed,
        options.budget,
      )
  }

  // The runs of a sample visit no more states than the budget.
  claim runs.Search.visit.calls.size <= options.budget

  dynamics = Dynamics.new(network, options.holds, options.update)
  fixed = if options.fix_forced { forcing.fix(dynamics) } else { dynamics.held }
  (findings, counts, coverage) = search(dynamics, fixed, options)
  listed = patterns_of(dynamics, findings, counts)
  spec found = listed
  proof lists_each_once(dynamics, fixed, findings, found.map(pattern => pattern.states))
  prove if coverage is :complete(_) { has_every_pattern(dynamics, found) }
  patterns = highest_first(listed, pattern => pattern.starts.number())
  proof ignores_order(dynamics, found, patterns)
  Report { names: network.names, fixed, patterns, coverage }
}

// Returns each pattern that was found, and a count for each.
fn search(
  dynamics: Dynamics,
  fixed: [Bool?],
  options: Options,
) -> (List<Finding>, List<Count>, Coverage) {
  proved require forcing.is_trap(dynamics, fixed)
  claim accounts_for(result.2, result.1.sum(count => count.number()), fixed, options.budget)
  claim are_patterns(dynamics, fixed, result.0) and result.1.size == result.0.size
  claim if result.2 is :complete(_) { is_census(dynamics, fixed, result.0) }
  claim every at, finding in result.0 {
    match result.1[at] {
      :exact(count) =>
        result.2 is :complete(_) and count == starts_into(dynamics, fixed, finding.entry(dynamics))
      :sampled(count) => result.2 is :sample(_)
        and count == runs_into(dynamics, finding.entry(dynamics), runs.run.calls)
    }
  }

  if fits(fixed.count(value => value is none), options.budget) {
    (findings, start_counts, complete) = census.explore(dynamics, fixed)
    (findings, start_counts.map(count => Count.exact(count)), :complete(complete))
  } else {
    (findings, run_counts, sample) = sampling.explore(dynamics, fixed, options.budget, options.seed)
    (findings, run_counts.map(count => Count.sampled(count)), :sample(sample))
  }
}

fn patterns_of(dynamics: Dynamics, findings: [Finding], counts: [Count]) -> List<Pattern> {
  proved require counts.size == findings.size and every finding in findings {
    agrees(finding.start, dynamics.held) and is_final(dynamics, finding.entry(dynamics))
  }

  claim are_patterns_of(dynamics, findings, result)
  claim result.map(pattern => pattern.starts) == counts

  List.filled_by(findings.size, at => {
    (route, states) = findings[at].route_and_states(dynamics)
    Pattern { states, route, starts: counts[at] }
  })
}

// The rest of this file defines the terms that the claims use.

pub spec fn is_sound(dynamics: Dynamics, pattern: Pattern) -> Bool {
  is_way_in(dynamics, pattern.route, pattern.states)
}

// Each final state that obeys the holds is in one of the patterns.
pub spec fn has_every_pattern(dynamics: Dynamics, patterns: [Pattern]) -> Bool {
  every state: State {
    if agrees(state, dynamics.held) and is_final(dynamics, state) {
      any pattern in patterns { pattern.states.has(state) }
    }
  }
}

// A report is complete just if the budget covers every way to set the free nodes. `counted` is the
// total of its patterns' counts.
spec fn accounts_for(coverage: Coverage, counted: Int, fixed: [Bool?], budget: Int) -> Bool {
  starts = 1 << fixed.count(value => value is none)
  match coverage {
    :complete(complete) =>
      starts <= budget and complete.starts == starts and counted + complete.undecided == starts
    :sample(sample) =>
      starts > budget and sample.explored == budget and counted + sample.unfinished == sample.runs
  }
}
