// Explores a network, and turns what the search found into a report.

import ./census
import ./dynamics { Dynamics, Hold, Update }
import ./forcing
import ./networks { Network }
import ./reports { Count, Coverage, Finding, Pattern, Report }
import ./sampling

// A number of states. The upper limit is the most that the graph library can number.
pub type Budget = Int where 1 <= it <= 1 << 30

pub data Options {
  update: Update,
  holds: List<Hold> = [],

  // The most states to explore. If there are more starting states than this, they're sampled.
  budget: Budget = 100_000,

  // Whether to fix the nodes whose rules can give only one answer, as well as the held ones. The
  // final patterns are the same either way, but each fixed node halves the starting states.
  fix_forced: Bool = true,

  // Chooses the random runs of a sample. The same seed gives the same report.
  seed: Int = 0,
}

// Returns the patterns that the network can never leave.
pub fn explore(network: Network, options: Options) -> Report {
  dynamics = Dynamics.new(network, options.holds, options.update)
  fixed = if options.fix_forced { forcing.fix(dynamics) } else { dynamics.held }
  (findings, coverage) = search(dynamics, fixed, options)
  patterns = patterns_of(dynamics, findings, is_exact: coverage is :complete(_))
  Report { names: network.names, fixed, patterns, coverage }
}

fn search(dynamics: Dynamics, fixed: [Bool?], options: Options) -> (List<Finding>, Coverage) {
  if fits(fixed.count(value => value is none), options.budget) {
    (findings, complete) = census.explore(dynamics, fixed)
    (findings, :complete(complete))
  } else {
    (findings, sample) = sampling.explore(dynamics, fixed, options.budget, options.seed)
    (findings, :sample(sample))
  }
}

// Whether the budget covers every state of this many free nodes.
fn fits(free_count: Size, budget: Budget) -> Bool { free_count <= 30 and 1 << free_count <= budget }

fn patterns_of(dynamics: Dynamics, take findings: List<Finding>, is_exact: Bool) -> List<Pattern> {
  findings.sort_by_int(finding => -finding.count)
  findings.map(finding => {
    starts: Count = if is_exact { :exact(finding.count) } else { :sampled(finding.count) }
    pattern_of(dynamics, finding, starts)
  })
}

// The route and the states are worked out from the rules again, so no mistake in a search could
// make a pattern that isn't closed.
fn pattern_of(dynamics: Dynamics, finding: Finding, starts: Count) -> Pattern {
  route = dynamics.route(finding.start, finding.turns)
  Pattern { states: dynamics.reachable(route[route.size - 1]), route, starts }
}
