// Forecasts where a network ends from a chosen start, and how likely each ending is.

part proofs/forecasts

import ./chances { Chance, Parts, Range, Share, whole }
import ./dynamics { Dynamics, HoldError }
import ./fates { Fates }
import ./findings { Finding, are_patterns, lists_each_once }
import ./flows { Effort, lower_bounds }
import ./naming { is_refused }
import ./networks { Network }
import ./odds { Odds, are_odds, are_odds_of, bound_at, is_between }
import ./options { Options }
import ./patterns { are_disjoint, describe, highest_first, is_way_in, value_throughout }
import ./reach { is_final, leads_to }
import ./regions { Region, is_over }
import ./rules { State, agrees }
import ./samples { Sample }
import ./starts { Start, StartError }
import ./walks

// A final pattern that the start can reach.
pub data Outcome {
  // If nodes update together, these are in the order of the cycle.
  states: List<State>,

  // A way in from a starting state, one update at a time. Its last state is the first of `states`.
  route: List<State>,
  chance: Chance,
}

pub fn Outcome.is_steady(self) -> Bool { @states.size == 1 }

// The value that a node has throughout the pattern, or none if it varies.
pub fn Outcome.value_of(self, node: Size) -> Bool? { value_throughout(@states, node) }

// The budget covered all the `states` that the start can reach. If the network wanders for too
// long, the work stops early, and leaves ranges that are wider than 0.0001.
pub data Reached { states: Size, has_wide_ranges: Bool }

pub type ForecastCoverage = complete(Reached) | sample(Sample)

pub data Forecast {
  // A State has a value for each of these nodes, in this order.
  names: List<Text>,

  // The likeliest come first.
  patterns: List<Outcome>,
  coverage: ForecastCoverage,
}

pub ForecastCoverage is Shown {
  fn text(self) -> Text {
    match self {
      :complete(reached) => {
        all = "Explored every state that the start can reach ({reached.states.with_commas()})."
        if not reached.has_wide_ranges { return all }
        "{all} The network wanders for so long that the ranges are wider than 0.01%."
      }
      :sample(sample) => sample.summary()
    }
  }
}

// A summary, with a line for each pattern.
pub Forecast is Shown {
  fn text(self) -> Text {
    var lines: List<Text> = ["{@coverage}"]
    for pattern in @patterns { lines.push("- {pattern.chance}: {@describe(pattern)}") }
    lines.join("\n")
  }
}

// Says which nodes are on throughout one of this forecast's patterns, and which vary.
pub fn Forecast.describe(self, pattern: Outcome) -> Text { describe(@names, pattern.states) }

pub fn forecast(network: Network, options: Options, start: Start) -> Forecast
    fails HoldError | StartError {
  // It fails only for a bad hold, or a start that names no node or gives one both values.
  claim fails
    == ((Dynamics.new(network, options.holds, options.update) fails)
      or is_refused(network, start.on, start.off))

  claim if succeeds and Dynamics.new(network, options.holds, options.update) returns allowed {
    start.values(network, allowed) returns values
      and is_forecast(allowed, values, options.budget, result.patterns, result.coverage)
  }

  // A held node never changes.
  claim if succeeds {
    every hold in options.holds {
      network.names.find(hold.node) is some(node) and every pattern in result.patterns {
        (every state in pattern.route { state[node] == hold.is_on })
          and every state in pattern.states { state[node] == hold.is_on }
      }
    }
  }

  claim if succeeds { result.names == network.names }

  dynamics = Dynamics.new(network, options.holds, options.update)
  values = start.values(network, dynamics)
  (patterns, coverage) = match Region.within(options.budget, dynamics, values) {
    some(region) => complete(dynamics, region)
    none => sampled(dynamics, values, options)
  }

  Forecast { names: network.names, patterns, coverage }
}

fn complete(dynamics: Dynamics, region: Region) -> (List<Outcome>, ForecastCoverage) {
  proved require region.dynamics == dynamics and obeys_holds(dynamics, region.start)
  claim are_sound(dynamics, region.start, result.0)
  claim result.1 is :complete(reached)
    and reached.states == region.states.size
    and is_complete(dynamics, region.start, result.0, reached)

  fates = region.fates()
  bounds = lower_bounds(region, fates, Effort {})
  findings = ways_in(region, fates)
  proof finds_patterns(region, fates, findings)

  total = bounds.sum()
  ranges = bounds.map(bound => Chance.range(Range.from_bounds(bound, rest: total - bound)))
  listed = outcomes_of(dynamics, region.start, findings, ranges)
  spec found = listed
  proof misses_none(dynamics, region.start, findings, found)
  proof keeps_bounds(region, fates, bounds, findings, found)

  patterns = highest_first(listed, pattern => pattern.chance.lower_bound())
  proof ignores_order(dynamics, region.start, found, patterns)
  proof ranges_hold(dynamics, region.start, patterns)

  has_wide_ranges =
    patterns.any(pattern => pattern.chance is :range(range) and not range.is_narrow())
  (patterns, :complete(Reached { states: region.states.size, has_wide_ranges }))
}

fn ways_in(region: Region, fates: Fates) -> List<Finding> {
  claim are_ways_in(region, fates, result)

  fates.entries.map(entry => region.way_to(entry))
}

fn sampled(
  dynamics: Dynamics,
  start: [Bool?],
  options: Options,
) -> (List<Outcome>, ForecastCoverage) {
  proved require obeys_holds(dynamics, start)
  claim are_sound(dynamics, start, result.0)
  claim result.1 is :sample(sample)
    and sample.explored <= options.budget
    and is_sample(result.0, sample)

  (findings, run_counts, sample) = walks.sample(dynamics, start, options.budget, options.seed)
  shares = run_counts.map(count => Chance.sampled(Share { count, runs: sample.runs }))
  listed = outcomes_of(dynamics, proof_only(start), findings, shares)
  spec found = listed
  patterns = highest_first(listed, pattern => pattern.chance.run_count())
  proof ignores_order(dynamics, start, found, patterns)
  (patterns, :sample(sample))
}

fn outcomes_of(
  dynamics: Dynamics,
  start: ProofOnly<List<Bool?>>,
  findings: [Finding],
  given: [Chance],
) -> List<Outcome> {
  proved require obeys_holds(dynamics, start)
    and are_patterns(dynamics, start, findings)
    and given.size == findings.size
  claim are_sound(dynamics, start, result) and are_outcomes_of(dynamics, findings, result)
  claim every at, pattern in result { pattern.chance == given[at] }

  var patterns = List<Outcome>()
  for at, finding in findings {
    (route, states) = finding.route_and_states(dynamics)
    patterns.push(Outcome { states, route, chance: given[at] })
  }

  proof lists_each_once(dynamics, start, findings, patterns.map(pattern => pattern.states))
  patterns
}

// The rest of this file defines the terms that the claims use.

// All that's claimed of a forecast. It's a sample only if the start can reach more states than the
// budget.
pub spec fn is_forecast(
  dynamics: Dynamics,
  start: [Bool?],
  budget: Int,
  patterns: [Outcome],
  coverage: ForecastCoverage,
) -> Bool {
  are_sound(dynamics, start, patterns) and match coverage {
    :complete(reached) =>
      reached.states <= budget and is_complete(dynamics, start, patterns, reached)
    :sample(sample) =>
      is_over(budget, dynamics, start) and sample.explored <= budget and is_sample(patterns, sample)
  }
}

// Each is a whole final pattern with a route into it from a starting state, and no two share a
// state.
pub spec fn are_sound(dynamics: Dynamics, start: [Bool?], patterns: [Outcome]) -> Bool {
  (every pattern in patterns {
    is_way_in(dynamics, pattern.route, pattern.states) and agrees(pattern.route[0], start)
  }) and are_disjoint(patterns.map(pattern => pattern.states))
}

// No pattern is missing, and each has a range with its true chance. They're narrow unless the
// forecast says otherwise.
spec fn is_complete(
  dynamics: Dynamics,
  start: [Bool?],
  patterns: [Outcome],
  reached: Reached,
) -> Bool {
  has_every_ending(dynamics, start, patterns)
    and are_lower_bounds(dynamics, start, patterns)
    and (every pattern in patterns {
      pattern.chance is :range(_) and has_true_chance(dynamics, start, pattern)
    })
    and reached.has_wide_ranges == any pattern in patterns {
      pattern.chance is :range(range) and 10_000 * (range.most - range.least) > whole
    }
}

// Each final state that a starting state leads to is in one of the patterns.
pub spec fn has_every_ending(dynamics: Dynamics, start: [Bool?], patterns: [Outcome]) -> Bool {
  every first: State {
    every state: State {
      if agrees(first, start) and leads_to(dynamics, first, state) and is_final(dynamics, state) {
        any pattern in patterns { pattern.states.has(state) }
      }
    }
  }
}

spec fn has_true_chance(dynamics: Dynamics, start: [Bool?], pattern: Outcome) -> Bool {
  opaque
  pattern.chance is :range(range) and every odds: Odds {
    if are_odds_of(dynamics, odds, state => pattern.states.has(state)) {
      is_between(odds, start, range.least, range.most)
    }
  }
}

// For any kind of ending, the lower ends of its patterns' ranges add up to no more than its chance.
// The same goes for its opposite.
pub spec fn are_lower_bounds(dynamics: Dynamics, start: [Bool?], patterns: [Outcome]) -> Bool {
  opaque
  every odds: Odds {
    if are_odds(dynamics, odds) {
      is_between(
        odds,
        start,
        lower_bound_at(odds, odds.scale, patterns),
        whole - lower_bound_at(odds, 0, patterns),
      )
    }
  }
}

// The total of the lower bounds of the patterns that have this chance.
pub spec fn lower_bound_at(odds: Odds, level: Int, patterns: [Outcome]) -> Int {
  patterns.sum(pattern => if pattern.states.first() is some(entry) and odds.at(entry) == level {
    pattern.chance.lower_bound()
  } else {
    0
  })
}

// Each pattern has a share of all the runs, and with the unfinished ones they add up.
spec fn is_sample(patterns: [Outcome], sample: Sample) -> Bool {
  (every pattern in patterns {
    pattern.chance is :sampled(share) and share.runs == sample.runs
  }) and patterns.sum(pattern => pattern.chance.run_count()) + sample.unfinished == sample.runs
}
