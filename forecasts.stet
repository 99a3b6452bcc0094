// Forecasts where a network ends from a chosen start, and how likely each ending is.

import ./chances { Chance, Parts, Range, Share }
import ./dynamics { Dynamics, HoldError }
import ./endings { Endings }
import ./exploring { Options, highest_first }
import ./flows { Effort, lower_bounds }
import ./networks { Network }
import ./regions { Region }
import ./reports { Coverage, Finding, Sample, describe, value_throughout }
import ./rules { State }
import ./starts { Start, StartError }
import ./walks

// A final pattern that the start can reach.
pub data Outcome {
  // If nodes update together, these are in the order of the cycle.
  states: List<State>,

  // A way in from a starting state, one update at a time. Its last state is the first of `states`.
  route: List<State>,
  chance: Chance,
}

pub fn Outcome.is_steady(self) -> Bool { @states.size == 1 }

// The value that a node has throughout the pattern, or none if it varies.
pub fn Outcome.value_of(self, node: Size) -> Bool? { value_throughout(@states, node) }

// The budget covered all the `states` that the start can reach. If the network wanders for too
// long, the work stops early, and leaves ranges that are wider than 0.0001.
pub data Reached { states: Size, has_wide_ranges: Bool }

pub type ForecastCoverage = complete(Reached) | sample(Sample)

pub data Forecast {
  // A State has a value for each of these nodes, in this order.
  names: List<Text>,

  // The likeliest come first.
  patterns: List<Outcome>,
  coverage: ForecastCoverage,
}

pub ForecastCoverage is Shown {
  fn text(self) -> Text {
    match self {
      :complete(reached) => {
        all = "Explored every state that the start can reach ({reached.states.with_commas()})."
        if not reached.has_wide_ranges { return all }
        "{all} The network wanders for so long that the ranges are wider than 0.01%."
      }
      :sample(sample) => "{Coverage.sample(sample)}"
    }
  }
}

// A summary, with a line for each pattern.
pub Forecast is Shown {
  fn text(self) -> Text {
    var lines: List<Text> = ["{@coverage}"]
    for pattern in @patterns { lines.push("- {pattern.chance}: {@describe(pattern)}") }
    lines.join("\n")
  }
}

// Says which nodes are on throughout one of this forecast's patterns, and which vary.
pub fn Forecast.describe(self, pattern: Outcome) -> Text { describe(@names, pattern.states) }

pub fn forecast(network: Network, options: Options, start: Start) -> Forecast
    fails HoldError | StartError {
  dynamics = Dynamics.new(network, options.holds, options.update)
  values = start.values(network, dynamics)
  (patterns, coverage) = match Region.within(options.budget, dynamics, values) {
    some(region) => complete(dynamics, region)
    none => sampled(dynamics, values, options)
  }

  Forecast { names: network.names, patterns, coverage }
}

// Here a finding's count is the lower bound of its chance.
fn complete(dynamics: Dynamics, region: Region) -> (List<Outcome>, ForecastCoverage) {
  endings = Endings.of(region)
  bounds = lower_bounds(region, endings, Effort {})
  findings = List.filled_by(bounds.size, at => region.way_to(endings.entries[at], bounds[at]))
  total = bounds.sum()
  patterns = highest_first(findings).map(finding => {
    range = Range.from_bounds(finding.count, rest: total - finding.count)
    outcome_of(dynamics, finding, :range(range))
  })

  has_wide_ranges =
    patterns.any(pattern => pattern.chance is :range(range) and not range.is_narrow())
  (patterns, :complete(Reached { states: region.states.size, has_wide_ranges }))
}

fn sampled(
  dynamics: Dynamics,
  start: [Bool?],
  options: Options,
) -> (List<Outcome>, ForecastCoverage) {
  (findings, sample) = walks.sample(dynamics, start, options.budget, options.seed)
  patterns = highest_first(findings).map(finding => {
    outcome_of(dynamics, finding, :sampled(Share { count: finding.count, runs: sample.runs }))
  })

  (patterns, :sample(sample))
}

// The route and the states are worked out from the rules again, as they are for a report.
fn outcome_of(dynamics: Dynamics, finding: Finding, chance: Chance) -> Outcome {
  route = dynamics.route(finding.start, finding.turns)
  Outcome { states: dynamics.reachable(route[route.size - 1]), route, chance }
}
