// A sample's counts and its work, on networks where both can be worked out by hand.

import settle { Network, Node, Options, Report, Sample }
import ./examples { faders }
import ./helpers { digits }

fn sample_of(report: Report) -> Sample {
  :sample(sample) = report.coverage else panic("the network is over the budget")
  sample
}

// Expects just these patterns, named by their first nodes, each with its share of the finished
// runs. A fair draw is more than four standard deviations out about once in 16,000 times.
fn expect_shares(report: Report, shares: [(Str, F64)]) {
  sample = sample_of(report)
  finished = F64(sample.runs - sample.unfinished)
  expect finished >= 2_000.0 and report.patterns.size == shares.size
  for (name, share) in shares {
    pattern = report.patterns.first_where(pattern => digits(pattern.states).starts_with(name))
      else panic("{name} is missing")
    error = F64(pattern.starts.number()) - finished * share
    expect error.abs() <= 4.0 * (finished * share * (1.0 - share)).sqrt()
  }
}

test "a sample draws its starts evenly, and counts each run for the pattern that it ends in" {
  // Each node stays on only if those before it are on too.
  stairs = [
    Node.threshold("a", [("a", 1)], 1),
    Node.threshold("b", [("a", 1), ("b", 1)], 2),
    Node.threshold("c", [("a", 1), ("b", 1), ("c", 1)], 3),
  ]

  options = Options { update: :together, budget: 20_000, fix_forced: false, seed: each(0..3) }
  expect_shares(settle.explore(Network.new(stairs + faders(14)), options), [
    ("000", 0.5),
    ("100", 0.25),
    ("110", 0.125),
    ("111", 0.125),
  ])
}

test "a run gives each node the same chance to update first" {
  // A racer stays on, and turns on if no other has. So from 000, the first to update wins.
  racers = ["a", "b", "c"].map(
    name => Node.tabulate(
      name,
      [name] + ["a", "b", "c"].filter(other => other != name),
      on => on[0] or not on.has(true),
    )
  )

  options = Options { update: :one_at_a_time, budget: 60_000, fix_forced: false, seed: each(0..2) }
  (winner, other) = (1.0 / 8.0 + 1.0 / 24.0, 1.0 / 8.0)
  expect_shares(settle.explore(Network.new(racers + faders(14)), options), [
    ("100", winner),
    ("010", winner),
    ("001", winner),
    ("110", other),
    ("101", other),
    ("011", other),
    ("111", other),
  ])
}

test "every state of a run is charged to the budget, whether or not its pattern is new" {
  // A run is in its start, and then in the steady state. The last two get one state each.
  options = Options { update: :together, budget: 1_000, fix_forced: false, seed: each(0..3) }
  report = settle.explore(Network.new(faders(60)), options)
  expect sample_of(report) == Sample { runs: 501, unfinished: 2, explored: 1_000 }
  expect report.patterns.map(pattern => pattern.starts) == [:sampled(499)]
}
