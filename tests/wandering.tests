// Networks that wander for a long time before they end.

import settle { Network, Node, Options, Reached, Sample, Share, Start }
import ./examples {
  chain, faders, first_on, flippers, gated_flippers, numbered, switches, tug_of_war,
}
import ./helpers { all_unknown, is_about, one_at_a_time }

// The nodes flip until they're all on, when p can end it, or all off, when q can.
fn wanderer(size: Size) -> Network {
  names = numbered(size)
  Network.new(
    names.map(name => Node.threshold(name, [(name, -1), ("p", -1), ("q", -1)], 0)) + [
      Node.threshold("p", names.map(name => (name[..], 1)) + [("q", -1), ("p", size + 1)], size),
      Node.threshold("q", names.map(name => (name[..], -1)) + [("p", -1), ("q", size + 1)], 0),
    ]
  )
}

test "a network that wanders for 100,000 updates still gets narrow ranges" {
  set_time_limit(60s)
  network = wanderer(14)
  forecast = settle.forecast(network, one_at_a_time, Start { off: ["p", "q"], rest: :unknown })
  expect forecast.coverage == :complete(Reached { states: 32_769, has_wide_ranges: false })
  expect forecast.patterns.map(pattern => network.names_on(pattern.states[0])).sorted()
    == [["p"], ["q"]]
  expect forecast.patterns.all(pattern => is_about(pattern.chance, 0.5))
}

test "a long tug of war gets narrow ranges" {
  forecast = settle.forecast(tug_of_war(200), one_at_a_time, first_on(60))
  expect forecast.patterns.map(pattern => pattern.value_of(0)) == [false, true]
  expect is_about(forecast.patterns[0].chance, 0.7) and is_about(forecast.patterns[1].chance, 0.3)
}

test "a far longer one stops with wide ranges, which still hold the true chances" {
  set_time_limit(120s)
  forecast = settle.forecast(tug_of_war(2_000), one_at_a_time, first_on(600))
  expect forecast.coverage == :complete(Reached { states: 2_001, has_wide_ranges: true })
  expect forecast.patterns.map(pattern => pattern.value_of(0)) == [false, true]
  for at, truth in [0.7, 0.3] {
    expect forecast.patterns[at].chance is :range(range)
      and range.low() <= truth <= range.high()
      and not range.is_narrow()
  }

  expect "{forecast}".lines()[0].ends_with("so long that the ranges are wider than 0.01%.")
}

// Each stage turns on after the one before it, unless the stop turns on first. The stop can't once
// the last stage is on, so the chance of getting there is 2^-size.
test "a pattern is listed however unlikely it is" {
  size = 150
  stages = List.filled_by(size, at => {
    if at == 0 {
      return Node.tabulate("n0", ["n0", "stop"], on => on[0] or not on[1])
    }

    Node.tabulate("n{at}", ["n{at}", "stop", "n{at - 1}"], on => on[0] or (not on[1] and on[2]))
  })

  stop = Node.tabulate("stop", ["stop", "n{size - 1}"], on => on[0] or not on[1])
  forecast = settle.forecast(Network.new(stages + [stop]), one_at_a_time, first_on(0))
  expect forecast.patterns.size == size + 1
  for pattern in forecast.patterns {
    expect is_about(pattern.chance, 0.5.powi(min(pattern.states[0].count(on => on), size)))
  }
}

test "a sample finds a pattern of thousands of states" {
  network = Network.new(flippers(numbered(12)) + faders(8))
  forecast = settle.forecast(network, one_at_a_time, all_unknown)
  expect forecast.patterns.map(pattern => pattern.states.size) == [4_096]
  expect forecast.coverage is :sample(sample) and sample.runs > 1_000 and sample.unfinished == 0
}

test "the end of a sample's budget doesn't cut runs short" {
  start = Start { on: ["n0"], off: List.filled_by(299, at => "n{at + 1}"), rest: :unknown }
  options = Options { update: :together, budget: 3_100 }
  forecast = settle.forecast(Network.new(chain(300) + faders(20)), options, start)
  expect forecast.coverage == :sample(Sample { runs: 10, unfinished: 0, explored: 3_000 })
}

test "a pattern that's over the budget counts as unfinished, and doesn't hide a small one" {
  // While the switch is on, the other nodes flip in any order, so they have 2^40 states.
  network = Network.new(switches(["switch"]) + gated_flippers("switch", numbered(40)))
  options = Options { ..one_at_a_time, budget: 20_000, seed: each(0..4) }
  forecast = settle.forecast(network, options, all_unknown)
  :sample(sample) = forecast.coverage else panic("it doesn't fit")
  expect forecast.patterns.map(pattern => pattern.states) == [[List.filled(41, false)]]
  expect sample.unfinished > 0
  expect forecast.patterns[0].chance
    == :sampled(Share { count: sample.runs - sample.unfinished, runs: sample.runs })
}
