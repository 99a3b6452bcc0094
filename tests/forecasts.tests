// Forecasts whose chances can be worked out by hand, and a comparison with the model.

import settle { Forecast, Hold, Network, Node, Options, Reached, Start, StartError, Update }
import ./examples { chain, faders, race, toggle }
import ./helpers { all_off, digits, is_about, one_at_a_time, together }
import ./model { Model }

// Expects a complete forecast of just these patterns, in this order.
fn expect_patterns(forecast: Forecast, patterns: [(Str, F64)]) {
  expect forecast.coverage is :complete(Reached { has_wide_ranges: false, .. })
  expect forecast.patterns.map(pattern => digits(pattern.states))
    == patterns.map(((states, _)) => Text(states))
  for at, pattern in forecast.patterns { expect is_about(pattern.chance, patterns[at].1) }
}

test "a toggle's chances depend on its start" {
  expect_patterns(settle.forecast(toggle(), one_at_a_time, all_off), [("10", 0.5), ("01", 0.5)])
  a_on = Start { on: ["a"], rest: :unknown }
  expect_patterns(settle.forecast(toggle(), one_at_a_time, a_on), [("10", 0.75), ("01", 0.25)])
}

test "a pattern that the start can't reach isn't listed" {
  forecast = settle.forecast(toggle(), together, all_off)
  expect_patterns(forecast, [("00 11", 1.0)])
  expect not forecast.patterns[0].is_steady() and forecast.patterns[0].value_of(0) is none
}

fn signal_and_memory() -> Network {
  Network.new([Node.truth_table("s", [], [false]), Node.threshold("m", [("s", 1), ("m", 1)], 1)])
}

const signal_on = Start { on: ["s"], rest: :off }

test "a fading signal can still trip a memory" {
  forecast = settle.forecast(signal_and_memory(), one_at_a_time, signal_on)
  expect_patterns(forecast, [("00", 0.5), ("01", 0.5)])
  expect forecast.patterns.map(pattern => digits(pattern.route)) == ["10 00", "10 11 01"]
  expect_patterns(settle.forecast(signal_and_memory(), together, signal_on), [("01", 1.0)])
}

test "a hold overrides the start" {
  options = Options { ..one_at_a_time, holds: [Hold.off("s")] }
  forecast = settle.forecast(signal_and_memory(), options, signal_on)
  expect_patterns(forecast, [("00", 1.0)])
  expect digits(forecast.patterns[0].route) == "00"
}

test "a race counts the times that it comes back to its start" {
  forecast = settle.forecast(Network.new(race()), one_at_a_time, all_off)
  expect_patterns(forecast, [("001", 2.0 / 3.0), ("010", 1.0 / 3.0)])
}

test "the budget counts the states that can be reached, however many nodes there are" {
  network = Network.new(chain(200))
  (start, update) = (Start { on: ["n0"], rest: :off }, each(Update.all))
  enough = settle.forecast(network, Options { update, budget: 200 }, start)
  expect_patterns(enough, [("1".repeat(200), 1.0)])
  expect enough.coverage is :complete(Reached { states: 200, .. })
  expect enough.patterns[0].route.size == 200

  short = settle.forecast(network, Options { update, budget: 199 }, start)
  expect short.coverage is :sample(sample) and sample.unfinished == sample.runs
  expect short.patterns.is_empty()
}

test "a sample's share is near the true chance, and the seed decides it" {
  network = Network.new(race() + faders(20))
  start = Start { off: ["x", "p", "q"], rest: :unknown }
  options = Options { ..one_at_a_time, seed: each(0..3) }
  forecast = settle.forecast(network, options, start)
  expect forecast.coverage is :sample(_) and forecast.patterns.size == 2
  expect network.names_on(forecast.patterns[0].states[0]) == ["q"]
  expect forecast.patterns[0].chance is :sampled(share)
    and share.fraction().is_near(2.0 / 3.0, 0.03)

  expect forecast == settle.forecast(network, options, start)
  expect forecast != settle.forecast(network, Options { ..options, seed: 9 }, start)
}

test "a start can't name an unknown node, or give one both values" {
  for start in [Start { on: ["c"], rest: :off }, Start { off: ["c"], rest: :unknown }] {
    expect settle.forecast(toggle(), together, start) fails StartError.unknown_node("c")
  }

  options = Options { ..together, holds: [Hold.on(each("a", "b"))] }
  expect settle.forecast(toggle(), options, Start {
    on: ["a"],
    off: ["a"],
    rest: :off,
  }) fails StartError.both_values("a")

  expect settle.forecast(toggle(), options, Start { on: ["a", "a"], rest: :off }) succeeds
}

test "a forecast refuses the holds that an exploration does" {
  expect settle.forecast(
    toggle(),
    Options { ..together, holds: [Hold.on("c")] },
    all_off,
  ) fails settle.HoldError.unknown_node("c")
  both = Options { ..together, holds: [Hold.on("a"), Hold.off("a")] }
  expect settle.forecast(toggle(), both, all_off) fails settle.HoldError.held_both_ways("a")
}

test "a network with no nodes ends in its one state" {
  expect_patterns(settle.forecast(Network.new([]), one_at_a_time, all_off), [("", 1.0)])
}

test "a complete forecast agrees with the model" (seed: Int, update: Update, fix_forced: Bool) {
  model = Model.random_mixed(seed, update)
  (start, starts) = model.random_start(seed)
  (chances, distances) = (model.chances(starts), model.distances(starts))
  options = Options { ..model.options(), budget: distances.size, fix_forced }
  forecast = settle.forecast(model.network(), options, start)
  expect forecast.names == model.network().names
  expect forecast.coverage == :complete(Reached { states: distances.size, has_wide_ranges: false })
  expect forecast.patterns.map(pattern => pattern.states.sorted()).sorted()
    == chances.keys().sorted()

  var previous = 1.0
  for pattern in forecast.patterns {
    :range(range) = pattern.chance else panic("a complete forecast has ranges")
    chance = chances[pattern.states.sorted()]
    expect range.low() - 1e-12 <= chance <= range.high() + 1e-12  // The model rounds too.
    expect range.high() - range.low() <= 0.0001 and range.low() <= previous
    expect chances.size > 1 or range.low() == 1.0
    previous = range.low()

    route = pattern.route
    expect starts.has(route[0]) and route.last() == pattern.states[0]
    expect pattern.states.all(state => distances[state] >= route.size - 1)
    for at in 1..route.size { expect model.next_states(route[at - 1]).has(route[at]) }
  }
}

test "one state over the budget makes a sample" (seed: Int, update: Update) {
  model = Model.random_mixed(seed, update)
  (start, starts) = model.random_start(seed)
  budget = model.distances(starts).size - 1
  if budget == 0 { return }

  forecast = settle.forecast(model.network(), Options { ..model.options(), budget, seed }, start)
  :sample(sample) = forecast.coverage else panic("it doesn't fit")
  counts = forecast.patterns.map(pattern => {
    :sampled(share) = pattern.chance else panic("a sample has no ranges")
    expect share.runs == sample.runs and share.count >= 1 and starts.has(pattern.route[0])
    expect model.endings()[pattern.route[0]].has(pattern.states.sorted())
    share.count
  })

  expect counts.reversed().is_sorted() and counts.sum() + sample.unfinished == sample.runs
}
