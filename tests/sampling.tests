import settle { Network, Options, Sample, Update }
import ./examples { faders, gated_flippers, mammal, numbered, ring, switches, toggle_nodes, yeast }
import ./helpers { all_unknown }

test "a count is exact with a budget of every state, and sampled with one less" {
  enough = settle.explore(mammal(), Options { update: :together, budget: 1024 })
  expect enough.coverage is :complete(_)
  expect enough.patterns.all(pattern => pattern.starts is :exact(_))

  short = settle.explore(mammal(), Options { update: :together, budget: 1023 })
  expect short.coverage is :sample(Sample { explored: 1023, .. })
  expect short.patterns.map(pattern => pattern.states.size).sorted() == [1, 7]
  expect short.patterns.all(pattern => pattern.starts is :sampled(_))
}

test "a sample of yeast is near the published share of 86%" {
  options = Options { update: :together, budget: 2_000, fix_forced: false, seed: each(0..5) }
  report = settle.explore(yeast(), options)
  :sample(sample) = report.coverage else panic("yeast has 2,048 states")
  expect 78 <= 100 * report.patterns[0].starts.number() / sample.runs <= 94
}

test "a sample finds a pattern that has many branches" {
  report = settle.explore(mammal(), Options { update: :one_at_a_time, budget: 1_000 })
  expect report.patterns.map(pattern => pattern.states.size).sorted() == [1, 112]
}

test "the seed decides the sample" {
  options = Options { update: each(Update.all), budget: 500 }
  report = settle.explore(yeast(), options)
  expect report == settle.explore(yeast(), options)
  expect report != settle.explore(yeast(), Options { ..options, seed: 1 })
}

test "a network can have more nodes than a word has bits" {
  report = settle.explore(ring(101), Options { update: :together, budget: 1_000 })
  expect report.patterns.size >= 3
  expect report.patterns.all(pattern => pattern.states.size == 202)
}

test "a pattern that's over the budget isn't reported, and doesn't hide a small one" {
  // While the switch is on, the other nodes flip in any order, so they have 2^40 states.
  network = Network.new(switches(["switch"]) + gated_flippers("switch", numbered(40)))
  report =
    settle.explore(network, Options { update: :one_at_a_time, budget: 8_000, seed: each(0..4) })
  expect report.patterns.map(pattern => pattern.states) == [[List.filled(41, false)]]
  expect report.coverage is :sample(sample) and sample.unfinished > 0
}

test "a budget too small to finish a run reports no pattern" {
  report = settle.explore(ring(3), Options { update: :one_at_a_time, budget: 1 })
  expect report.patterns.is_empty()
  expect report.coverage == :sample(Sample { runs: 1, unfinished: 1, explored: 1 })
}

test "one seed gives each kind of sample its own runs" {
  network = Network.new(toggle_nodes() + faders(20))
  options = Options { update: :one_at_a_time, budget: 2_000, fix_forced: false, seed: 7 }
  expect "{settle.explore(network, options)}" == """
    A sample of 178 runs (5 unfinished). Patterns may be missing.
    - 89 sampled runs: steady with b on
    - 84 sampled runs: steady with a on
    """
  expect "{settle.forecast(network, options, all_unknown)}" == """
    A sample of 173 runs (0 unfinished). Patterns may be missing.
    - 51.4% (89 of 173 sampled runs): steady with b on
    - 48.6% (84 of 173 sampled runs): steady with a on
    """
}
