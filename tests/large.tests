// Shapes that small random networks don't reach.

import settle { Complete, Network, Node, Options, Update }
import ./examples { flippers, numbered, ring, switches }

// Counts up in binary, with n0 as the lowest bit, and stops once every node is on.
fn counter(size: Size) -> Network {
  names = numbered(size)
  Network.new(
    List.filled_by(
      size,
      bit => Node.tabulate(
        names[bit],
        names.map(name => name[..]),
        on => not on.has(false) or on[bit] == on[..bit].has(false),
      ),
    )
  )
}

test "a route can go through every state" {
  report = settle.explore(counter(16), Options { update: :together })
  expect report.patterns.map(pattern => (pattern.route.size, pattern.starts))
    == [(65_536, :exact(65_536))]
}

test "a sampled run can be thousands of updates long" {
  report = settle.explore(counter(16), Options { update: :together, budget: 65_535 })
  expect report.patterns.map(pattern => pattern.states) == [[List.filled(16, true)]]

  // The route counts from its random start to the top.
  route = report.patterns[0].route
  start = List.filled_by(16, bit => Int(route[0][bit]) << bit).sum()
  expect route.size == 65_536 - start and route.size > 2_000
}

test "every state can be a pattern of its own" {
  network = Network.new(switches(numbered(16)))
  report = settle.explore(network, Options { update: each(Update.all) })
  expect report.patterns.size == 65_536
  expect report.patterns.all(pattern => pattern.starts == :exact(1))
}

test "one pattern can have every state" {
  size = each(14, 16)
  report = settle.explore(Network.new(flippers(numbered(size))), Options { update: :one_at_a_time })
  expect report.patterns.map(pattern => pattern.states.size) == [1 << size]
  expect Set.of(report.patterns[0].states).size == 1 << size
}

test "nearly every start can be undecided" {
  report = settle.explore(ring(16), Options { update: :one_at_a_time })
  expect report.coverage == :complete(Complete { starts: 65_536, undecided: 65_534 })
}
