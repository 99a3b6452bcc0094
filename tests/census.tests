import settle { Complete, Hold, Network, Node, Options, Update }
import ./examples { mammal, ring, toggle, yeast }
import ./helpers { digits }

test "a toggle that updates together has two steady states and a cycle" {
  report = settle.explore(toggle(), Options { update: :together })
  expect report.patterns.map(pattern => digits(pattern.states)) == ["11 00", "10", "01"]
  expect report.patterns.map(pattern => pattern.starts) == [:exact(2), :exact(1), :exact(1)]
  expect report.coverage == :complete(Complete { starts: 4, undecided: 0 })
}

test "a toggle that updates one node at a time can go either way, and has a route for each" {
  report = settle.explore(toggle(), Options { update: :one_at_a_time })
  expect report.patterns.map(pattern => digits(pattern.route)) == ["11 10", "00 01"]
  expect report.patterns.map(pattern => pattern.starts) == [:exact(1), :exact(1)]
  expect report.coverage == :complete(Complete { starts: 4, undecided: 2 })
}

test "a ring of three oscillates until a node is held" {
  free = settle.explore(ring(3), Options { update: :one_at_a_time })
  expect free.patterns.map(pattern => (pattern.states.size, pattern.starts)) == [(6, :exact(8))]

  held = settle.explore(ring(3), Options { update: :one_at_a_time, holds: [Hold.on("n0")] })
  expect held.patterns.map(pattern => digits(pattern.states)) == ["101"]
}

test "a network with no nodes has one steady state" {
  report = settle.explore(Network.new([]), Options { update: each(Update.all), budget: 1 })
  expect report.patterns.map(pattern => (pattern.states, pattern.starts)) == [([[]], :exact(1))]
}

test "yeast has its seven published steady states, with their published counts" {
  network = yeast()
  report = settle.explore(network, Options { update: :together, fix_forced: false })
  expect report.patterns.all(pattern => pattern.is_steady())
  expect report.patterns.map(pattern => pattern.starts.number()) == [1764, 151, 109, 9, 7, 7, 1]
  expect network.names_on(report.patterns[0].states[0]) == ["Cdh1", "Sic1"]
}

test "the mammalian cell cycle has its published rest state and cycle" {
  (update, cycle_size) = each((Update.together, 7), (Update.one_at_a_time, 112))
  report = settle.explore(mammal(), Options { update })
  expect report.patterns.map(pattern => (pattern.states.size, pattern.starts))
    == [(1, :exact(512)), (cycle_size, :exact(512))]
}

test "yeast has the same steady states once its starting signal is fixed off" {
  fixed = settle.explore(yeast(), Options { update: :together })
  whole = settle.explore(yeast(), Options { update: :together, fix_forced: false })
  expect fixed.fixed[0] == false
  expect fixed.coverage == :complete(Complete { starts: 1024, undecided: 0 })
  expect Set.of(fixed.patterns.map(pattern => pattern.states))
    == Set.of(whole.patterns.map(pattern => pattern.states))
}

test "one hold can fix a large network, which is then counted exactly" {
  options = Options { update: each(Update.all), holds: [Hold.on("n150")], budget: 1 }
  report = settle.explore(ring(200), options)
  expect report.fixed == List<Bool?>.filled_by(200, node => node % 2 == 0)
  expect report.patterns.map(pattern => pattern.starts) == [:exact(1)]
}

test "a node is forced if its weight on itself outvotes keeping its value" {
  network = Network.new([Node.threshold("a", [("a", -1)], 0, :keep)])
  expect settle.explore(network, Options { update: :together }).fixed == [false]
}
