import settle { Hold, Network, Node, Options, Update }
import ./examples { flippers, gated_flippers, mammal, numbered, ring, switches, toggle }
import ./helpers { digits }
import ./model { Model }

// The lamp shows the switch, and nothing depends on the lamp.
fn lamp() -> Network {
  Network.new(switches(["switch"]) + [Node.threshold("lamp", [("switch", 1)], 1)])
}

test "holding one side of a toggle loses the other's steady state" {
  comparison = settle.try_holds(toggle(), Options { update: :one_at_a_time }, [Hold.on("a")])
  effect = comparison.effects[0]
  expect effect.verdict == :changed and effect.gained.is_empty()
  expect effect.lost.map(at => digits(comparison.baseline.patterns[at].states)) == ["01"]
}

test "a hold that stops a cycle gains a steady state" {
  effect =
    settle.try_holds(ring(3), Options { update: :one_at_a_time }, [Hold.off("n0")]).effects[0]
  expect effect.verdict == :changed and effect.lost == [0]
  expect effect.gained.map(at => digits(effect.report.patterns[at].states)) == ["010"]
}

test "holding a node that nothing depends on changes nothing" {
  effects = settle.try_every_hold(lamp(), Options { update: each(Update.all) }).effects
  expect effects.map(effect => "{effect.hold}: {effect.verdict.name}")
    == ["switch off: changed", "switch on: changed", "lamp off: unchanged", "lamp on: unchanged"]
}

test "a pattern that a sample missed isn't called lost or gained" {
  options = Options { update: :together, budget: 3, seed: each(0..20) }
  effect = settle.try_holds(lamp(), options, [Hold.on("lamp")]).effects[0]
  expect effect.report.patterns.size == 2
  expect effect.verdict == :no_change_found
}

test "without Rb, a mammalian cell cycles even with no growth signal" {
  options = Options { update: :together, holds: [Hold.off("CycD")] }
  comparison = settle.try_holds(mammal(), options, [Hold.off("Rb")])
  expect comparison.baseline.patterns.map(pattern => pattern.is_steady()) == [true]
  expect comparison.effects[0].gained.any(
    at => not comparison.effects[0].report.patterns[at].is_steady()
  )
}

test "a node that's held already is skipped, and can't be held the other way" {
  options = Options { update: :together, holds: [Hold.on("a")] }
  expect settle.try_every_hold(toggle(), options).effects.map(effect => effect.hold)
    == [Hold.off("b"), Hold.on("b")]
  expect settle.try_holds(toggle(), options, [Hold.on("a")]).effects[0].verdict == :unchanged
  expect settle.try_holds(toggle(), options, [Hold.off("a")]) fails :held_both_ways("a")
  expect settle.try_holds(toggle(), options, [Hold.off("c")]) fails :unknown_node("c")
}

test "each hold is explored with the caller's options" (
  seed: Int,
  update: Update,
  fix_forced: Bool,
) {
  model = Model.random(seed, update)
  network = model.network()
  for budget in [1, 2, 7, 64] {
    options = Options { update, holds: model.options().holds, budget, fix_forced, seed }
    comparison = settle.try_every_hold(network, options)
    expect comparison.baseline == settle.explore(network, options)
    for effect in comparison.effects {
      holds = options.holds + [effect.hold]
      expect effect.report
        == settle.explore(network, Options { update, holds, budget, fix_forced, seed })
    }
  }
}

test "a large pattern that a hold leaves alone is neither lost nor gained" {
  // The held node varies in the baseline, whose pattern is twice the size of the hold's.
  network = Network.new(flippers(numbered(12)))
  comparison = settle.try_holds(network, Options { update: :one_at_a_time }, [Hold.on("n5")])
  effect = comparison.effects[0]
  expect comparison.baseline.patterns.map(pattern => pattern.states.size) == [4_096]
  expect effect.report.patterns.map(pattern => pattern.states.size) == [2_048]
  expect effect.verdict == :unchanged and effect.lost.is_empty() and effect.gained.is_empty()
}

test "a large pattern is lost and another gained if a hold stops one other node" {
  // The last node flips while the gate is on, which it is unless it's held.
  gated = [Node.threshold("gate", [], 0)] + gated_flippers("gate", ["last"])
  others = flippers(numbered(10))
  options = Options { update: :one_at_a_time }
  effect = settle.try_holds(Network.new(gated + others), options, [Hold.off("gate")]).effects[0]
  expect effect.report.patterns.map(pattern => pattern.states.size) == [1_024]
  expect effect.verdict == :changed and effect.lost == [0] and effect.gained == [0]
}

test "a hold that only reverses a cycle changes nothing" {
  network = Network.new([
    Node.truth_table("s", [], [true]),
    Node.tabulate("a", ["s", "b"], on => on[0] != on[1]),
    Node.tabulate("b", ["s", "a"], on => on[0] == on[1]),
  ])

  comparison = settle.try_holds(network, Options { update: :together }, [Hold.off("s")])
  effect = comparison.effects[0]
  expect comparison.baseline.patterns.map(pattern => digits(pattern.states)) == ["101 100 110 111"]
  expect effect.report.patterns.map(pattern => digits(pattern.states)) == ["010 000 001 011"]
  expect effect.lost.is_empty() and effect.gained.is_empty()
  expect "{comparison}" == "Holding s off: unchanged"
}

test "a comparison of no holds has no effects, and no text" {
  comparison = settle.try_holds(toggle(), Options { update: :one_at_a_time }, [])
  expect comparison.effects.is_empty() and "{comparison}" == ""
}
