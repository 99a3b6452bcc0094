import settle { Hold, Network, Node, Options, Update }
import ./examples { digits, mammal, ring, toggle }

// The lamp shows the switch, and nothing depends on the lamp.
fn lamp() -> Network {
  Network.new([
    Node.threshold("switch", [("switch", 1)], 1),
    Node.threshold("lamp", [("switch", 1)], 1),
  ])
}

test "holding one side of a toggle loses the other's steady state" {
  comparison = settle.try_holds(toggle(), Options { update: :one_at_a_time }, [Hold.on("a")])
  effect = comparison.effects[0]
  expect effect.verdict == :changed and effect.gained.is_empty()
  expect effect.lost.map(at => digits(comparison.baseline.patterns[at].states)) == ["01"]
}

test "a hold that stops a cycle gains a steady state" {
  effect =
    settle.try_holds(ring(3), Options { update: :one_at_a_time }, [Hold.off("n0")]).effects[0]
  expect effect.verdict == :changed and effect.lost == [0]
  expect effect.gained.map(at => digits(effect.report.patterns[at].states)) == ["010"]
}

test "holding a node that nothing depends on changes nothing" {
  effects = settle.try_every_hold(lamp(), Options { update: each(Update.all) }).effects
  expect effects.map(effect => "{effect.hold}: {effect.verdict.name}")
    == ["switch off: changed", "switch on: changed", "lamp off: unchanged", "lamp on: unchanged"]
}

test "a pattern that a sample missed isn't called lost or gained" {
  options = Options { update: :together, budget: 3, seed: each(0..20) }
  effect = settle.try_holds(lamp(), options, [Hold.on("lamp")]).effects[0]
  expect effect.report.patterns.size == 2
  expect effect.verdict == :no_change_found
}

test "without Rb, a mammalian cell cycles even with no growth signal" {
  options = Options { update: :together, holds: [Hold.off("CycD")] }
  comparison = settle.try_holds(mammal(), options, [Hold.off("Rb")])
  expect comparison.baseline.patterns.map(pattern => pattern.is_steady()) == [true]
  expect comparison.effects[0].gained.any(
    at => not comparison.effects[0].report.patterns[at].is_steady()
  )
}

test "a node that's held already is skipped, and can't be held the other way" {
  options = Options { update: :together, holds: [Hold.on("a")] }
  expect settle.try_every_hold(toggle(), options).effects.map(effect => effect.hold)
    == [Hold.off("b"), Hold.on("b")]
  expect settle.try_holds(toggle(), options, [Hold.on("a")]).effects[0].verdict == :unchanged
  expect settle.try_holds(toggle(), options, [Hold.off("a")]) fails :held_both_ways("a")
  expect settle.try_holds(toggle(), options, [Hold.off("c")]) fails :unknown_node("c")
}
