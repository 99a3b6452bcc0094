import settle { Hold, Network, Node, Options, Start }
import ./examples { faders, gated_flippers, numbered, race, ring, toggle }

test "a complete report says that its counts are exact" {
  expect "{settle.explore(toggle(), Options { update: :together })}" == """
    Explored every starting state (4).
    - exactly 2 starts: cycles through 2 states with nothing on and a, b varying
    - exactly 1 start: steady with a on
    - exactly 1 start: steady with b on
    """
}

test "a report names its fixed nodes" {
  expect "{settle.explore(ring(3), Options { update: :together, holds: [Hold.on("n0")] })}" == """
    Explored every starting state (1).
    Fixed on: n0, n2. Fixed off: n1.
    - exactly 1 start: steady with n0, n2 on
    """
}

test "a sample says that it's one" {
  text = "{settle.explore(ring(5), Options { update: :one_at_a_time, budget: 31 })}"
  expect text.starts_with("A sample of ") and text.contains("Patterns may be missing.")
  expect text.contains(" sampled runs: cycles through 10 states") and not text.contains("exact")
}

test "a comparison says what each hold does" {
  expect "{settle.try_holds(ring(3), Options { update: :one_at_a_time }, [Hold.off("n0")])}" == """
    Holding n0 off: changed
    - lost: cycles through 6 states with nothing on and n0, n1, n2 varying
    - gained: steady with n1 on
    """
}

// While the gate is on, which it is unless it's held, the other nodes flip in any order. Their one
// pattern has 4,096 states, and holding the gate off replaces it with a steady state.
fn open_gate() -> Network {
  Network.new([Node.threshold("gate", [], 0)] + gated_flippers("gate", numbered(12)))
}

test "a comparison says that its baseline is a sample, which may have missed a lost pattern" {
  options = Options { update: :one_at_a_time, budget: 1_000 }
  expect "{settle.try_holds(open_gate(), options, [Hold.off("gate")])}" == """
    Baseline: A sample of 10 runs (10 unfinished). Patterns may be missing.
    Holding gate off: changed
    - gained: steady with nothing on
    """
}

test "a comparison says which holds were sampled, and how many of their runs finished" {
  options = Options { update: :one_at_a_time, budget: 1_000 }
  holds = [Hold.on("n0"), Hold.off("gate")]
  expect "{settle.try_holds(open_gate(), options, holds)}" == """
    Baseline: A sample of 10 runs (10 unfinished). Patterns may be missing.
    Holding n0 on: no change found
    - with this hold: A sample of 10 runs (10 unfinished). Patterns may be missing.
    Holding gate off: changed
    - gained: steady with nothing on
    """
}

test "an error names the node at fault" {
  expect (Network.new([Node.threshold("a", [("b", 1)], 0)]).names[0] catch e { "{e}" })
    == "a depends on b, which isn't a node"
  options = Options { update: :together, holds: [Hold.on("c")] }
  expect ("{settle.explore(toggle(), options)}" catch e { "{e}" })
    == "can't hold c, which isn't a node"
}

fn refusal(nodes: [Node]) -> Text {
  Network.new(nodes).names[0] catch e { "{e}" }
}

test "the other errors name their nodes too" {
  a = Node.threshold("a", [], 0)
  expect refusal([a, a]) == "two nodes are named a"
  expect refusal([a, Node.threshold("b", [("a", 1), ("a", 1)], 0)]) == "b lists a twice"
  expect refusal([Node.truth_table("a", ["a"], [true])])
    == "the table of a needs 2^1 outputs, but has 1"

  options = Options { update: :together, holds: [Hold.on("a"), Hold.off("a")] }
  expect ("{settle.explore(toggle(), options)}" catch e { "{e}" }) == "can't hold a both on and off"
}

test "a complete forecast gives percentages" {
  (options, start) = (Options { update: :one_at_a_time }, Start { rest: :off })
  expect "{settle.forecast(Network.new(race()), options, start)}" == """
    Explored every state that the start can reach (5).
    - 66.7%: steady with q on
    - 33.3%: steady with p on
    """
  expect "{settle.forecast(toggle(), Options { update: :together }, start)}" == """
    Explored every state that the start can reach (2).
    - exactly 100%: cycles through 2 states with nothing on and a, b varying
    """
}

test "a sampled forecast says that it's one, and its shares are out of all runs" {
  (network, start) = (Network.new(race() + faders(8)), Start { off: ["p", "q"], rest: :unknown })
  options = Options { update: :one_at_a_time, budget: 100, seed: 2 }
  expect "{settle.forecast(network, options, start)}" == """
    A sample of 11 runs (1 unfinished). Patterns may be missing.
    - too few runs to tell (5 of 11 sampled runs): steady with p on
    - too few runs to tell (5 of 11 sampled runs): steady with q on
    """
}

fn start_refusal(start: Start) -> Text {
  "{settle.forecast(toggle(), Options { update: :together }, start)}" catch e { "{e}" }
}

test "a start's error names the node at fault" {
  expect start_refusal(Start { on: ["c"], rest: :off }) == "the start names c, which isn't a node"
  expect start_refusal(Start { on: ["a"], off: ["a"], rest: :off })
    == "the start has a both on and off"
}
