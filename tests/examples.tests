// Networks that the tests share, with the starts and goals that go with them.

import settle { Goal, Network, Node, Start }

// Returns the names n0, n1 and so on.
pub fn numbered(count: Size) -> List<Text> { List.filled_by(count, at => "n{at}") }

// Each of the two nodes turns the other off.
pub fn toggle_nodes() -> List<Node> {
  [Node.threshold("a", [("b", -1)], 0), Node.threshold("b", [("a", -1)], 0)]
}

pub fn toggle() -> Network { Network.new(toggle_nodes()) }

// Each node turns the next one off, and the last turns off the first.
pub fn ring(size: Size) -> Network {
  Network.new(
    List.filled_by(size, at => Node.threshold("n{at}", [("n{(at + size - 1) % size}", -1)], 0))
  )
}

// n0 keeps its value, and each other node copies the one before it.
pub fn chain(size: Size) -> List<Node> {
  List.filled_by(size, at => Node.threshold("n{at}", [("n{max(at - 1, 0)}", 1)], 1))
}

// Nodes that turn themselves off and on, so one at a time they can reach every state.
pub fn flippers(names: [Text]) -> List<Node> {
  names.map(name => Node.threshold(name, [(name, -1)], 0))
}

// Nodes that flip while the gate is on, and otherwise turn off.
pub fn gated_flippers(gate: Str, names: [Text]) -> List<Node> {
  names.map(name => Node.threshold(name, [(gate, 1), (name, -1)], 1))
}

// Nodes that keep their values.
pub fn switches(names: [Text]) -> List<Node> {
  names.map(name => Node.threshold(name, [], 0, :keep))
}

// Nodes that turn off and stay off. If they aren't fixed, they put any network over the budget.
pub fn faders(count: Size) -> List<Node> {
  List.filled_by(count, at => Node.truth_table("fader{at}", [], [false]))
}

// x flips until p or q turns on for good. p can while x is on, and q while it's off.
pub fn race() -> List<Node> {
  [
    Node.tabulate("x", ["x", "p", "q"], on => not on.has(true)),
    Node.tabulate("p", ["p", "x", "q"], on => on[0] or (on[1] and not on[2])),
    Node.tabulate("q", ["q", "x", "p"], on => on[0] or (not on[1] and not on[2])),
  ]
}

// The race, and a switch that has nothing to do with it.
pub fn race_and_switch() -> Network { Network.new(race() + switches(["z"])) }

pub const p_on = Goal { on: ["p"] }

// A line whose first nodes are on. The edge moves either way with the same chance, until the line
// is all on or all off. With k of n nodes on, the chance of all on is k / n.
pub fn tug_of_war(size: Size) -> Network {
  Network.new(List.filled_by(size, at => {
    (left, own, right) = ("n{at - 1}", "n{at}", "n{at + 1}")
    if at == 0 {
      return Node.tabulate(own, [own, right], on => on[0] and on[1])
    }

    if at == size - 1 { return Node.tabulate(own, [left, own], on => on[0] or on[1]) }
    Node.tabulate(own, [left, own, right], on => on[1] != (on[0] and not on[2]))
  }))
}

pub fn first_on(count: Size) -> Start { Start { on: numbered(count), rest: :off } }

// The cell cycle of budding yeast, from Li, Long, Lu, Ouyang and Tang (PNAS, 2004). The nodes that
// turn off at a tie are those that the paper gives self-degradation.
pub fn yeast() -> Network {
  Network.new([
    Node.threshold("Cln3", [], 0, :off),
    Node.threshold("MBF", [("Cln3", 1), ("Clb12", -1)], 0, :keep),
    Node.threshold("SBF", [("Cln3", 1), ("Clb12", -1)], 0, :keep),
    Node.threshold("Cln12", [("SBF", 1)], 0, :off),
    Node.threshold("Cdh1", [("Cln12", -1), ("Clb56", -1), ("Clb12", -1), ("Cdc20", 1)], 0, :keep),
    Node.threshold("Swi5", [("Cdc20", 1), ("Mcm1", 1), ("Clb12", -1)], 0, :off),
    Node.threshold("Cdc20", [("Clb12", 1), ("Mcm1", 1)], 0, :off),
    Node.threshold("Clb56", [("MBF", 1), ("Sic1", -1), ("Cdc20", -1)], 0, :keep),
    Node.threshold(
      "Sic1",
      [("Cln12", -1), ("Clb56", -1), ("Clb12", -1), ("Cdc20", 1), ("Swi5", 1)],
      0,
      :keep,
    ),
    Node.threshold(
      "Clb12",
      [("Clb56", 1), ("Mcm1", 1), ("Cdh1", -1), ("Sic1", -1), ("Cdc20", -1)],
      0,
      :keep,
    ),
    Node.threshold("Mcm1", [("Clb56", 1), ("Clb12", 1)], 0, :off),
  ])
}

// The cell cycle of mammals, from Fauré, Naldi, Chaouiya and Thieffry (Bioinformatics, 2006).
pub fn mammal() -> Network {
  Network.new([
    Node.tabulate("CycD", ["CycD"], on => on[0]),
    Node.tabulate(
      "Rb",
      ["CycD", "CycB", "CycE", "CycA", "p27"],
      on => not on[0] and not on[1] and ((not on[2] and not on[3]) or on[4]),
    ),
    Node.tabulate(
      "E2F",
      ["Rb", "CycB", "CycA", "p27"],
      on => not on[0] and not on[1] and (not on[2] or on[3]),
    ),
    Node.tabulate("CycE", ["E2F", "Rb"], on => on[0] and not on[1]),
    Node.tabulate(
      "CycA",
      ["E2F", "CycA", "Rb", "Cdc20", "Cdh1", "UbcH10"],
      on => (on[0] or on[1]) and not on[2] and not on[3] and not (on[4] and on[5]),
    ),
    Node.tabulate(
      "p27",
      ["CycD", "CycB", "CycE", "CycA", "p27"],
      on => not on[0]
        and not on[1]
        and ((not on[2] and not on[3]) or (on[4] and not (on[2] and on[3]))),
    ),
    Node.tabulate("Cdc20", ["CycB"], on => on[0]),
    Node.tabulate(
      "Cdh1",
      ["CycA", "CycB", "Cdc20", "p27"],
      on => on[2] or (not on[1] and (not on[0] or on[3])),
    ),
    Node.tabulate(
      "UbcH10",
      ["Cdh1", "UbcH10", "Cdc20", "CycA", "CycB"],
      on => not on[0] or (on[1] and (on[2] or on[3] or on[4])),
    ),
    Node.tabulate("CycB", ["Cdc20", "Cdh1"], on => not on[0] and not on[1]),
  ])
}
