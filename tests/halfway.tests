// Chances that are exactly halfway between two tenths of a percent, or just under.

import settle { Goal, Hold, Network, Node, Start }
import ./examples { numbered, switches }
import ./helpers { one_at_a_time }

const g_on = Goal { on: ["g"] }

// Each is on when the other two are off. They touch no other node, but they split every chance in
// three, which no range can do exactly.
fn rivals() -> List<Node> {
  names = ["x", "y", "z"]
  names.map(
    name => Node.tabulate(name, names.filter(other => other != name), on => not on.has(true))
  )
}

// The chance of g is 7/16 with h off, and 15/16 with h on.
fn vote() -> Network {
  g = Node.threshold("g", [("a", 3), ("b", 1), ("c", 1), ("d", 1), ("h", 3)], 4)
  Network.new(switches(["a", "b", "c", "d", "h"]) + [g] + rivals())
}

test "a halfway chance is rounded up, and is marked at exactly the margin" {
  start = Start { off: ["h", "x", "y", "z"], rest: :unknown }
  ranking = settle.rank_holds(vote(), one_at_a_time, start, g_on, [Hold.on("h")])
  expect "{ranking.with_margin(50)}" == """
    Chance of the goal with no hold added: 43.8%
    Holding h on: 93.8%, raises
    Margin: 50 percentage points.
    """
}

test "holds with the same halfway chance stay in the order tried" {
  start = Start { on: ["h"], off: ["x", "y", "z"], rest: :unknown }
  holds = [Hold.on("h"), Hold.on("x")]
  expect "{settle.rank_holds(vote(), one_at_a_time, start, g_on, holds)}" == """
    Chance of the goal with no hold added: 93.8%
    Holding h on: 93.8%, no difference shown
    Holding x on: 93.8%, no difference shown
    """
}

// Prints the chance of g, whose rule reads 12 unknown switches.
fn chance_of_rule(is_on: fn([Bool]) -> Bool) -> Text {
  names = numbered(12)
  g = Node.tabulate("g", names.map(name => name[..]), is_on)
  network = Network.new(switches(names) + [g] + rivals())
  start = Start { off: ["x", "y", "z"], rest: :unknown }
  "{settle.rank_holds(network, one_at_a_time, start, g_on, []).baseline.chance}"
}

test "255/4096 is under halfway, and 1/16 is exactly there" {
  set_time_limit(120s)
  expect chance_of_rule(on => not on[..4].has(false) and on[4..].has(false)) == "6.2%"
  expect chance_of_rule(on => not on[..4].has(false)) == "6.3%"
}
