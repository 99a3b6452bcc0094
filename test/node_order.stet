// Times trying every hold on 2,000 nodes, which are listed in several orders. A test can't, since
// its clock is simulated.

import random
import settle { Hold, Network, Node, Options }

const size = 2_000

type Order = first_to_last | last_to_first | shuffled

// n0 is a switch, and each other node copies the one before it.
fn chain() -> List<Node> {
  [Node.threshold("n0", [], 0, :keep)]
    + List.filled_by(size - 1, at => Node.threshold("n{at + 1}", [("n{at}", 1)], 1))
}

fn listed(take nodes: List<Node>, order: Order) -> List<Node> {
  var rng = random.new(0)
  match order {
    :first_to_last => {}
    :last_to_first => nodes.reverse()
    :shuffled => rng.shuffle(edit nodes)
  }

  nodes
}

// With n0 held on, every node ends on. Holding one off changes that for the nodes after it.
fn is_quick_and_right(order: Order) -> Bool {
  network = Network.new(listed(chain(), order))
  began = Clock.monotonic()
  comparison = settle.try_every_hold(network, Options { update: :together, holds: [Hold.on("n0")] })
  took = Clock.monotonic() - began

  is_right = comparison.effects.size == 2 * (size - 1) and comparison.effects.all(effect => {
    changes = not effect.hold.is_on and effect.hold.node != "n{size - 1}"
    effect.verdict == if changes { :changed } else { :unchanged }
  })

  Console.print("{order}: {if is_right { "right" } else { "wrong" }} in {took}")
  is_right and took <= 10s
}

fn main() -> u8 {
  if Order.all.count(order => not is_quick_and_right(order)) == 0 { 0 } else { 1 }
}
