// Times networks whose nodes force each other, listed in several orders. A test can't, since its
// clock is simulated.

import random
import settle { Hold, Network, Node, Options }

type Order = first_to_last | last_to_first | shuffled
type Shape = chain | chain_of_tables | chain_with_tally | two_way_line | drawn

const n0_on = Options { update: :together, holds: [Hold.on("n0")] }

// n0 is a switch, and holding it on forces every other node on, one after another.
fn nodes_of(shape: Shape, size: Size) -> List<Node> {
  var rng = random.new(0)
  names = List.filled_by(size, at => "n{at}")
  List.filled_by(size, at => {
    if at == 0 { return Node.threshold("n0", [], 0, :keep) }
    (own, before) = (names[at][..], names[at - 1][..])
    is_last = at == size - 1
    match shape {
      :chain_of_tables => Node.truth_table(own, [before], [false, true])
      :chain_with_tally if is_last => all_of(own, names[..at])
      :two_way_line if not is_last => Node.threshold(own, [(before, 1), (names[at + 1], 1)], 1)
      :drawn =>
        all_of(own, Set.of([names[at - 1], names[rng.below(at)], names[rng.below(at)]]).keys())
      else => Node.threshold(own, [(before, 1)], 1)
    }
  })
}

fn all_of(name: Str, inputs: [Text]) -> Node {
  Node.threshold(name, inputs.map(input => (input[..], 1)), inputs.size)
}

fn listed(take nodes: List<Node>, order: Order) -> Network {
  var rng = random.new(0)
  match order {
    :first_to_last => {}
    :last_to_first => nodes.reverse()
    :shuffled => rng.shuffle(edit nodes)
  }

  Network.new(nodes)
}

// Holding a node of the chain off changes the nodes after it, and the last one has none.
fn has_right_verdicts(chain: Network) -> Bool {
  (effects, last) = (settle.try_every_hold(chain, n0_on).effects, chain.names.size - 1)
  effects.size == 2 * last and effects.all(effect => {
    changes = not effect.hold.is_on and effect.hold.node != "n{last}"
    effect.verdict == if changes { :changed } else { :unchanged }
  })
}

fn fixes_all_on(network: Network) -> Bool {
  settle.explore(network, Options { ..n0_on, budget: 1 }).fixed.all(value => value == true)
}

fn passes(title: Str, limit: Duration, check: fn() -> Bool fails settle.HoldError) -> Bool {
  began = Clock.monotonic()
  is_right = check()
  took = Clock.monotonic() - began
  Console.print("{title}: {if is_right { "right" } else { "wrong" }} in {took}")
  is_right and took <= limit
}

fn main() -> u8 {
  var results = List<Bool>()
  for order in Order.all {
    chain = listed(nodes_of(:chain, 2_000), order)
    results.push(passes("every hold, {order}", 10s, () => has_right_verdicts(chain)))

    // At this size, work that grows with the square of the nodes is far over the limit.
    for shape in Shape.all {
      network = listed(nodes_of(shape, 100_000), order)
      results.push(passes("{shape}, {order}", 2s, () => fixes_all_on(network)))
    }
  }

  if results.has(false) { 1 } else { 0 }
}
