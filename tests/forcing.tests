// Which nodes get fixed, whatever order they're listed in.

import settle { Hold, Network, Node, Options }
import ./examples { switches }
import ./model { Model }

test "the same nodes are fixed as in the model, with any one hold added" (seed: Int) {
  model = Model.random(seed, :together)
  for node, _ in model.held {
    for is_on in [false, true] {
      var held = copy model
      held.held[node] = is_on
      expect settle.explore(held.network(), held.options()).fixed == held.forced()
    }
  }
}

test "a node that's listed before its inputs is fixed, even with the largest weights" {
  (low, high) = (Int.min_value(), Int.max_value())
  network = Network.new(
    [
      Node.threshold("up", [("a", high), ("b", high), ("c", low)], high - 1),
      Node.threshold("down", [("a", low), ("b", low), ("c", high)], low),
      Node.threshold("a", [("b", 1)], 1),
      Node.threshold("b", [("s", 1)], 1),
    ] + switches(["c", "s"])
  )

  expect settle.explore(network, Options { update: :together, holds: [Hold.on("s")] }).fixed
    == [true, false, true, true, none, true]
}
