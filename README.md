# settle

A Stet package for small networks whose nodes switch each other on and off, such as models of genes, moods and ecosystems. It finds their steady states and cycles, a route into each, and which held nodes change the outcome.

Add it with `stet add PATH/TO/THIS/FOLDER models/settle`, and then:

```stet
import models/settle { Hold, Network, Node, Options }

fn main() {
  // Two genes that turn each other off, and a marker that shows the first.
  network = Network.new([
    Node.threshold("a", [("b", -1)], 0),
    Node.threshold("b", [("a", -1)], 0),
    Node.truth_table("marker", ["a"], [false, true]),
  ])

  options = Options { update: :one_at_a_time }
  report = settle.explore(network, options)
  Console.print("{report}")
  for state in report.patterns[0].route { Console.print("{network.names_on(state)}") }

  Console.print("{settle.try_holds(network, options, [Hold.on("b"), Hold.on("marker")])}")
}
```
```text
Explored every starting state (8). The order of updates decides the outcome for 4 of them.
- exactly 2 starts: steady with a, marker on
- exactly 2 starts: steady with b on
["a", "b", "marker"]
["a", "marker"]
Holding b on: changed
- lost: steady with a, marker on
Holding marker on: unchanged
```

demo/main.stet is a larger example, and tests/examples.tests has two published cell cycles.

## Describing a network
| Node | It's on when |
|-|-|
| `Node.threshold(name, [(input, weight), …], level, tie)` | The weights of the inputs that are on add up to more than `level`. At exactly `level`, `tie` decides: `:on` (the default), `:off` or `:keep`. Weights are whole numbers, so that ties are exact. Scale fractions up. |
| `Node.truth_table(name, inputs, outputs)` | The output in its inputs' row is true. For inputs a and b, the rows are: neither, b alone, a alone, both. |
| `Node.tabulate(name, inputs, on => on[0] and not on[1])` | The function returns true. It's called for each row, to fill in a table. |

`Network.new` fails with a `NetworkError` for a repeated name, an unknown or repeated input, or a table of the wrong size.

## Exploring it
`explore(network, options)` returns a `Report`. It fails with a `HoldError` if a hold names no node, or contradicts another.

| Option | Meaning |
|-|-|
| `update` | `:together`, or `:one_at_a_time` in any order. You have to choose. |
| `holds` | Nodes to keep on or off, as in `[Hold.off("a")]`. |
| `budget` | The most states to explore, from 1 to 2^30. The default of 100,000 covers every state of 16 free nodes. |
| `fix_forced` | By default, a node whose rule can give only one answer is fixed too, so there are fewer starting states. Turn this off to count over every state that obeys the holds, as papers usually do. The final patterns are the same. |
| `seed` | Chooses a sample's random runs. |

Each of the report's `patterns` has its `states` (one for a steady state), an example `route` into it, and a count of `starts`. A state is a `List<Bool>`, in the order of the nodes. The report's `coverage` says how to read the counts:

- **`:complete`.** Every starting state fit the budget, and every final pattern is there. A count is `:exact(n)`: the starts that can end nowhere else. If the order of updates decides where a start ends, it's counted under `undecided`.
- **`:sample`.** The budget was spent on runs from random starts, so patterns may be missing. A count is `:sampled(n)`: the runs that ended there. One node at a time, a run picks at random among the updates to states that it hasn't been in, so its shares don't estimate the exact counts. A run may use half of the budget that's left, and is counted under `unfinished` if that doesn't cover its route and all of its pattern. If most runs are unfinished, raise the budget or hold more nodes.

Time and memory grow with the budget. In our trials, every state of 20 free nodes took up to 3 seconds. With 24, updated one at a time, it took 25 seconds and 2 GB.

## Holding nodes
`try_holds(network, options, holds)` explores a `baseline`, and then the network with each hold added by itself. `try_every_hold(network, options)` tries each node off and on. Each exploration gets the whole budget.

Each of the `effects` has its own `report`, the positions of the baseline's patterns that are `lost`, and of its own that are `gained`. Patterns are compared as sets of states, leaving out the held node. The `verdict` is `:changed`, `:unchanged`, or `:no_change_found` if either report is a sample. A pattern that a sample only missed is never called lost or gained.

## What's proved
These hold for every report that's returned, whether complete or sampled:
- No allowed update leads out of a reported pattern.
- A held node has its held value in every state of every pattern and route.
- A route takes only allowed updates, and ends in its pattern.
- Counts are labeled exact just when the budget covers every starting state. They then add up, with the undecided ones, to the number of starting states. In a sample, they add up with the unfinished runs to the number of runs.
- A verdict is `:unchanged` only if both reports are complete, and `:changed` just when a pattern is listed as lost or gained.

It's also proved that once the forced nodes have their values, no update changes them. "Allowed" refers to the rules as the network stores them: turning your named nodes into those is only tested.

## What's only tested
That each state of a pattern leads to all the others, that a complete report misses no pattern and lists none twice, that each start is counted for the right pattern, that fixing forced nodes loses none, that a sample's work stays within its budget, and that the right patterns are listed as lost or gained. The tests compare the package with a plain model on random networks, and with published results for the cell cycles of yeast and mammals.
