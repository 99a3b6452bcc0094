# settle

This Stet package is for small networks whose nodes switch each other on and off, such as models of genes, moods and ecosystems. You give each node a rule, and the package answers these questions:

- Where can the network settle? It finds the *final patterns*, which are the steady states and cycles that the network can never leave, and a route into each.
- Does holding a node on or off change those patterns?
- From a start that you choose, how likely is each ending?
- Which hold gives the best chance of the ending that you want?

## Getting started
Make a program, and add the package to it:

```sh
stet new my_model tool empty
cd my_model
stet add PATH/TO/THIS/FOLDER models/settle
```

Put either of the two programs below in src/main.stet, and run it with `stet run src/main.stet`. Each prints the text that follows it.

The first finds where a network settles, and then tries two holds.

```stet
import models/settle { Hold, Network, Node, Options }

fn main() {
  // Two genes that turn each other off, and a marker that shows the first.
  network = Network.new([
    Node.threshold("a", [("b", -1)], 0),
    Node.threshold("b", [("a", -1)], 0),
    Node.truth_table("marker", ["a"], [false, true]),
  ])

  options = Options { update: :one_at_a_time }
  report = settle.explore(network, options)
  Console.print("{report}")

  Console.print("\nOne route into the first pattern:")
  for state in report.patterns[0].route { Console.print("{network.names_on(state)}") }

  Console.print("\n{settle.try_holds(network, options, [Hold.on("b"), Hold.on("marker")])}")
}
```
```text
Explored every starting state (8). The order of updates decides the outcome for 4 of them.
- exactly 2 starts: steady with a, marker on
- exactly 2 starts: steady with b on

One route into the first pattern:
["a", "b", "marker"]
["a", "marker"]

Holding b on: changed
- lost: steady with a, marker on
Holding marker on: unchanged
```

The second starts the same network with a on, and forecasts how it ends. It then ranks the holds by their chance of leaving the marker on, and marks only those that move that chance by at least 30 percentage points.

```stet
import models/settle { Goal, Network, Node, Options, Start }

fn main() {
  network = Network.new([
    Node.threshold("a", [("b", -1)], 0),
    Node.threshold("b", [("a", -1)], 0),
    Node.truth_table("marker", ["a"], [false, true]),
  ])

  options = Options { update: :one_at_a_time }
  start = Start { on: ["a"], rest: :unknown }
  Console.print("{settle.forecast(network, options, start)}")

  ranking = settle.rank_every_hold(network, options, start, Goal { on: ["marker"] })
  Console.print("\n{ranking}")
  Console.print("\n{ranking.with_margin(30)}")
}
```
```text
Explored every state that the start can reach (6).
- 75.0%: steady with a, marker on
- 25.0%: steady with b on

Chance of the goal with no hold added: 75.0%
Holding a on: exactly 100%, raises
Holding b off: exactly 100%, raises
Holding a off: exactly 0%, lowers
Holding b on: exactly 0%, lowers

Chance of the goal with no hold added: 75.0%
Holding a on: exactly 100%, no difference shown
Holding b off: exactly 100%, no difference shown
Holding a off: exactly 0%, lowers
Holding b on: exactly 0%, lowers
Margin: 30 percentage points.
```

demo/main.stet is a larger example, and tests/examples.tests has two published cell cycles.

## Describing a network
There are three ways to give a node its rule.

| Node | It's on when |
|-|-|
| `Node.threshold(name, [(input, weight), …], level, tie)` | The weights of the inputs that are on add up to more than `level`. At exactly `level`, `tie` decides: `:on` (the default), `:off` or `:keep`. Weights are whole numbers, so that ties are exact. Scale fractions up. |
| `Node.truth_table(name, inputs, outputs)` | The output in its inputs' row is true. For inputs a and b, the rows are: neither, b alone, a alone, both. |
| `Node.tabulate(name, inputs, on => on[0] and not on[1])` | The function returns true. It's called for each row, to fill in a table. |

`Network.new` fails with a `NetworkError` for a repeated name, an unknown or repeated input, or a table of the wrong size.

## Exploring it
`explore(network, options)` returns a `Report`. It fails with a `HoldError` if a hold names no node, or contradicts another. Every other job takes these options too.

| Option | Meaning |
|-|-|
| `update` | `:together`, or `:one_at_a_time` in any order. You have to choose. |
| `holds` | Nodes to keep on or off, as in `[Hold.off("a")]`. |
| `budget` | The most states to explore, from 1 to 2^30. The default of 100,000 covers every state of 16 free nodes. |
| `fix_forced` | By default, a node whose rule can give only one answer is fixed too, so there are fewer starting states. Turn this off to count over every state that obeys the holds, as papers usually do. The final patterns are the same. |
| `seed` | Chooses a sample's random runs. |

Each of the report's `patterns` has its `states` (one for a steady state), an example `route` into it, and a count of `starts`. A state is a `List<Bool>`, in the order of the nodes. A starting state is one in which the report's `fixed` nodes have their values. The report's `coverage` says how to read the counts:

- **`:complete`.** Every starting state fit the budget, and every final pattern is there. A count is `:exact(n)`: the starts that can end nowhere else. If the order of updates decides where a start ends, it's counted under `undecided`.
- **`:sample`.** The budget was spent on runs from random starts, so patterns may be missing. A count is `:sampled(n)`: the runs that ended there. One node at a time, a run picks at random among the updates to states that it hasn't been in, so its shares estimate neither the exact counts nor the chances under plain random updates. A run may use half of the budget that's left. It's counted under `unfinished` if that runs out before it has found all of a pattern, or reached one that an earlier run found. If most runs are unfinished, raise the budget or hold more nodes.

## Holding nodes
`try_holds(network, options, holds)` explores a `baseline`, and then the network with each hold added by itself. `try_every_hold(network, options)` tries each node that isn't held already, off and then on. Each exploration gets the whole budget.

Each of the `effects` has its own `report`, the positions of the baseline's patterns that are `lost`, and of its own that are `gained`. Patterns are compared as sets of states, leaving out the held node. So a hold is no change if it only moves starts between patterns, reverses a cycle, or takes away something that only the held node shows. The `verdict` is `:changed` if any is lost or gained. Otherwise it's `:unchanged`, or `:no_change_found` if either report is a sample.

A pattern that a sample missed is never called lost or gained, even if it is. So `lost` may be incomplete if the baseline is a sample, and `gained` if the hold's report is. A printed comparison says which reports are samples, and how many of their runs are unfinished.

## Forecasting from a start
A `Start` names the nodes that are `on` or `off` at first, and says whether the `rest` are `:off` or `:unknown`. Each way to fill in the unknown ones is a starting state, and all are equally likely. A hold overrides the start. No other node is fixed, whatever `fix_forced` says. One at a time, each step updates a node picked evenly at random.

`forecast(network, options, start)` returns a `Forecast`. It fails with a `HoldError`, or with a `StartError` if the start names no node or gives one both values. Its `patterns` come likeliest first, and each has its `states`, a `route` from a starting state, and a `chance`. Here the budget counts the different states that the start can reach, however many nodes there are. The `coverage` says whether they fit:

- **`:complete`.** Every pattern that can be reached is there, however unlikely. A chance is a `:range`, whose `low()` and `high()` have the true chance between them. A range is *narrow* if it's at most 0.0001 wide, and otherwise *wide*. They're all narrow unless the coverage says `has_wide_ranges`. If there's only one pattern, its chance is exactly 1.
- **`:sample`.** A fresh budget was spent on runs from random starting states, with those same random updates, so patterns may be missing. A chance is `:sampled`: the `count` of runs that ended there, out of all `runs`. That includes the `unfinished` ones, which ran out of budget while they wandered, or in a pattern too large to list. If many are unfinished, raise the budget or leave fewer nodes unknown.

**Too few runs.** A sampled chance out of fewer than 100 runs, counting the unfinished ones, has no figure. It prints as "too few runs to tell (0 of 17 sampled runs)", though you can still read its `count`, `runs` and `fraction()`. Raise the budget to get more runs. A larger sample has a figure, but its unfinished runs still lower its shares, since they count for no pattern.

**The limit on narrowing the ranges.** Where the network can go round in loops while its ending is still open, the ranges narrow with each pass over the looping states. Each group of states that all lead to each other gets 500 passes. Beyond those, a forecast may follow 200 million more updates in all. Then it stops with the ranges that it has, and sets `has_wide_ranges`. Rounding can leave them wide too, if the network wanders for more than about 10^20 updates.

## Ranking holds by a goal
A `Goal` names the nodes that should end `on` or `off`, and a pattern meets it if they're so in all of its states. `rank_holds(network, options, start, goal, holds)` forecasts a `baseline`, and then with each hold added by itself, each with the whole budget. `rank_every_hold(network, options, start, goal)` tries each node that's neither held nor in the goal, off and then on. They fail as `forecast` does, or with a `GoalError`.

The baseline and each of the `holds` has its `forecast`, and its `chance` of meeting the goal. Holds are listed by their *figures*, highest first. Ties stay in the order tried. Holds with too few runs to tell come after all the others, also in the order tried. A hold's `shift` is `:raises` or `:lowers` if its range lies wholly above or below the baseline's. Otherwise, and always if either is a sample, it's `:no_difference_shown`.

A figure is the middle of the range, or the share, to the nearest 0.1%. But if a narrow range includes a point halfway between two tenths of a percent, its figure is the upper tenth. So 15/16 is 93.8%, and a chance that's just under halfway may be rounded up too. A narrow range prints as its figure, in a forecast as well.

### Giving a margin
To mark only the differences that are worth an experiment, call `with_margin` on the ranking from either function. A `Margin` is a whole number of percentage points, from 1 to 100. Any other number panics, so check one from outside with `Margin.of(n)`, which returns none for it.

You get a `RankingWithMargin`, which has the `margin`, and the same `baseline` and `holds` apart from their shifts. Where both ranges are narrow, a hold raises or lowers the chance if its figure is at least the margin above or below the baseline's. If either is wide, their nearer ends have to be at least the margin apart. A margin never marks a sample, however far apart the figures are.

Nothing is forecast again, since the ranking's forecasts move to the result. To keep the ranking and try another margin, write `(copy ranking).with_margin(5)`, which takes as much memory again.

## Comparing answers
`==` works on reports, comparisons, forecasts, chances and rankings, with or without a margin. Two are equal just when all their parts are. So two ranges need exactly the same ends, and it isn't enough that they print alike.

## Time and memory
Time and memory grow with the budget, but the budget limits neither. It only counts states, and nothing refuses one that the machine can't hold. The costs below are from single trials. They aren't limits, and another network of the same size can cost far more, so raise the budget in steps.

- **Exploring.** Every state of 20 free nodes took up to 3 seconds. With 24, updated one at a time, one network took 25 seconds and 2 GB, but 24 nodes that each flip themselves took about 80 seconds and 3.4 GB.
- **Forecasting.** One forecast of 4 million states took 30 seconds and 1 GB, but another of 1 million took 158 seconds, and still had wide ranges. At the default budget, 16,384 looping states got narrow ranges in 0.2 seconds, and reaching the limit on narrowing took 2 to 7 seconds.
- **Trying every hold.** With nodes that update together, a chain of 2,000 took about a second in any order, and a chain of 8,000 took 14 to 20 seconds.
- **Routes.** They take memory that the budget doesn't show, since each pattern has its own, with a whole state for each step. One forecast of only 4,002 states took 4 GB, because it had 2,001 patterns with long routes through 2,001 nodes.

## What's proved
These hold for a network of any size, whenever a call returns. The exact claims are in exploring.stet, effects.stet, forecasts.stet, rankings.stet and margins.stet, and `stet prove --list-claims` lists them.

- **Every pattern is really final.** No allowed update leads out of it, each of its states leads to all the others, and no state is listed twice. Its route takes only allowed updates and ends in it, and a forecast's route begins at a starting state.
- **A held node never changes,** in any pattern or route.
- **A complete answer misses nothing.** A complete report has every final pattern that obeys the holds, so fixing forced nodes loses none. A complete forecast has every one that its start can reach.
- **Exact counts are right.** Counts are called exact just when the budget covers every starting state, and each is then the number of starting states that can end nowhere else.
- **A sample is labeled, and keeps to its budget.** Its counts add up with the unfinished runs to the number of runs, and it gives no range. A chance out of fewer than 100 runs prints as "too few runs to tell".
- **A hold's verdict is true.** A reported pattern is listed as lost or gained just if the other side lacks it, even in a sample. A hold is called unchanged only if both reports are complete, and the final patterns are the same apart from the held node.
- **The true chance lies in every range,** for a pattern or for a goal. The prover has no probabilities, so odds.stet defines a true chance by the laws that it obeys.
- **Holds are ranked by their figures, and marked by their ranges.** A hold that has a figure never comes after one with a lower figure, or with none. A hold is marked as raising or lowering the chance only if its range lies wholly above or below the baseline's.
- **A margin changes only the marks,** by the rule given above. If either range is wide, a marked hold's true chance differs by at least the margin.

The order of holds is proved of their figures, and not of their true chances. So is a margin between two narrow ranges, where a marked difference can be under the margin by as much as rounding hides.

Smaller claims cover when a call fails, how a figure is rounded, and how often a rule is looked at to find the forced nodes.

### What's checked on every call
The patterns of a complete report or forecast are proposed by Stet's graph library, whose search isn't proved. fates.stet checks them against the rules, and panics if one is missing, repeated or not final. So what's said above of a complete answer's patterns, counts and ranges rests on that check. The check is proved to let no wrong answer through.

### What's only tested
- It's only tested that a call returns without a panic, and so that the search passes that check.
- The claims would let every run of a sample be unfinished. It's only tested that a sample finds patterns and draws evenly, and that a sampled forecast counts each run for the right pattern.
- The claims would let every range be from 0 to 1, if the forecast said that they were wide. It's only tested that ranges get narrow, and that a lone pattern's chance is exactly 1.
- It's only tested that every forced node gets fixed, and only if `fix_forced` is on, and that a forecast is complete only if its states fit the budget.
- It's only tested that routes are shortest ones, and where a report's route starts. The same goes for the order of patterns, of a cycle's states, and of holds that tie or have too few runs.
- Most of the printed text is only tested. So are `Node.tabulate`, the helpers that read an answer, `==` from another program, which networks and margins are refused, when `rank_every_hold` fails, and which node an error names.

The tests compare the package with a slow, plain model on random networks of up to 11 nodes, or up to 6 for chances. They also use larger cases that were worked out by hand, and published results for the cell cycles of yeast and mammals.

## Working on the package
Run `stet prove --thorough` and then `stet test --thorough --scripts` before you commit. NOTES.md has the rules that a change must keep.

| Part | Files |
|-|-|
| What callers import | settle.stet |
| Networks and how they update | networks.stet, rules.stet, dynamics.stet, options.stet |
| Exploring and comparing | exploring.stet, reports.stet, effects.stet, forcing.stet, waiting.stet, census.stet, space.stet, sampling.stet |
| Forecasting | forecasts.stet, starts.stet, chances.stet, regions.stet, flows.stet, walks.stet |
| Ranking | rankings.stet, goals.stet, margins.stet |
| What those jobs share | findings.stet, patterns.stet, fates.stet, samples.stet, runs.stet, naming.stet |
| Terms and lemmas for the claims | reach.stet, odds.stet, proofs/ |
| What the tests share | tests/examples.tests, tests/helpers.tests, tests/model.tests, inner_helpers.tests |
