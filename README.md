# settle

A Stet package for small networks whose nodes switch each other on and off, such as models of genes, moods and ecosystems. It finds their steady states and cycles, a route into each, and which held nodes change the outcome. From a start that you choose, it forecasts how likely each ending is, and ranks holds by a goal.

Add it with `stet add PATH/TO/THIS/FOLDER models/settle`, and then:

```stet
import models/settle { Hold, Network, Node, Options }

fn main() {
  // Two genes that turn each other off, and a marker that shows the first.
  network = Network.new([
    Node.threshold("a", [("b", -1)], 0),
    Node.threshold("b", [("a", -1)], 0),
    Node.truth_table("marker", ["a"], [false, true]),
  ])

  options = Options { update: :one_at_a_time }
  report = settle.explore(network, options)
  Console.print("{report}")
  for state in report.patterns[0].route { Console.print("{network.names_on(state)}") }

  Console.print("{settle.try_holds(network, options, [Hold.on("b"), Hold.on("marker")])}")
}
```
```text
Explored every starting state (8). The order of updates decides the outcome for 4 of them.
- exactly 2 starts: steady with a, marker on
- exactly 2 starts: steady with b on
["a", "b", "marker"]
["a", "marker"]
Holding b on: changed
- lost: steady with a, marker on
Holding marker on: unchanged
```

demo/main.stet is a larger example, and tests/examples.tests has two published cell cycles.

## Describing a network
| Node | It's on when |
|-|-|
| `Node.threshold(name, [(input, weight), …], level, tie)` | The weights of the inputs that are on add up to more than `level`. At exactly `level`, `tie` decides: `:on` (the default), `:off` or `:keep`. Weights are whole numbers, so that ties are exact. Scale fractions up. |
| `Node.truth_table(name, inputs, outputs)` | The output in its inputs' row is true. For inputs a and b, the rows are: neither, b alone, a alone, both. |
| `Node.tabulate(name, inputs, on => on[0] and not on[1])` | The function returns true. It's called for each row, to fill in a table. |

`Network.new` fails with a `NetworkError` for a repeated name, an unknown or repeated input, or a table of the wrong size.

## Exploring it
`explore(network, options)` returns a `Report`. It fails with a `HoldError` if a hold names no node, or contradicts another.

| Option | Meaning |
|-|-|
| `update` | `:together`, or `:one_at_a_time` in any order. You have to choose. |
| `holds` | Nodes to keep on or off, as in `[Hold.off("a")]`. |
| `budget` | The most states to explore, from 1 to 2^30. The default of 100,000 covers every state of 16 free nodes. |
| `fix_forced` | By default, a node whose rule can give only one answer is fixed too, so there are fewer starting states. Turn this off to count over every state that obeys the holds, as papers usually do. The final patterns are the same. |
| `seed` | Chooses a sample's random runs. |

Each of the report's `patterns` has its `states` (one for a steady state), an example `route` into it, and a count of `starts`. A state is a `List<Bool>`, in the order of the nodes. The report's `coverage` says how to read the counts:

- **`:complete`.** Every starting state fit the budget, and every final pattern is there. A count is `:exact(n)`: the starts that can end nowhere else. If the order of updates decides where a start ends, it's counted under `undecided`.
- **`:sample`.** The budget was spent on runs from random starts, so patterns may be missing. A count is `:sampled(n)`: the runs that ended there. One node at a time, a run picks at random among the updates to states that it hasn't been in, so its shares estimate neither the exact counts nor the chances under plain random updates. A run may use half of the budget that's left. It's counted under `unfinished` if that runs out before it has found all of a pattern, or reached one that an earlier run found. If most runs are unfinished, raise the budget or hold more nodes.

Time and memory grow with the budget. In our trials, every state of 20 free nodes took up to 3 seconds. With 24, updated one at a time, it took 25 seconds and 2 GB.

## Holding nodes
`try_holds(network, options, holds)` explores a `baseline`, and then the network with each hold added by itself. `try_every_hold(network, options)` tries each node off and on. Each exploration gets the whole budget. You needn't sort the nodes: in our trials, every hold on a chain of 2,000 took about a second, in any order.

Each of the `effects` has its own `report`, the positions of the baseline's patterns that are `lost`, and of its own that are `gained`. Patterns are compared as sets of states, leaving out the held node. The `verdict` is `:changed` if any is lost or gained. Otherwise it's `:unchanged`, or `:no_change_found` if either report is a sample.

A pattern that a sample missed is never called lost or gained, even if it is. So `lost` may be incomplete if the baseline is a sample, and `gained` if the hold's report is. A printed comparison says which reports are samples, and how many of their runs are unfinished.

## Forecasting from a start
With the network and options above, and `Start` and `Goal` imported too:

```stet
start = Start { on: ["a"], rest: :unknown }
Console.print("{settle.forecast(network, options, start)}")
Console.print("{settle.rank_every_hold(network, options, start, Goal { on: ["marker"] })}")
```
```text
Explored every state that the start can reach (6).
- 75.0%: steady with a, marker on
- 25.0%: steady with b on
Chance of the goal with no hold added: 75.0%
Holding a on: exactly 100%, raises
Holding b off: exactly 100%, raises
Holding a off: exactly 0%, lowers
Holding b on: exactly 0%, lowers
```

A `Start` names the nodes that are `on` or `off` at first, and says whether the `rest` are `:off` or `:unknown`. Each way to fill in the unknown ones is a starting state, and all are equally likely. A hold overrides the start. No other node is fixed, whatever `fix_forced` says. One at a time, each step updates a node picked evenly at random.

`forecast(network, options, start)` returns a `Forecast`. It fails with a `HoldError`, or with a `StartError` if the start names no node or gives one both values. Its `patterns` come likeliest first, and each has its `states`, a `route` from a starting state, and a `chance`. Here the budget counts the different states that the start can reach, however many nodes there are. The `coverage` says whether they fit:

- **`:complete`.** Every pattern that can be reached is there, however unlikely. A chance is a `:range`, whose `low()` and `high()` have the true chance between them. It's at most 0.0001 wide, unless the coverage says `has_wide_ranges`. If there's only one pattern, its chance is exactly 1.
- **`:sample`.** A fresh budget was spent on runs from random starting states, with those same random updates, so patterns may be missing. A chance is `:sampled`: the `count` of runs that ended there, out of all `runs`. That includes the `unfinished` ones, which ran out of budget while they wandered, or in a pattern too large to list. If many are unfinished, raise the budget or leave fewer nodes unknown.

**Too few runs.** A sampled chance out of fewer than 100 runs, counting the unfinished ones, has no figure. It prints as "too few runs to tell (0 of 17 sampled runs)", though you can still read its `count`, `runs` and `fraction()`. Raise the budget to get more runs. A larger sample has a figure, but its unfinished runs still lower its shares, since they count for no pattern.

**The limit on narrowing the ranges.** Where the network can go round in loops while its ending is still open, the ranges narrow with each pass over the looping states. Each group of states that all lead to each other gets 500 passes. Beyond those, a forecast may follow 200 million more updates in all. Then it stops with the ranges that it has, and sets `has_wide_ranges`. Rounding can leave them wide too, if the network wanders for more than about 10^20 updates.

In our trials, 16,384 looping states that wander for 100,000 updates got narrow ranges in 0.2 seconds. At the default budget, reaching the limit took 2 to 7 seconds. A forecast of 4 million states took 30 seconds and 1 GB.

## Ranking holds by a goal
A `Goal` names the nodes that should end `on` or `off`, and a pattern meets it if they're so in all of its states. `rank_holds(network, options, start, goal, holds)` forecasts a `baseline`, and then with each hold added by itself, each with the whole budget. `rank_every_hold(network, options, start, goal)` tries each node that's neither held nor in the goal, off and then on. They fail as `forecast` does, or with a `GoalError`.

The baseline and each of the `holds` has its `forecast`, and its `chance` of meeting the goal. Holds are listed by their *figures*, highest first. Ties stay in the order tried. Holds with too few runs to tell come after all the others, also in the order tried. A hold's `shift` is `:raises` or `:lowers` if its range lies wholly above or below the baseline's. Otherwise, and always if either is a sample, it's `:no_difference_shown`.

A figure is the middle of the range, or the share, to the nearest 0.1%. But if a range is at most 0.0001 wide and includes a point halfway between two tenths of a percent, its figure is the upper tenth. So 15/16 is 93.8%, and a chance that's just under halfway may be rounded up too. Such a narrow range prints as its figure, in a forecast as well.

### Giving a margin
To mark only the differences that are worth an experiment, call `with_margin` on the ranking from either function. With the start above:

```stet
ranking = settle.rank_every_hold(network, options, start, Goal { on: ["marker"] })
Console.print("{ranking.with_margin(30)}")
```
```text
Chance of the goal with no hold added: 75.0%
Holding a on: exactly 100%, no difference shown
Holding b off: exactly 100%, no difference shown
Holding a off: exactly 0%, lowers
Holding b on: exactly 0%, lowers
Margin: 30 percentage points.
```

A `Margin` is a whole number of percentage points, from 1 to 100. Any other number panics, so check one from outside with `Margin.of(n)`, which returns none for it.

You get a `RankingWithMargin`, which has the `margin`, and the same `baseline` and `holds` apart from their shifts. Where both ranges are at most 0.0001 wide, a hold raises or lowers the chance if its figure is at least the margin above or below the baseline's. If either is wider, their nearer ends have to be at least the margin apart. A margin never marks a sample, however far apart the figures are.

Nothing is forecast again, since the ranking's forecasts move to the result. To keep the ranking and try another margin, write `(copy ranking).with_margin(5)`, which takes as much memory again.

## Comparing answers
`==` works on reports, comparisons, forecasts, chances and rankings, with or without a margin. Two are equal just when all their parts are. So two ranges need exactly the same ends, and it isn't enough that they print alike.

## What's proved
### Exploring and comparing
These hold whenever `explore`, `try_holds` or `try_every_hold` returns, for a network of any size. The main claims are in exploring.stet and effects.stet, and the functions that you import are proved to give the same answers. A starting state is one in which the report's `fixed` nodes have their values, so by default the counts leave out every other state.

Of every report:
- No allowed update leads out of a reported pattern, and each of its states leads to all the others. No state is listed twice, in one pattern or in two.
- A held node has its held value in every state of every pattern and route.
- A route takes only allowed updates, and ends in its pattern.
- Once the fixed nodes have their values, no update changes them, and every final pattern has those values. So fixing forced nodes loses none.
- To find the forced nodes, it checks what a rule can give at most twice for each node and each input, whatever the order of the nodes.
- Counts are labeled exact just when the budget covers every starting state. They then add up, with the undecided ones, to the number of starting states. In a sample, they add up with the unfinished runs to the number of runs.

Of a complete report:
- It has every final pattern that obeys the holds.
- A pattern's count is the number of starting states that can end nowhere else.

Of a sample:
- A pattern's count is the number of runs that ended in it.
- Its runs visit exactly as many states as the budget, and work out a state's updates at most twice that many times. Listing the patterns and comparing them come on top of that.

Of a comparison, in which two patterns are the same if they have the same states once the held node is left out:
- Each hold is explored with all of your other options. `try_every_hold` tries both values of each node that isn't held, and no other hold.
- A reported pattern is listed as lost or gained just if the network on the other side doesn't have the same final pattern. That's so even in a sample.
- A verdict is `:changed` just when a pattern is listed as lost or gained. It's `:unchanged` only if both reports are complete, and the network has the same final patterns with the hold as without it. Their counts, and the order of a cycle, may still differ. It's `:no_change_found` only if a report is a sample.

The three functions fail only for a hold that names no node or contradicts another. A `Network` that's built has the rules and inputs that you gave `Node.threshold` and `Node.truth_table`, and "allowed" refers to those rules.

### Forecasting and ranking
These hold whenever `forecast`, `rank_holds` or `rank_every_hold` returns. The main claims are in forecasts.stet and rankings.stet.

Of every forecast:
- No allowed update leads out of a listed pattern, and each of its states leads to all the others. No state is listed twice, in one pattern or in two.
- A held node has its held value in every state of every pattern and route.
- A route begins at a starting state, takes only allowed updates, and ends in its pattern. So the start can reach every pattern that's listed.
- It's a sample only if the start can reach more states than the budget.

Of a complete forecast:
- It has every final pattern that a starting state can reach.
- Each pattern has a range, and its true chance lies in it. `has_wide_ranges` is set just if a range is wider than 0.0001.

Of a sample:
- It has no ranges. Each share is out of all the runs, and the counts add up with the unfinished runs to that number.
- Its runs work out a state's updates at most twice as many times as the budget.
- A chance out of fewer than 100 runs prints as "too few runs to tell", and then its counts.

Of a ranking:
- Each hold that's tried is listed, with the forecast that adding it to your options gives. `rank_every_hold` tries both values of each node that's neither held nor in the goal, and no other hold.
- The true chance of meeting the goal lies in each range. A share counts the runs of just the patterns that meet it, out of all the runs.
- A hold's figure is the middle of its range, or its share, to the nearest 0.1%. A range that's at most 0.0001 wide gets the upper tenth if it includes a halfway point, so a true chance that's exactly there is always rounded up.
- No hold is listed after one with a lower figure. A share of fewer than 100 runs has no figure, and its hold is never listed before one that has.
- With no margin, a hold is marked as raising or lowering the chance exactly when its range lies wholly above or below the baseline's. If either chance is a sample, it isn't marked.
- With a margin, where both ranges are at most 0.0001 wide, a hold keeps that mark just if its figure is at least the margin from the baseline's.
- If either range is wider, it keeps the mark just if their nearer ends are at least the margin apart. The true chances then differ by at least the margin.
- A margin changes no forecast, no chance and no hold's place in the order.

The order is proved of the figures, and not of the true chances. So is the margin between two narrow ranges, where a marked difference can be under the margin by as much as rounding hides. Two equal chances that are just under halfway can get figures 0.1% apart. The figure of a wide range or a sample can be much further off.

`forecast` and `rank_holds` fail only for a bad hold, start or goal. For `rank_every_hold`, that's only tested.

The prover has no probabilities, so odds.stet defines a true chance by the laws that it obeys. A state's chance is the average of the chances after each node's turn. And it's 1 or 0 if all or none of the state's possible endings are the ones asked about. The ranges are proved to hold any chance that obeys those laws.

## What's checked on every call
A complete report's patterns are proposed by Stet's graph library, whose search isn't proved. fates.stet checks them against the rules, and panics if one is missing, repeated or not final. So for a complete report, what's said above about finding the right patterns and their counts rests on that check. The check is proved to let no wrong answer through. That the search always passes it is only tested.

The same goes for a complete forecast, whose patterns endings.stet checks. That they're final, that none is missing and that their ranges are true all rest on that check.

## What's only tested
- That a call returns at all, without a panic.
- That a sample finds any pattern: the claims would let every run be unfinished. That it draws its starts and its updates evenly.
- That every node which is forced gets fixed, and only if `fix_forced` is on. How long that takes, on networks of up to 100,000 nodes in three orders.
- Where a route starts, and that a complete report's is a shortest one. The order of patterns and of a cycle's states.
- `Node.tabulate`, which networks are refused, a report's `names`, the helpers that read a report, and the text of reports, comparisons and errors.
- That a forecast's ranges get narrow within the limit, and that a lone pattern's chance is exactly 1. The claims would let every range be from 0 to 1, so long as the forecast said that they were wide.
- That a forecast is complete only if its states fit the budget, the number of states that it gives, and that its routes are shortest ones.
- That a sampled forecast finds any pattern, draws its starts and updates evenly, and counts each run for the pattern that it ended in.
- The order of a forecast's patterns, of holds that tie, and among holds that have too few runs.
- That a caller can compare answers with `==`.
- `low()`, `high()` and `fraction()`, which node an error names, which margins are refused, and the rest of the text of forecasts and rankings.

The tests compare the package with a plain model on random networks of up to 11 nodes, with figures worked out by hand for samples and for patterns of up to 65,536 states, and with published results for the cell cycles of yeast and mammals. Forecasts and rankings are compared with the model's chances on random networks of up to 6 nodes, and with chances worked out by hand for networks of up to 2,000.
