# Reviews

## 2027-01-09, at 7c41dc6
One small bug, and five gaps for the owner to decide. Below, nodes update one at a time, with the default budget and seed. A *switch* is a node that keeps its value, and a *fader* is one whose rule always gives off.

### What was tried
All of it went through a program that adds the package, as README.md says to.
- 10,000 random networks of 2 to 6 nodes, against a separate model with exact fractions: patterns, counts, ranges, a forecast's routes, budgets that just fit and just don't, and a ranking's order and marks, with and without a margin. Only the bug below showed.
- Sampled against complete forecasts on 900 networks of 17 nodes. No share was skewed by more than chance and its unfinished runs explain.
- Times on 4,000 networks of 8 to 16 nodes. The slowest forecast took 2 seconds, and it alone had wide ranges.
- No nodes, a budget of 1, an empty goal, repeated and bad holds, bad names, margins at and past their limits, the largest weights, 2,000 tied holds, 65,536 patterns, a chain of 5,000 nodes, and README.md's examples.

### Bug: a chance that's exactly halfway can be rounded down, which loses a mark and reorders a tie
**Input.** a, b, c, d and h are switches. g is `Node.threshold("g", [("a", 3), ("b", 1), ("c", 1), ("d", 1), ("h", 3)], 4)`. Each of x, y and z is on when the other two are off, and they touch no other node. The start has h, x, y and z off, and the rest unknown. The goal is g on. List the hold h on, with a margin of 50.

**The right answer** is 43.8%, and then "93.8%, raises". The chances are 7/16 (43.75%) and 15/16 (93.75%). NOTES.md says that a chance halfway between two tenths of a percent is rounded up, and a difference of exactly the margin counts. The program gives that answer if x, y and z are left out.

**What it did.**
```text
Chance of the goal with no hold added: 43.8%
Holding h on: 93.7%, no difference shown
Margin: 50 percentage points.
```
Start with h on instead, and list h on and then x on. Both have a chance of 15/16, so they should stay in that order. It lists x on (93.8%) before h on (93.7%).

The ranges do hold the true chances, and the figures are off by only 0.1%. Two of the 10,000 random networks printed such a figure with no hold added: 11/16 as 68.7%, and 41/80 as 51.2%.

### For the owner to decide
1. **Should a margin mark a sample?** This is the open question in NOTES.md. Add 20 faders to the ticket's race, start with x, p and q off and the rest unknown, and give a margin of 5. With no hold added, p ends on in 33.1% of 6,955 runs. Holding x on gives 100.0% of 8,308, and "no difference shown". The ticket says to go by the figures. As built, a network that's over the budget gets no marks at all.
2. **Should a run that's caught in a large pattern count against the goal?** s is a switch, and g copies it. Each of 15 more nodes is on when s is on and it's off itself. Add 20 faders, leave everything unknown, and make the goal g on. Holding s on makes that certain, but gets "0.0% (0 of 17 sampled runs)", and ties with holding s off. The next line does say that all 17 are unfinished. The pattern has 32,768 states, a third of the budget, and `explore` finds it. With 14 such nodes and s on at first, 3 seeds of 20 find no pattern. Twice the budget gave the right shares for both.
3. **Should a margin go by the middle of a wide range?** Take `tug_of_war(2_000)` from tests/wandering.tests, with the first 598 nodes on and the goal of n0 on. The true chance is 29.9%, and the range is 27.5% to 33.4%. With a margin of 30, holding n0 off (0%) "lowers" it, though the true difference is under the margin. That follows the ticket, and the text says that the range is wide.
4. **Should a caller be able to raise the limit on narrowing?** One random threshold network of 16 nodes stopped after 2 seconds with "79.3% to 91.2%". A budget of 10 million gave the same range, and no option asks for more work.
5. **Should a forecast's routes be limited?** Extend the ticket's case 3 to r2000. The start reaches only 4,002 states, but the forecast took 4 GB, against 0.5 GB for r1000. The budget isn't meant to limit memory, but README.md's 1 GB for 4 million states wouldn't lead a user to expect that.

Also, a program that adds the package can't compare two forecasts with `==`, as it can two reports. The compiler refuses it, because of `Range`. The package's own tests can, so they don't show this.
