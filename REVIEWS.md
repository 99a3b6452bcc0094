# Reviews

## 2027-01-09, at 7c41dc6
One small bug, and five gaps for the owner to decide. Below, nodes update one at a time, with the default budget and seed. A *switch* is a node that keeps its value, and a *fader* is one whose rule always gives off.

### What was tried
All of it went through a program that adds the package, as README.md says to.
- 10,000 random networks of 2 to 6 nodes, against a separate model with exact fractions: patterns, counts, ranges, a forecast's routes, budgets that just fit and just don't, and a ranking's order and marks, with and without a margin. Only the bug below showed.
- Sampled against complete forecasts on 900 networks of 17 nodes. No share was skewed by more than chance and its unfinished runs explain.
- Times on 4,000 networks of 8 to 16 nodes. The slowest forecast took 2 seconds, and it alone had wide ranges.
- No nodes, a budget of 1, an empty goal, repeated and bad holds, bad names, margins at and past their limits, the largest weights, 2,000 tied holds, 65,536 patterns, a chain of 5,000 nodes, and README.md's examples.

### Bug: a chance that's exactly halfway can be rounded down, which loses a mark and reorders a tie
**Input.** a, b, c, d and h are switches. g is `Node.threshold("g", [("a", 3), ("b", 1), ("c", 1), ("d", 1), ("h", 3)], 4)`. Each of x, y and z is on when the other two are off, and they touch no other node. The start has h, x, y and z off, and the rest unknown. The goal is g on. List the hold h on, with a margin of 50.

**The right answer** is 43.8%, and then "93.8%, raises". The chances are 7/16 (43.75%) and 15/16 (93.75%). NOTES.md says that a chance halfway between two tenths of a percent is rounded up, and a difference of exactly the margin counts. The program gives that answer if x, y and z are left out.

**What it did.**
```text
Chance of the goal with no hold added: 43.8%
Holding h on: 93.7%, no difference shown
Margin: 50 percentage points.
```
Start with h on instead, and list h on and then x on. Both have a chance of 15/16, so they should stay in that order. It lists x on (93.8%) before h on (93.7%).

The ranges do hold the true chances, and the figures are off by only 0.1%. Two of the 10,000 random networks printed such a figure with no hold added: 11/16 as 68.7%, and 41/80 as 51.2%.

### For the owner to decide
1. **Should a margin mark a sample?** This is the open question in NOTES.md. Add 20 faders to the ticket's race, start with x, p and q off and the rest unknown, and give a margin of 5. With no hold added, p ends on in 33.1% of 6,955 runs. Holding x on gives 100.0% of 8,308, and "no difference shown". The ticket says to go by the figures. As built, a network that's over the budget gets no marks at all.
2. **Should a run that's caught in a large pattern count against the goal?** s is a switch, and g copies it. Each of 15 more nodes is on when s is on and it's off itself. Add 20 faders, leave everything unknown, and make the goal g on. Holding s on makes that certain, but gets "0.0% (0 of 17 sampled runs)", and ties with holding s off. The next line does say that all 17 are unfinished. The pattern has 32,768 states, a third of the budget, and `explore` finds it. With 14 such nodes and s on at first, 3 seeds of 20 find no pattern. Twice the budget gave the right shares for both.
3. **Should a margin go by the middle of a wide range?** Take `tug_of_war(2_000)` from tests/wandering.tests, with the first 598 nodes on and the goal of n0 on. The true chance is 29.9%, and the range is 27.5% to 33.4%. With a margin of 30, holding n0 off (0%) "lowers" it, though the true difference is under the margin. That follows the ticket, and the text says that the range is wide.
4. **Should a caller be able to raise the limit on narrowing?** One random threshold network of 16 nodes stopped after 2 seconds with "79.3% to 91.2%". A budget of 10 million gave the same range, and no option asks for more work.
5. **Should a forecast's routes be limited?** Extend the ticket's case 3 to r2000. The start reaches only 4,002 states, but the forecast took 4 GB, against 0.5 GB for r1000. The budget isn't meant to limit memory, but README.md's 1 GB for 4 million states wouldn't lead a user to expect that.

Also, a program that adds the package can't compare two forecasts with `==`, as it can two reports. The compiler refuses it, because of `Range`. The package's own tests can, so they don't show this.

## 2027-01-09, at 7f58a99
No new bug, and three more gaps for the owner to decide. The code hasn't changed since the review above, so its bug and its gaps still stand. Its defaults and terms apply here too, and a *flipper* is a node that's on when it's off itself.

### What was tried
The review above went deepest on forecasts and margins. This one looked at exploring, comparing, updating together and budgets far over the default. All but the last line went through a program that adds the package.
- `try_every_hold` on 4,000 random networks of 1 to 8 nodes (about 32,000 holds), against a separate model: fixed nodes, counts, routes, the order of patterns and cycles, lost and gained patterns, and verdicts. They mixed all three kinds of node, both ways of updating, `fix_forced` on and off, samples, and the lowest and highest seeds. Nothing differed, and a second run gave the same answers.
- 3,000 forecasts of 5 to 10 nodes against that model, most of them updating together. About 300 were samples, whose patterns and routes were checked. Nothing differed.
- Samples of 2,800 networks of 18 to 40 nodes, and of 18 with 100 nodes. None panicked. Over 100 seeds, `explore` drew its starts evenly.
- Every state of 26 nodes with the largest budget, which is over 2^30 updates. The counts were right, in 94 seconds and 9.5 GB. No larger network was run to its end.
- Complete forecasts of 90 random networks of 18 to 20 nodes, for their times.
- The package's 119 tests as JavaScript. They pass.

### For the owner to decide
1. **Should one costly run end a sampled forecast after only a few?** s is a switch, and g copies it. Add 14 flippers and 20 faders, leave everything unknown, and make the goal g on. The true chance is 50%, and a ranking begins "Chance of the goal with no hold added: 0.0% (0 of 2 sampled runs)". Of 100 seeds, 64 gave the forecast at most 10 runs, and 22 of those had none unfinished, which is README.md's sign to raise the budget. Seed 6 stops after 2 runs with both patterns found and a third of the budget unspent. Twice the budget gave 683 runs, and 50.4%. This follows NOTES.md's rule for ending a sample, and the text does give the number of runs. 26 of the 2,800 random networks got under 20 runs with at most 2 unfinished.
2. **Should README.md warn that a raised budget can take minutes?** Its trial times are well short of the slowest. It gives 30 seconds for a forecast of 4 million states. One random network of 20 four-input tables, with everything unknown and a budget of 2 million, took 158 seconds for 1 million states, and still had wide ranges ("72.1% to 72.3%"). Two more of the 90 took over 100 seconds on a busy machine. It gives 25 seconds and 2 GB for exploring every state of 24 nodes, and 24 flippers took 101 seconds and 3.4 GB.
3. **Should the order of the nodes matter so much to the time?** Take a chain of 2,000 nodes, in which the first is a switch that's held on and each other copies the one before. Updating together, `try_every_hold` takes 1 second if they're listed first to last, and 53 seconds if they're listed last to first. With 500 nodes, either order takes under a second.
