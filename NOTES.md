# Notes

## Rules that must always hold
1. A final pattern is closed: no allowed update leads out of it.
2. A final pattern has nothing extra: each of its states leads to all the others.
3. A held node never changes.
4. A count is called exact only when every starting state was explored, and then no final pattern is missing. Any other count is labeled as a sample.
5. An example route takes only allowed updates, and ends in its pattern.
6. An exploration or a forecast stays within its budget. A forecast that has to sample gets a fresh one.
7. A hold is said to change the outcome only if it does, and to leave it unchanged only if everything was explored.
8. The true chance lies in every range that's given, and a sample gives no range.
9. A complete forecast lists exactly the final patterns that its start can reach.
10. A hold is said to raise or lower a chance only if its range lies wholly above or below the range with no hold added.
11. With a margin, a hold whose figure is less than the margin from the figure with no hold added is never said to raise or lower the chance. A figure is what holds are ranked by, to the nearest 0.1%.
12. A margin changes no forecast, no chance and no hold's place in the order.
13. A sampled chance out of fewer than 100 runs is never printed as a percentage, and its hold is never listed before one that has a figure.
14. With a narrow range, a true chance that's exactly halfway between two tenths of a percent is always rounded up.
15. With a margin, if either range is wide, a hold is marked only if the true chances differ by at least the margin.

Rules 1, 2, 3 and 5 hold of a forecast too.

## Other rules
### Exploring and comparing
- Patterns are listed with the highest count first. The same network and options always give the same report.
- If nodes update together, a pattern's states are in the order of its cycle, from where the route enters.
- In a complete report, a route is a shortest one from its start, and is a single state only if no starting state outside the pattern leads in. So it never shows a forced node taking its value. In a sample, it's the path of the first run that arrived.
- A sample draws its starts evenly and with replacement, and a state that two runs visit is charged to the budget twice.
- The budget covers the search. Listing a pattern's states visits them again, and so does checking whether a hold loses or gains it, up to four times over.
- A hold doesn't count as a change if it only moves starts between patterns, reverses a cycle, or takes away something that only the held node shows.
- The budget doesn't limit memory, and nothing refuses one that the machine can't hold.
- A hold may be given twice, or tried on a node that's already held that way. `try_every_hold` skips nodes that are held.
- A network may have no nodes. It then has one steady state.
- A budget outside its range is a caller's mistake, and panics. `Budget.of(n)` checks one that comes from outside.

### Forecasting and ranking
- Patterns are ordered by their ranges, so two whose ranges overlap may be in either order. Ties stay in the order found.
- In a complete forecast, a route is a shortest one from any starting state, so it's a single state if one of them is in the pattern. In a sample, it's the path of the first run that arrived, without its loops.
- A sampled run is charged for its start, for each update that changes the state, and for the states that it searches to see whether it's in a pattern.
- A sampled run may use half of the budget that's left, or as much as the longest finished run did. The sample ends when that much isn't left, since runs that were cut shorter would drag every share down.
- A start or a goal may name a node twice with the same value. A start that gives a node both values fails even if the node is held.
- Every pattern meets a goal that names no nodes. An unfinished run meets no goal.
- If every pattern of a complete forecast meets the goal, its chance is exactly 1, and if none does, exactly 0.
- A listed hold may be on a node of the goal.
- A share that's halfway between two tenths of a percent is rounded up, and so is the middle of a wide range.
- A printed range that's at most 0.0001 wide is shown by its figure, and only a certainty as 0% or 100%. A wider one is shown by its ends, rounded outward.
- A ranking with a margin is printed with a last line that gives the margin.
- A margin is a whole number of percentage points from 1 to 100. Any other is a caller's mistake, and panics. `Margin.of(n)` checks one that comes from outside.
- A chance that prints as "under 0.1%" has a figure of 0.0%, and one that prints as "over 99.9%" has 100.0%.
