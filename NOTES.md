# Notes

## Rules that must always hold
The first three hold of reports and forecasts alike.

1. A final pattern is closed and has nothing extra: no allowed update leads out of it, and each of its states leads to all the others.
2. A held node never changes.
3. An example route takes only allowed updates, and ends in its pattern.
4. A count is called exact only when every starting state was explored, and then no final pattern is missing. Any other count is labeled as a sample.
5. An exploration or a forecast stays within its budget. A forecast that has to sample gets a fresh one.
6. A hold is said to change the outcome only if it does, and to leave it unchanged only if everything was explored.
7. A complete forecast lists exactly the final patterns that its start can reach.
8. The true chance lies in every range that's given, and a sample gives no range.
9. A hold is said to raise or lower a chance only if its range lies wholly above or below the range with no hold added. With a margin, their figures must also be at least the margin apart, and so must their true chances if either range is wide. A margin changes nothing but these marks.
10. A sampled chance out of fewer than 100 runs is never printed as a percentage, and its hold is never listed before one that has a figure.
11. With a narrow range, a true chance that's exactly halfway between two tenths of a percent is always rounded up.

README.md says what a figure is, and when a range is narrow or wide.

## Other rules
### Inputs
- A network may have no nodes. It then has one steady state.
- A budget outside its range is a caller's mistake, and panics. `Budget.of(n)` checks one that comes from outside.
- A hold may be given twice, or tried on a node that's already held that way. A ranking's listed hold may be on a node of the goal.
- A start or a goal may name a node twice with the same value. A start that gives a node both values fails even if the node is held.
- If a ranking has several mistakes, the error is for the first of these: the goal, the options' holds, the start, the listed holds.

### Order and routes
- The same inputs always give the same answer.
- A report lists its patterns with the highest count first. A forecast's are ordered by their ranges, so two whose ranges overlap may be in either order. Ties stay in the order found.
- If nodes update together, a pattern's states are in the order of its cycle, from where the route enters.
- In a complete report, a route is a shortest one from its start, and is a single state only if no starting state outside the pattern leads in. So it never shows a forced node taking its value.
- In a complete forecast, a route is a shortest one from any starting state, so it's a single state if one of them is in the pattern.
- In a sample, a route is the path of the first run that arrived, without its loops.

### Samples and the budget
- A sample draws its starts evenly and with replacement, and a state that two runs visit is charged to the budget twice.
- The budget covers the search. Listing a pattern's states visits them again, and so does checking whether a hold loses or gains it, up to four times over.
- A forecast's run is charged for its start, for each update that changes the state, and for the states that it searches to see whether it's in a pattern.
- A forecast's run may use half of the budget that's left, or as much as the longest finished run did. The sample ends when that much isn't left, since runs that were cut shorter would drag every share down.

### Chances
- Every pattern meets a goal that names no nodes. An unfinished run meets no goal.
- If every pattern of a complete forecast meets the goal, its chance is exactly 1, and if none does, exactly 0.
- A share that's halfway between two tenths of a percent is rounded up, and so is the middle of a wide range.
- Only a certainty is printed as 0% or 100%. Any other narrow range with a figure of 0.0% or 100.0% prints as "under 0.1%" or "over 99.9%". A wide range is printed by its ends, rounded outward.
