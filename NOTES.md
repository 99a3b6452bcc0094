# Notes

## Open questions about the spec
- **What is "forced"?** It's taken to mean the held nodes, and then each node whose rule can give only one answer once those are fixed. That loses no final pattern, but the starting states that are counted are only those that remain. Published counts usually cover every state, so `fix_forced: false` fixes the held nodes alone. Should that be the default? With two signals that fade, either of which sets a memory, the memory ends up on for exactly 1 of 2 starts by default, and for 7 of all 8.
- **Which pattern does a start count for, if nodes update one at a time?** The order of updates may decide where it ends. An exact count has the starts that can end nowhere else, and the others are counted together as undecided. A sample counts where each random run ended. Should its shares be the chances under plain random updates? A run avoids the states that it has been in, which helps it finish but skews them: one network gave 47% where the chance is 59%.
- **When does a hold "change the outcome"?** When a final pattern is lost or gained, looking only at the other nodes. A hold that only moves starts from one pattern to another doesn't count as a change. Should any of these count? Each is called unchanged today:
  - The hold takes a pattern from 1 start of 256 to 255.
  - The hold reverses a cycle, which keeps its states.
  - The hold stops a node that oscillates, or takes away one of a switch's two steady states, and no other node shows it.
- **Should the budget limit memory too?** It counts states, and nothing refuses a budget that the machine can't hold. Every state of 26 nodes, one at a time, took 12 GB, and the budget allows 30 nodes. A comparison keeps every report, so trying every hold on 60 independent switches took 3 GB at the default budget.

## Rules that must always hold
1. A final pattern is closed: no allowed update leads out of it.
2. A final pattern has nothing extra: each of its states leads to all the others.
3. A held node never changes.
4. A count is called exact only when every starting state was explored, and then no final pattern is missing. Any other count is labeled as a sample.
5. An example route takes only allowed updates, and ends in its pattern.
6. An exploration stays within its budget.
7. A hold is said to change the outcome only if it does, and to leave it unchanged only if everything was explored.

## Other rules
- Patterns are listed with the highest count first. The same network and options always give the same report.
- If nodes update together, a pattern's states are in the order of its cycle, from where the route enters.
- In a complete report, a route is a shortest one from its start, and is a single state only if no starting state outside the pattern leads in. So it never shows a forced node taking its value. In a sample, it's the path of the first run that arrived.
- A sample draws its starts evenly and with replacement, and a state that two runs visit is charged to the budget twice.
- The budget covers the search. Listing a pattern's states visits them again, and so does checking whether a hold loses or gains it, up to four times over.
- A hold may be given twice, or tried on a node that's already held that way. `try_every_hold` skips nodes that are held.
- A network may have no nodes. It then has one steady state.
- A budget outside its range is a caller's mistake, and panics. `Budget.of(n)` checks one that comes from outside.
