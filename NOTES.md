# Notes

## Rules that must always hold
They hold for a survey that was restored, or has taken in work, as for any other.

1. Nobody is counted double: for every overlap, the shares given to its lists add up to exactly one, and none is negative.
2. A member is charged for one contact once it's recognized, however many draws led to it and whether or not it answers.
3. Contradictory reports are flagged, and I get no totals until they're settled.
4. No draw takes me over my budget. Only reopening can.
5. Every entry of a list has the same chance of being drawn, and none is drawn twice.
6. Over many surveys, the total that I tune the shares for is steadier than with an even split where that split is poor, and only a little less steady where it's good, however many lists and answers there are, and also where entries have closed. README.md's limits give the towns where it loses more. No single survey is sure to come out closer.
7. A cautious standard error is never below the usual one.
8. A restored survey can't be told from the one that was saved, and every later release reads every earlier save.
9. Taking in work never raises what I've spent, and never loses a finding or a report of mine.
10. Changing the budget changes no draw, charge, report, conflict or total.
11. A call that's refused gives a reason, and changes nothing.
12. A member that declined is never taken to have closed, nor its entry to be another member's.

## Other rules
**Money and plans**
- While there's a debt, every plan and round is refused, even a free one.
- A plan gives every list one draw before any gets a second, and a second, if the money left can buy it, before any gets more. It's refused if the amount can't cover the first ones. It draws a free list whole.
- A plan takes a list's sample so far to be its answered, ineligible and waiting draws, or just the waiting ones while it counts as having no answer.
- `plan_from_findings` credits each list with one more answer that varies like the average list, so a list with few answers can get more than one that has varied more. Lists with nothing left to draw aren't in that average.
- `plan_from_findings` allows that any list may hide members as large as another's, so it can leave a short list of giants partly undrawn.

**Members and reports**
- Lists, measures and the entries of one list must have distinct names, and a member's identity can't be blank.
- Two reports agree only if their values are exactly equal. Recording a report that differs from an earlier settlement is a new conflict.
- Conflicts aren't saved, but worked out afresh. So a save that gave totals under an earlier release still restores, but may show a claim on a declined member's entry.

**Totals**
- Tuning ends when going on would gain too little for the time that it takes. So with dozens of lists the shares can fall short of the best, most of all where one list has everyone.
- An overlap that no contacted member is in isn't listed.
- Totals are refused if adding up a measure, or its standard error, overflows an F64.

**Taking in work**
- Two copies have the same lists if the lists come in the same order, with the same names, costs and entries. The order of a list's entries doesn't count, since drawing changes it.
- A return that has lost or changed one of the start's findings or reports is refused even if I no longer know that member. One that reopened a draw and recorded the same again has lost nothing.
- In `conflicts()`, members whose first reports were taken in come after mine, in the return's order.
