# Notes

## Open questions about the spec
- **May a cut take the budget below what's spent?** The ticket allows a lower budget, and names only a negative one as refused. But the owner has settled that reopening is the only way to go over the budget, and the ticket doesn't lift that. So today such a cut is refused. If a sponsor cuts deeper, the nearest that I can give is what I've spent, which leaves nothing to draw with.
- **Should tuning allow for closed entries in a survey that found none?** If they're all in one thinly sampled list, its draws often miss them, and the tuned count has had 1.3 times an even split's error. Such a sample looks just like one from a list that has nearly everyone, where tuning gains most, and those gains are to be kept. So today it doesn't, and README.md gives the loss.

## Rules that must always hold
1. Nobody is counted double: for every overlap, the shares given to its lists add up to exactly one, and none is negative.
2. A member drawn from two lists is charged for one contact once recognized, whether or not it answers.
3. Contradictory reports are flagged, and I get no totals until they're settled.
4. No draw takes me over my budget.
5. Every entry of a list has the same chance of being drawn, and none is drawn twice.
6. Over many surveys, the total that I tune the shares for is steadier than with an even split where that split is poor, and only a little less steady where it's good, however many lists and answers there are, and also where entries have closed. README.md gives the towns where it loses more. No single survey is sure to come out closer.
7. A cautious standard error is never below the usual one.
8. A restored survey can't be told from the one that was saved, and every later release reads every earlier save.
9. Whatever I restore or take in, each member is charged once, no entry is drawn twice, and contradictions block totals.
10. Taking in work never raises what I've spent, and never loses a finding or a report of mine.
11. Changing the budget changes no draw, charge, report, conflict or total.
12. A change of budget that's refused gives a reason, and changes nothing.
13. A member that declined is never taken to have closed, nor its entry to be another member's.

## Other rules
- A plan gives every list one draw before any gets a second, and a second, if the money left can buy it, before any gets more. It's refused if the amount can't cover the first ones.
- A plan draws a free list whole, and keeps the money that can't buy another draw.
- `plan_from_findings` credits each list with one more answer that varies like the average list, so a list with few answers can get more than one that has varied more. Lists with nothing left to draw aren't in that average.
- While there's a debt, every plan and round is refused, even a free one.
- A change of budget can't start a debt or add to one. During a debt, the same budget or any higher one is accepted, even if some debt is left.
- A draw that gets no answer and no identity, or finds an ineligible entry, is still paid for.
- Conflicts aren't saved, but worked out afresh. So a save that gave totals under an earlier release still restores, but may show a claim on a declined member's entry.
- Totals need one answer from each list that has entries. Standard errors need two, unless the list has only one entry. Ineligible draws count toward those only in a list where no draw stands as declined.
- A plan takes a list's sample so far to be its answered, ineligible and waiting draws, or just the waiting ones while it counts as having no answer. So it needn't top up a list that has one answered draw beside declined and ineligible ones, though that leaves no standard errors.
- Lists, measures and the entries of one list must have distinct names, and a member's identity can't be blank.
- Two reports agree only if their values are exactly equal. A report that differs from an earlier settlement is a new conflict.
- Tuning ends when going on would gain too little for the time that it takes. So with dozens of lists the shares can fall short of the best, most of all where one list has everyone.
- An overlap that no contacted member is in isn't listed.
- Money is in whole units. Lists are refused if the cost of all their entries together doesn't fit in an Int.
- Totals are refused if adding up a measure, or its standard error, overflows an F64.
- A save may have a debt, but it's refused if it has draws and its budget wouldn't pay for even the cheapest. No refunds or cuts could have led to that.
- Two copies have the same lists if the lists come in the same order, with the same names, costs and entries. The order of a list's entries doesn't count, since drawing changes it.
- A return that has lost or changed one of the start's findings or reports is refused even if I no longer know that member. One that reopened a draw and recorded the same again has lost nothing.
- In `conflicts()`, members whose first reports were taken in come after mine, in the return's order.

The owner has settled these:
- **Identity.** Entries are never compared across lists. The caller gives each member an identity, such as a registration number, and two draws are one member when their identities are equal byte for byte.
- **Which contact is charged.** It's the one that was recorded first, since that's the one that had to be made. When I take in work, my own contact counts as the first, and otherwise the one that's charged in the return does.
- **Debt from reopening.** Reopening brings a refunded charge back, even if the refund has been spent since. That's the only way to go over the budget.
- **Whose variance is lowered.** It's that of one figure, which the caller picks. The same shares then serve every figure, so that the parts add up to the totals.
- **How far a plan trusts a pilot.** It allows that any list may hide members as large as another's, so it can leave a short list of giants partly undrawn.
- **A pilot's answers count in the total that they planned.** That wastes no contact, but biases a rare measure downward.
- **The budget can change** at any stage, up or down, by giving the whole new amount. Taking in work keeps my budget, whatever the start's and the return's are.
- **A survey outlives the program.** It's saved as one text, at any stage, and the package still touches no files.
- **An interviewer's work** is only what differs from their start, so an old copy doesn't undo what I've settled or reopened. Their outcome replaces mine only if it ranks higher: waiting, then no answer, then a finding. Different findings for a draw refuse the whole return, and contradictory reports don't.
