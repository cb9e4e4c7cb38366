# Reviews

## 2027-01-09, at 4b5ee62
I called the package from another project, and tried:
- 1,200 made-up towns, surveyed 600 times each, with closed entries and with rare, signed and skewed measures. A few more had refusals.
- 200,000 small random surveys with empty and free lists, repeated entries, refusals and values from 5e-324 to 1e308. None panicked, each save came back as the same text, and the counts' parts added up.
- Odd names, saves that were cut, doubled, deeply nested or edited, budgets at both ends of an Int and during a debt, and taking in work after a reopening.
- Up to 50 lists, and up to 100,000 answers.

I found no bug in money, drawing, saving or taking in. All three below are in tuning.

### Bugs, worst first
An error ratio is the tuned total's root mean square error over an even split's, in 3,000 surveys by `repeat_survey` in tests/towns.tests. Each range is over `town_by_chance` with the seeds 1 to 3.

**1. When some entries have closed, the tuned count is too high, and less steady than an even split's.**

*One survey.* Lists a and b have 1,000 entries each. Draw 500 from a: 100 are `:ineligible`, and 400 answer that they're in both lists. Draw 3 from b, which are three more members that are in both.
- The right count is near 800. All 403 members are in a, and half of a has shown that a fifth of it has closed. `:by_sampling_rate` gives 800.6 ± 12.6.
- `:best_for_count` gives **999.998 ± 0.0002**, with a share of 0.999988 for b's three answers. Only its cautious error, 408, warns of that.

*Many surveys.* Close every fifth club of the town (`people: none` where its position % 5 is 0). Rule 6 in NOTES.md allows only a little loss, outside the towns that README.md gives. For three to eight like lists, README.md gives at most 1.15, for five lists at 0.95 under 1.05, and "a little bias". The even split's bias was under 1% in every row.

| Chance of being in each list | Draws | Error ratio of the count | Too high, on average |
|-|-|-|-|
| 0.99, 0.99, 0.99 | 30, 30, 5 | 1.36 | 6% |
| 0.95 for five lists | 10 from each | 1.28 to 1.31 | 4 to 5% |
| 0.95 for five lists | 3 from each | 1.18 to 1.23 | 10 to 11% |
| 0.95 for five lists | 30, 30, 30, 30, 10 | 1.17 to 1.18 | 2% |

A measure that's about the same for every member goes wrong in the same way with `:best_for`.

**2. When larger clubs are in more lists, a measure that's tuned on a few answers loses far more than is promised.**

Take chances of 0.3, 0.3 and 0.3, and make each club's people the square root of its present value times its number of lists. Use `:best_for("people")`.
- The ratio should be at most 1.15, which README.md gives for three like lists with 2 to 30 answers each. It also says that the larger losses are all in the count.
- With 2 draws from each list it's **1.42 to 1.44**, and the total is 7% too high on average. With 3 it's 1.23 to 1.27. With 5 it's 1.08 to 1.10, which is as promised.

**3. Tuning the count takes minutes when many lists nearly coincide.**

There are 50,000 members, and each of 30 lists takes each member with chance 0.9. Every contact costs 1. Draw `plan(30_000)`, have everyone answer, and call `estimate(:best_for_count)` in an optimized build.
- Seconds should do. `:even` takes 0.3 s, and `:best_for` a measure takes 11 s.
- It took **5 minutes**, to lower the standard error from 17.87 to 17.85. With `plan(9_000)` it took 91 s. With 300,000 members, 20 lists at 0.8 and 100,000 answers, it took 70 to 110 s.

### For the owner to decide
README.md or NOTES.md names each of these, but each could hurt a user. I ran them all.
- **Refusals can lower a total by more than "a little".** Three lists each take 700 clubs with chance 0.5, and I draw 150 from each. Each contact answers with chance 0.5, and a club that declined is asked again if it's drawn again. The count is 5% too low with `:even` or tuned shares, and its cautious interval holds the truth in 41% of surveys. With 300 draws from each, it's 8% too low, and the interval all but never holds.
- **One silent list blocks every total.** If a list's only entry won't answer, `estimate` and `plan_from_findings` are refused however well the other lists did. No call leaves a list out, so the only way on is to record something untrue, or to build the survey again.
- **A contradiction with a member that declined isn't flagged.** List b has two entries. One answers as y, and the other declines as z. Then x, drawn from a, reports that it's in b too. There's no conflict, and the totals count x in the overlap.
- **An interviewer's answer can be dropped without a word.** Draw 0 is declined as "chess" in the start. They get chess's answer at draw 2, while I reopen draw 0 to try again. `take_in` succeeds and leaves their answer out. Draw 2 still waits, and once their return is the next start, the answer never comes in.
- **A cut below what's spent is refused,** though the ticket names only a negative amount. With 26 spent, a sponsor's cut to 20 can't be recorded. This is the open question in NOTES.md.
- **A damaged budget is restored as a debt.** Change `"budget":26` to `"budget":6` in the save of README.md's example, just after its draw. It's restored with −20 remaining.

## 2027-01-09, a second review, at 8c3c28c
The code is the same as above, so those bugs and gaps still stand. I called the package from another project, and looked where that review didn't:
- Tuning with 12 to 40 like lists, and with members that have several entries in a list. Neither had more than 12% more error than an even split.
- Lists that aren't independent: nested, by district and topic, and 1,350 towns with random overlaps. A third of those had a pilot. That found bug 1.
- `plan_from_findings` against `plan`, with uneven costs and pilots of 2 to 30. On independent lists it had at most 7% more error, and often far less. Where several lists were all but identical, it had up to about 2.5 times the error, which was still under 0.5% of the count.
- Cautious intervals for each overlap and `only_in`, which held in at least 91% of surveys, and for the total after a pilot, which held in at least 93%.
- Up to 1,000 lists and 300 measures, which found bug 2. A survey of 10 million members with a million answers was planned, saved, restored and estimated in 16 s.
- Saves with a byte-order mark, a repeated member, NaN or half a surrogate pair, and a save used as a name inside another. Settling while an interviewer is out.

I found no bug in money, drawing or saving either.

### Bugs, worst first
**1. When nearly every club is in exactly two lists, the tuned count is too high, with up to twice an even split's error.**

That's what comes of having a directory for each district and one for each topic. No entry has closed, and everyone answers.

*One survey.* Lists a, b and c have 460 entries each, and each pair of them shares 230 clubs. Draw 2 from each. The four from a and b are different clubs that are in both a and b, and the two from c are in a and c.
- The right count is 690, which is half of the 1,380 entries. `:even` gives just that, on this sample and on every other.
- `:best_for_count` gives **811 ± 0**, with a cautious error of 396.

*Many surveys.* README.md gives an error ratio of at most 1.15 for three to eight lists of like coverage with 2 to 30 answers each. It says that the larger losses come when one list has nearly everyone, and no list here does. Rule 6 in NOTES.md allows only a little loss elsewhere. Each row is over 20,000 surveys, and the even split had no bias in any.

| Town | Draws | Error ratio of the count | Too high, on average |
|-|-|-|-|
| The same a, b and c, each with 5 more clubs of its own | 2 from each | 2.14 | 6% |
| | 5 from each | 1.45 | 2% |
| | 30, 5, 5 | 1.78 | 1% |
| 3 districts and 3 topics, with 75 clubs for each district and topic, and 4 more in each list alone | 2 from each | 2.11 | 6% |
| | 3 from each | 1.70 | 3.5% |
| | 5 from each | 1.26 | 1.5% |

With 10 draws from each list, both towns are as promised. The cautious interval held the truth throughout.

**2. With hundreds of lists and measures, every `estimate` takes minutes, even with `:even`.**

There are 200,000 members and 500 lists, as with one for each parish. Each member is in one to three lists, picked at random. There are 200 measures, and every contact costs 1. Draw `plan(100_000)`, have everyone answer, and call `estimate(:even)` in an optimized build.
- Seconds should do. No overlap has more than three lists, and the same number of answers from 8 lists takes 0.5 s. Saving, restoring and taking in this survey take about a second.
- It took **162 s**, for 64,000 overlaps. With 50,000 answers, 300 lists and 200 measures took 59 s, and 1,000 lists and 50 measures took 54 s. README.md says to call `estimate` again for each figure that matters, and `:best_for` takes as long.

### For the owner to decide
README.md names both of these, but each could hurt a user. I ran both.
- **With closed entries and refusals together, the count can be below the number of members that were identified.** Draw all of one list of 100. 20 entries are `:ineligible`, 40 answer, and 40 are `:declined` with different identities. So 80 members are known by name, but the count is **66.7**, with a cautious error of 3.9, whatever the weighting. With 50, 10 and 40, it's 16.7 where 50 are known. A member that declined counts as no answer, and so is taken to have closed as often as the entries that did answer.
- **An interviewer's new answer that contradicts my settlement isn't flagged.** In the start, x has reported 24 people at draw 0. I settle it as 240. Meanwhile they reach x at draw 2, and it says 24 again. After `take_in` there's no conflict, and totals are given. Recording that same answer in my own copy is a conflict, and blocks totals, as NOTES.md says of a report that differs from a settlement. Their report is left out because the start has an equal one, though it came from a new contact.
