# What simulated surveys show
This page has the measurements behind the limits in [README.md](README.md#limits). Each comes from surveying a made-up town hundreds or thousands of times. They describe these towns, and another town can do worse.

Unless a section says otherwise, a town starts with 700 clubs. Each list takes each club with its own chance, whatever the other lists do and however large the club is. No club has closed, and every club answers.

An **error ratio** is a tuned total's root mean square error, as a multiple of an even split's on the same samples. Tuning gains where it's below 1.

## Independent lists and sizes
Tuning gains most when the lists are sampled unevenly, or when one has nearly everyone. There the count's typical error fell by 30% to over 80%.

In the towns that were tried with three to eight lists of like coverage, and from 2 to 30 answers for each, a tuned total had at most 15% more error than an even split's. Where up to five lists overlap moderately, the loss was under 5% with ten or more answers for each, and under 10% with a handful. Where five or eight lists each have 95% of the clubs, the count lost under 5%, even with three answers from each of five lists or with uneven draws.

The larger losses that were measured in towns of this kind are all in the count. They come when one list has nearly everyone and is also sampled far better than another, whose few answers can't show that it has no clubs of its own. Each row is for the count in one town.

| Chance of being in each list | Draws | Error ratio |
|-|-|-|
| 0.9, 0.9 | 30, 30 | 1.07 |
| 0.99, 0.99 | 60, 10 | 1.11 |
| 0.99, 0.99, 0.9 | 60, 30, 10 | 1.14 |
| 0.99, 0.9 | 60, 10 | 1.21 |
| 0.99, 0.7 | 60, 2 | 1.41 |
| 1, 0.9 | 300, 10 | 1.46 |
| 1, 0.99 | 100, 2 | 1.94 |

## Nearly every club is in exactly two lists
This comes of having a directory for each district and one for each topic. An even split is then nearly exact, and a count that's tuned on a few draws is too high.

In the first town, each pair of three lists shares 230 clubs, and each list has 5 more of its own. The second has three district lists and three topic lists. Each district shares 75 clubs with each topic, and each list has 4 more of its own.

| Town | Draws | Error ratio of the count | Average error |
|-|-|-|-|
| Three lists | 2 from each | 2.1 | +6% |
| Three lists | 5 from each | 1.45 | +2% |
| Three lists | 10 from each | 1.1 | +1% |
| Three lists | 30, 5, 5 | 1.8 | +1% |
| Districts and topics | 2 from each | 2.1 | +6% |
| Districts and topics | 3 from each | 1.7 | +3% |
| Districts and topics | 5 from each | 1.3 | +2% |
| Districts and topics | 10 from each | 1.0 | 0% |

## Larger clubs are in more lists
Here a tuned measure has had up to about 1.5 times an even split's error with 2 draws from each list, and 1.3 times with 3. In the towns below, three lists each take a club with chance 0.3. A club's people are its number of lists times a log-normal value, whose logarithm has a standard deviation of 0.3. Each range is over three towns.

| Draws | Error ratio of the people | Average error |
|-|-|-|
| 2 from each | 1.42 to 1.44 | +7% |
| 3 from each | 1.23 to 1.27 | +3 to 4% |
| 5 from each | 1.08 to 1.10 | +1% |

## Closed entries
In the towns that were tried with two to eight independent lists of like coverage, and up to half of the clubs closed, the tuned count had at most 15% more error than an even split's. [Tuning's rule for closed entries](README.md#tuned-shares) loses these things:
- A list that has few closed entries or none is trusted less, so tuning gains less from it. In the second, fourth and fifth rows below, the ratio would be 0.66, 0.12 and 0.56 without the rule.
- Clubs that only one list has can be taken for closed entries if its draws miss them. With a handful of draws from some lists, that has left the count up to 5% too low on average.
- It can't help if no draw finds a closed entry. That's often so when they're all in one thinly sampled list, as in the last row.

| Chance of being in each list | Draws | Closed | Error ratio of the count | Average error |
|-|-|-|-|-|
| 0.99, 0.99, 0.99 | 30, 30, 5 | Every fifth club | 0.73 | 0% |
| 0.99, 0.99, 0.99 | 30, 30, 5 | Every fiftieth club | 0.98 | 0% |
| 0.5, 0.5, 0.5, 0.5 | 30, 5, 2, 2 | Every fifth club | 0.89 | −3% |
| 0.97, 0.3 | 30, 60 | 100 more entries in the second list | 0.27 | 0% |
| 0.9, 0.9 | 100, 10 | 700 more entries in the first list | 0.83 | −2% |
| 0.95, 0.95, 0.95 | 30, 30, 5 | 200 more entries in the third list | 1.32 | +5% |

## Asking a club again after it has declined
Three lists each take a club with chance 0.5, and half of all contacts answer. The table has the count's average error with an even split.

| Draws | If a club is asked at each of its draws | If it's asked only once |
|-|-|-|
| 150 from each | −5% | 0% |
| 300 from each | −8% | 0% |

## Standard errors
With tuned shares, the count's usual standard error was up to 15% too low on average in the towns below.

The total count ± 1.96 standard errors should hold the truth in 95% of surveys, and the table says how often it did. Each range is over three towns with 3,000 surveys each, and another town can fall outside it. "Wider" is the cautious error as a multiple of the usual one, each by its root mean square.

| Chance of being in each list | Draws | `:even`: usual | cautious | wider | `:best_for_count`: usual | cautious | wider |
|-|-|-|-|-|-|-|-|
| 0.65, 0.45, 0.25 | 130, 60, 20 | 94 to 95% | 96% | 1.1 | 94% | 96% | 1.1 |
| 0.5, 0.5, 0.5 | 5, 5, 5 | 91 to 92% | 99% | 1.6 | 89 to 90% | 99 to 100% | 1.7 |
| 0.95, 0.9, 0.9 | 30, 30, 30 | 91 to 94% | 100% | 1.8 to 1.9 | 86 to 88% | 100% | 2.0 to 2.2 |
| 0.97, 0.3 | 30, 60 | 93% | 98% | 1.2 | 63 to 78% | 100% | 8 to 9 |
| 0.99, 0.3 | 30, 60 | 91 to 93% | 97 to 98% | 1.2 | 31 to 91% | 100% | 9 to 220 |
| 0.9, 0.1 | 10, 10 | 57 to 63% | 100% | 2.4 to 2.5 | 70 to 80% | 100% | 10 to 13 |
| 0.99, 0.99 | 30, 30 | 45 to 58% | 100% | 1.9 to 2.2 | 45 to 58% | 100% | 2.6 to 3.4 |

The usual error fails when the error comes from a few clubs that a sample can easily miss:
- When one list has nearly everyone, the tuned count is very close, but what error remains comes from the few clubs that the list misses. The usual error is then often near 0, which is why the cautious one is so many times wider.
- When nearly all of a list's draws find clubs that are in the same lists, `:even` fails too, as in the last two rows.
- A measure that a few large clubs dominate does worse than the count. With log-normal values whose logarithms had a standard deviation of 1.5, chances of 0.5 and 30 draws from each of two lists, its interval held in 76% of surveys, tuned or not.
