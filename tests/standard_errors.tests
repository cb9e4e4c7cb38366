// Holds the figures that README.md gives for how far standard errors can be trusted.
import multiframe { Estimate, Totals }
import random
import ./towns { Club, repeat_survey, town_by_chance }

const surveys = 3000

// `held` is the percentage of surveys in which the estimate ± 1.96 standard errors held the truth.
// `size` is the root mean square of the standard errors, as a multiple of the actual errors'.
data Honesty { held: F64, size: F64 }

fn honesty(estimates: [Estimate], truth: F64) -> Honesty {
  held = estimates.count(it => (it.value - truth).abs() <= 1.96 * reported_error(it))
  reported = estimates.sum(it => reported_error(it).powi(2))
  actual = estimates.sum(it => (it.value - truth).powi(2))
  Honesty { held: 100.0 * F64(held) / F64(estimates.size), size: (reported / actual).sqrt() }
}

fn reported_error(estimate: Estimate) -> F64 {
  estimate.standard_error else panic("each list has two answers")
}

// How the count's two kinds of standard error did on the same surveys.
data Errors { usual: Honesty, cautious: Honesty }

fn with_cautious_error(totals: Totals) -> Estimate {
  Estimate { ..totals.members, standard_error: totals.cautious_count_error }
}

// Returns the honesty of an even split and of tuned shares, on the same samples.
fn even_and_tuned(chances: [F64], plan: [Int], seed: u64) -> (Errors, Errors) {
  clubs = town_by_chance(chances, seed)
  both = repeat_survey(clubs, plan, [:even, :best_for_count], surveys).map(all => Errors {
    usual: honesty(all.map(total => total.members), F64(clubs.size)),
    cautious: honesty(all.map(with_cautious_error), F64(clubs.size)),
  })

  (both[0], both[1])
}

// `even` and `tuned` have the percentage that held in each of three towns. `least_size` is how low
// the tuned standard errors may be on average.
data Case {
  chances: List<F64>,
  plan: List<Int>,
  even: [u8; 3],
  tuned: [u8; 3],
  least_size: F64 = 0.9,
}

const cases: List<Case> = [
  Case {
    chances: [0.65, 0.45, 0.25],
    plan: [130, 60, 20],
    even: [95, 94, 95],
    tuned: [94, 94, 94],
  },
  Case { chances: [0.5, 0.5, 0.5], plan: [5, 5, 5], even: [91, 92, 91], tuned: [89, 90, 89] },
  Case { chances: [0.95, 0.9, 0.9], plan: [30, 30, 30], even: [94, 91, 94], tuned: [89, 87, 89] },
  Case { chances: [0.97, 0.3], plan: [30, 60], even: [93, 93, 93], tuned: [63, 78, 69] },
  Case { chances: [0.99, 0.3], plan: [30, 60], even: [91, 92, 93], tuned: [91, 69, 31] },
  Case { chances: [0.9, 0.1], plan: [10, 10], even: [57, 62, 63], tuned: [70, 73, 80] },
  Case {
    chances: [0.99, 0.99],
    plan: [30, 30],
    even: [45, 58, 49],
    tuned: [45, 58, 49],
    least_size: 0.83,
  },
]

test "standard errors are as honest as README.md says" {
  set_time_limit(120s)

  case = cases[each(0..cases.size)]
  town = each(0..3)
  (even, tuned) = even_and_tuned(case.chances, case.plan, u64(town + 1))

  // The margin is about twice the noise in this many surveys. A gain fails too, since README.md
  // would then be out of date.
  expect (even.usual.held - F64(case.even[town])).abs() <= 2.0
  expect (tuned.usual.held - F64(case.tuned[town])).abs() <= 2.0
  expect 0.95 <= even.usual.size <= 1.05
  expect case.least_size <= tuned.usual.size <= 1.05
  expect even.cautious.held >= 93.0 and tuned.cautious.held >= 93.0
}

test "a skewed measure's intervals hold the truth as seldom as README.md says" {
  set_time_limit(120s)

  var rng = random.new(4)
  clubs =
    town_by_chance([0.5, 0.5], 1).map(club => Club { ..club, people: (1.5 * rng.normal()).exp() })
  truth = clubs.filter_map(club => club.people).sum()
  for all in repeat_survey(clubs, [30, 30], [:even, :best_for("people")], surveys) {
    found = honesty(all.map(total => total.measures["people"]), truth)
    expect (found.held - 76.0).abs() <= 2.0 and 0.95 <= found.size <= 1.05
  }
}
