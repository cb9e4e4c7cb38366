// Holds the figures that README.md gives for how far standard errors can be trusted.
import multiframe { Estimate }
import ./towns { repeat_survey, town_by_chance }

const surveys = 3000

// `held` is the percentage of surveys in which the count ± 1.96 standard errors held the truth.
// `size` is the root mean square of the standard errors, as a multiple of the actual errors'.
data Honesty { held: F64, size: F64 }

fn honesty(counts: [Estimate], truth: F64) -> Honesty {
  held = counts.count(count => (count.value - truth).abs() <= 1.96 * reported_error(count))
  reported = counts.sum(count => reported_error(count).powi(2))
  actual = counts.sum(count => (count.value - truth).powi(2))
  Honesty { held: 100.0 * F64(held) / F64(counts.size), size: (reported / actual).sqrt() }
}

fn reported_error(estimate: Estimate) -> F64 {
  estimate.standard_error else panic("each list has two answers")
}

// Returns the honesty of an even split and of tuned shares, on the same samples.
fn even_and_tuned(chances: [F64], plan: [Int], seed: u64) -> (Honesty, Honesty) {
  clubs = town_by_chance(chances, seed)
  both = repeat_survey(clubs, plan, [:even, :best_for_count], surveys)
    .map(all => honesty(all.map(total => total.members), F64(clubs.size)))
  (both[0], both[1])
}

// `even` and `tuned` have the percentage that held in each of three towns.
data Case { chances: List<F64>, plan: List<Int>, even: [u8; 3], tuned: [u8; 3] }

const cases: List<Case> = [
  Case {
    chances: [0.65, 0.45, 0.25],
    plan: [130, 60, 20],
    even: [95, 94, 95],
    tuned: [94, 94, 94],
  },
  Case { chances: [0.5, 0.5, 0.5], plan: [5, 5, 5], even: [91, 92, 91], tuned: [89, 90, 89] },
  Case { chances: [0.95, 0.9, 0.9], plan: [30, 30, 30], even: [94, 91, 94], tuned: [89, 87, 89] },
  Case { chances: [0.97, 0.3], plan: [30, 60], even: [93, 93, 93], tuned: [63, 78, 69] },
  Case { chances: [0.99, 0.3], plan: [30, 60], even: [91, 92, 93], tuned: [91, 69, 31] },
]

test "standard errors are as honest as README.md says" {
  set_time_limit(120s)

  case = cases[each(0..cases.size)]
  town = each(0..3)
  (even, tuned) = even_and_tuned(case.chances, case.plan, u64(town + 1))

  // The margin is about twice the noise in this many surveys. A gain fails too, since README.md
  // would then be out of date.
  expect (even.held - F64(case.even[town])).abs() <= 2.0
  expect (tuned.held - F64(case.tuned[town])).abs() <= 2.0
  expect 0.95 <= even.size <= 1.05
  expect 0.9 <= tuned.size <= 1.05
}
