// Holds the figures that SIMULATIONS.md gives for how far standard errors can be trusted.
import multiframe { Estimate, Weighting }
import random
import ./helpers { cautious_count }
import ./towns { Club, town_by_chance }
import ./trials { Figure, try_tuning }

const surveys = 3000

// `held` is the percentage of surveys in which the estimate ± 1.96 standard errors held the truth.
// `size` is the root mean square of the standard errors, as a multiple of the actual errors'.
data Honesty { held: F64, size: F64 }

fn honesty(estimates: [Estimate], truth: F64) -> Honesty {
  held = estimates.count(it => (it.value - truth).abs() <= 1.96 * reported_error(it))
  reported = estimates.sum(it => reported_error(it).powi(2))
  actual = estimates.sum(it => (it.value - truth).powi(2))
  Honesty { held: 100.0 * F64(held) / F64(estimates.size), size: (reported / actual).sqrt() }
}

fn reported_error(estimate: Estimate) -> F64 {
  estimate.standard_error else panic("each list has two answers")
}

// How the count's two kinds of standard error did on the same surveys.
data Errors { usual: Honesty, cautious: Honesty }

// Returns the honesty of an even split and of tuned shares, on the same samples.
fn even_and_tuned(chances: [F64], plan: [Int], seed: u64) -> (Errors, Errors) {
  clubs = town_by_chance(chances, seed)
  truth = Figure.count.truth(clubs)
  trial = try_tuning([:count], clubs, plan, surveys)
  both = [Weighting.even, :best_for_count].map(weighting => Errors {
    usual: honesty(trial.totals(weighting).map(total => total.members), truth),
    cautious: honesty(trial.totals(weighting).map(cautious_count), truth),
  })

  (both[0], both[1])
}

// The percentage of intervals that held in each of three towns with the usual error, and in all of
// them with the cautious one. `wider` is the cautious error as a multiple of the usual one.
data Figures { usual: [u8; 3], cautious: u8, wider: [F64; 3] }

// `least_size` is how low the tuned standard errors may be on average.
data Case {
  chances: List<F64>,
  plan: List<Int>,
  even: Figures,
  tuned: Figures,
  least_size: F64 = 0.9,
}

const cases: List<Case> = [
  Case {
    chances: [0.65, 0.45, 0.25],
    plan: [130, 60, 20],
    even: Figures { usual: [95, 94, 95], cautious: 96, wider: [1.07, 1.07, 1.07] },
    tuned: Figures { usual: [94, 94, 94], cautious: 96, wider: [1.08, 1.08, 1.09] },
  },
  Case {
    chances: [0.5, 0.5, 0.5],
    plan: [5, 5, 5],
    even: Figures { usual: [91, 92, 91], cautious: 99, wider: [1.6, 1.6, 1.6] },
    tuned: Figures { usual: [89, 90, 89], cautious: 100, wider: [1.7, 1.7, 1.7] },
  },
  Case {
    chances: [0.95, 0.9, 0.9],
    plan: [30, 30, 30],
    even: Figures { usual: [94, 91, 94], cautious: 100, wider: [1.8, 1.9, 1.9] },
    tuned: Figures { usual: [88, 86, 88], cautious: 100, wider: [2.0, 2.2, 2.1] },
  },
  Case {
    chances: [0.97, 0.3],
    plan: [30, 60],
    even: Figures { usual: [93, 93, 93], cautious: 98, wider: [1.2, 1.2, 1.2] },
    tuned: Figures { usual: [63, 78, 69], cautious: 100, wider: [8.6, 7.8, 9.2] },
  },
  Case {
    chances: [0.99, 0.3],
    plan: [30, 60],
    even: Figures { usual: [91, 92, 93], cautious: 98, wider: [1.2, 1.2, 1.2] },
    tuned: Figures { usual: [91, 69, 31], cautious: 100, wider: [220.0, 9.2, 16.0] },
  },
  Case {
    chances: [0.9, 0.1],
    plan: [10, 10],
    even: Figures { usual: [57, 62, 63], cautious: 100, wider: [2.5, 2.4, 2.4] },
    tuned: Figures { usual: [70, 73, 80], cautious: 100, wider: [13.0, 11.0, 10.0] },
  },
  Case {
    chances: [0.99, 0.99],
    plan: [30, 30],
    even: Figures { usual: [45, 58, 49], cautious: 100, wider: [2.2, 1.9, 2.0] },
    tuned: Figures { usual: [45, 58, 49], cautious: 100, wider: [3.4, 2.6, 3.1] },
    least_size: 0.83,
  },
]

// The margins are about twice the noise in this many surveys. A gain fails too, since
// SIMULATIONS.md would then be out of date.
fn expect_figures(found: Errors, expected: Figures, town: Int) {
  expect (found.usual.held - F64(expected.usual[town])).abs() <= 2.0
  expect (found.cautious.held - F64(expected.cautious)).abs() <= 1.0
  expect (found.cautious.size / found.usual.size / expected.wider[town] - 1.0).abs() <= 0.05
}

test "standard errors are as honest as SIMULATIONS.md says" {
  set_time_limit(120s)

  case = cases[each(0..cases.size)]
  town = each(0..3)
  (even, tuned) = even_and_tuned(case.chances, case.plan, u64(town + 1))
  expect_figures(even, case.even, town)
  expect_figures(tuned, case.tuned, town)
  expect 0.95 <= even.usual.size <= 1.05
  expect case.least_size <= tuned.usual.size <= 1.05
  expect even.cautious.held >= 93.0 and tuned.cautious.held >= 93.0
}

test "a skewed measure's intervals hold the truth as seldom as SIMULATIONS.md says" {
  set_time_limit(120s)

  var rng = random.new(4)
  clubs =
    town_by_chance([0.5, 0.5], 1).map(club => Club { ..club, people: (1.5 * rng.normal()).exp() })
  truth = Figure.people.truth(clubs)
  trial = try_tuning([:people], clubs, [30, 30], surveys)
  for weighting in [Weighting.even, :best_for("people")] {
    found = honesty(trial.totals(weighting).map(total => total.measures["people"]), truth)
    expect (found.held - 76.0).abs() <= 2.0 and 0.95 <= found.size <= 1.05
  }
}
