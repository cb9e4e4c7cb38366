// What tuning gains and loses in simulated towns, and what a pilot does to a total.
import multiframe { Weighting }
import random
import ./towns { Club, Coverage, Effort, new_survey, run_round, town_by_chance }
import ./trials { Figure, mean, repeat_survey, try_tuning }

// Larger clubs are in more lists.
fn town() -> List<Club> {
  var rng = random.new(1), clubs = List<Club>()
  for (lists, count) in [("a", 30), ("b", 20), ("c", 10), ("ab", 60), ("bc", 20), ("abc", 40)] {
    for _ in 0..count {
      clubs.push(Club { lists, people: 20.0 * F64(lists.size) * (0.7 * rng.normal()).exp() })
    }
  }

  clubs
}

test "shares that are tuned for a figure beat an even split, and add little bias" {
  set_time_limit(120s)

  // With the first plan, an even split is already close to the best for the total of people.
  (plan, people_ratio) = each(([10, 40, 10], 0.95), ([60, 15, 15], 0.8))
  trial = try_tuning(Figure.all, town(), plan, 300)
  expect trial.tuned_ratio(:count).powi(2) < 0.8
  expect trial.tuned_ratio(:people).powi(2) < people_ratio
  for figure in Figure.all { expect trial.bias(figure, figure.tuned()).abs() < 0.02 }
}

test "tuning gains much where an even split is poor" {
  set_time_limit(120s)

  (figure, chances, plan, most) = each<(Figure, List<F64>, List<Int>, F64)>(
    // One list is sampled far more thoroughly than the others.
    (:count, [0.65, 0.45, 0.25], [20, 100, 20], 0.7),

    // No shares can steady the clubs that only the thin sample reaches. Over all such towns, theory
    // puts the best ratios for people near 0.9 and 0.6.
    (:people, [0.9, 0.9], [10, 100], 0.9),
    (:people, [0.99, 0.99], [10, 100], 0.8),

    // One list has nearly everyone, so its size all but gives the count.
    (:count, [0.97, 0.3], [30, 60], 0.2),
  )

  expect try_tuning([figure], town_by_chance(chances, 1), plan, 2000).tuned_ratio(figure) < most
}

test "tuning loses little where an even split is good" {
  set_time_limit(120s)

  // Where the lists are alike, nothing beats an even split, and tuning can only follow noise.
  (chances, plan, most) = each<(List<F64>, List<Int>, F64)>(
    ([0.65, 0.45, 0.25], [130, 60, 20], 1.03),
    ([0.5, 0.5], [30, 30], 1.05),
    ([0.5, 0.5, 0.5], [20, 20, 20], 1.05),
    ([0.3, 0.3, 0.3, 0.3, 0.3], [10, 10, 10, 10, 10], 1.05),
    ([0.5, 0.5], [5, 5], 1.1),
    ([0.5, 0.5, 0.5], [2, 2, 2], 1.1),
  )

  trial = try_tuning(Figure.all, town_by_chance(chances, 1), plan, 2000)
  for figure in Figure.all { expect trial.tuned_ratio(figure) < most }
}

test "tuning the count loses little where many lists nearly coincide" {
  set_time_limit(120s)

  plan = each<List<Int>>(
    [30, 30, 30, 30, 10],
    [100, 100, 100, 100, 30],
    List.filled(5, 3),
    List.filled(5, 10),
    List.filled(8, 10),
  )

  clubs = town_by_chance(List.filled(plan.size, 0.95), each(1, 2, 3))
  expect try_tuning([:count], clubs, plan, 1000).tuned_ratio(:count) <= 1.05
}

type ListCount = Int where 3 <= it <= 8

// SIMULATIONS.md has the losses that this leaves out: with two lists, with lists of unlike
// coverage, and where lists and sizes aren't independent.
test "however many like lists there are and however they're sampled, tuning loses little" (
  lists: ListCount,
  coverage: Coverage,
  efforts: [Effort; 8],
  seed: u64,
) {
  set_time_limit(120s)

  clubs = town_by_chance(List.filled(lists, coverage.chance), seed)
  plan = efforts[..lists].map(effort => effort.draws)

  // A few surveys are enough to clear most towns, but too noisy to fault one.
  glance = try_tuning(Figure.all, clubs, plan, 100)
  is_clear = Figure.all.all(figure => glance.tuned_ratio(figure) <= 1.1)
  trial = if is_clear { glance } else { try_tuning(Figure.all, clubs, plan, 3000) }
  for figure in Figure.all { expect trial.tuned_ratio(figure) <= 1.15 }
}

test "tuning the count gains where two lists nearly coincide and one is sampled thinly" {
  set_time_limit(120s)

  clubs = town_by_chance([0.9, 0.9], each(1, 2, 3))
  expect try_tuning([:count], clubs, [100, 10], 1000).tuned_ratio(:count) < 0.7
}

test "a thin sample isn't given members that its list has no room for" {
  set_time_limit(120s)

  // The first list's draws show that the others have next to no clubs of their own.
  (chances, plan, seed, most) = each<(List<F64>, List<Int>, u64, F64)>(
    ([1.0, 0.9], [300, 10], 1, 1.5),
    ([0.99, 0.9], [60, 10], 1, 1.25),
    ([0.99, 0.99, 0.99], [30, 5, 10], 12, 1.15),
  )

  expect try_tuning([:count], town_by_chance(chances, seed), plan, 1000).tuned_ratio(:count) < most
}

test "tuning the count loses as much as SIMULATIONS.md says" {
  set_time_limit(120s)

  (chances, plan, ratio) = each<(List<F64>, List<Int>, F64)>(
    ([0.9, 0.9], [30, 30], 1.07),
    ([0.99, 0.99], [60, 10], 1.11),
    ([0.99, 0.99, 0.9], [60, 30, 10], 1.14),
    ([0.99, 0.9], [60, 10], 1.21),
    ([0.99, 0.7], [60, 2], 1.41),
    ([1.0, 0.9], [300, 10], 1.46),
    ([1.0, 0.99], [100, 2], 1.94),
  )

  trial = try_tuning([:count], town_by_chance(chances, 1), plan, 1000)
  expect (trial.tuned_ratio(:count) - ratio).abs() < 0.03
}

// The list a has all 700 clubs. The list b has some of them, which are `scale` times as large.
fn town_with_register(registered: Size, scale: F64) -> List<Club> {
  var rng = random.new(3)
  List.filled_by(700, at => {
    people = (0.6 * rng.normal()).exp()
    if at < registered {
      Club { lists: "ab", people: scale * people }
    } else {
      Club { lists: "a", people }
    }
  })
}

// Tuning starts from shares that go by sampling rate.
const untuned: Weighting = :by_sampling_rate
const tuned: Weighting = :best_for("people")

test "tuning doesn't bring back the error that a census of the largest clubs removed" {
  trial = repeat_survey(town_with_register(200, 1000.0), [10, 200], [untuned, tuned], 300)
  expect trial.error_ratio(:people, tuned, untuned) < 1.0
}

test "however large one list's clubs are, tuning is about as steady as where it starts, or better" {
  set_time_limit(120s)

  registered = each<Size>(20, 200)
  clubs = town_with_register(registered, each(0.001, 1.0, 100.0, 1e6))
  plan = [each(10, 30), each(registered, registered - 1, registered / 2)]
  trial = repeat_survey(clubs, plan, [untuned, tuned], 300)
  expect trial.error_ratio(:people, tuned, untuned) < 1.05
}

// The relative error of each survey's total of people, when a pilot plans the main round.
fn errors_after_pilot(clubs: [Club]) -> List<F64> {
  fresh = new_survey(clubs, "abc", 195)
  truth = Figure.people.truth(clubs)
  var rng = random.new(2)
  List.filled_by(3000, _ => {
    var survey = copy fresh
    run_round(edit survey, clubs, [15, 15, 15], List.filled_by(45, _ => rng.float()))
    plan = survey.plan_from_findings(survey.remaining(), "people")
    run_round(edit survey, clubs, plan, List.filled_by(plan.sum(), _ => rng.float()))
    survey.estimate(:best_for("people")).total.measures["people"].value / truth - 1.0
  })
}

test "a pilot lowers a total as much as README.md says" {
  set_time_limit(120s)

  clubs = town_by_chance([0.65, 0.45, 0.25], 1)
  expect -0.015 < mean(errors_after_pilot(clubs)) < 0.0

  one_in_twenty = List.filled_by(clubs.size, at => Club {
    ..clubs[at],
    people: if at % 20 == 0 { 1.0 } else { 0.0 },
  })

  expect (mean(errors_after_pilot(one_in_twenty)) + 0.09).abs() < 0.015
}
