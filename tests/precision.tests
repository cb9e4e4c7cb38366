// Repeats a survey of one town many times, and measures how far its totals fall from the truth.
import multiframe { Weighting }
import random
import ./towns { Club, Coverage, Effort, new_survey, repeat_survey, run_round, town_by_chance }

// Larger clubs are in more lists.
fn town() -> List<Club> {
  var rng = random.new(1), clubs = List<Club>()
  for (lists, count) in [("a", 30), ("b", 20), ("c", 10), ("ab", 60), ("bc", 20), ("abc", 40)] {
    for _ in 0..count {
      clubs.push(Club { lists, people: 20.0 * F64(lists.size) * (0.7 * rng.normal()).exp() })
    }
  }

  clubs
}

// For each weighting, the relative error of each survey's count and of its total of people.
fn errors_by_weighting(
  clubs: [Club],
  plan: [Int],
  weightings: [Weighting],
  repeats: Int,
) -> List<List<(F64, F64)>> {
  people = clubs.filter_map(club => club.people).sum()
  repeat_survey(clubs, plan, weightings, repeats).map(all => all.map(total => {
    (total.members.value / F64(clubs.size) - 1.0, total.measures["people"].value / people - 1.0)
  }))
}

fn mean(errors: [F64]) -> F64 { errors.sum() / F64(errors.size) }
fn mean_square(errors: [F64]) -> F64 { mean(errors.map(error => error * error)) }

test "shares that are tuned for a figure beat an even split, and add little bias" {
  set_time_limit(120s)

  // With the first plan, an even split is already close to the best for the total of people.
  (plan, people_ratio) = each(([10, 40, 10], 0.95), ([60, 15, 15], 0.8))
  errors = errors_by_weighting(town(), plan, [:even, :best_for_count, :best_for("people")], 300)
  counts = errors.map(all => all.map(error => error.0))
  people = errors.map(all => all.map(error => error.1))
  expect mean_square(counts[1]) < 0.8 * mean_square(counts[0])
  expect mean_square(people[2]) < people_ratio * mean_square(people[0])
  expect mean(counts[1]).abs() < 0.02 and mean(people[2]).abs() < 0.02
}

// The root mean square error with tuned shares, as a multiple of an even split's on the same
// samples. The first is for the count, and the second for the total of people.
fn ratios_in(clubs: [Club], plan: [Int], repeats: Int) -> (F64, F64) {
  weightings = [Weighting.even, :best_for_count, :best_for("people")]
  errors = errors_by_weighting(clubs, plan, weightings, repeats)
  counts = errors.map(all => mean_square(all.map(error => error.0)))
  people = errors.map(all => mean_square(all.map(error => error.1)))
  ((counts[1] / counts[0]).sqrt(), (people[2] / people[0]).sqrt())
}

fn error_ratios(chances: [F64], plan: [Int]) -> (F64, F64) {
  ratios_in(town_by_chance(chances, 1), plan, 2000)
}

test "tuning gains much where an even split is poor" {
  set_time_limit(120s)

  // One list is sampled far more thoroughly than the others.
  expect error_ratios([0.65, 0.45, 0.25], [20, 100, 20]).0 < 0.7

  // No shares can steady the clubs that only the thin sample reaches. Over all such towns, theory
  // puts the best ratios for people near 0.9 and 0.6.
  expect error_ratios([0.9, 0.9], [10, 100]).1 < 0.9
  expect error_ratios([0.99, 0.99], [10, 100]).1 < 0.8

  // One list has nearly everyone, so its size all but gives the count.
  expect error_ratios([0.97, 0.3], [30, 60]).0 < 0.2
}

test "tuning loses little where an even split is good" {
  set_time_limit(120s)

  // Where the lists are alike, nothing beats an even split, and tuning can only follow noise.
  (chances, plan, most) = each<(List<F64>, List<Int>, F64)>(
    ([0.65, 0.45, 0.25], [130, 60, 20], 1.03),
    ([0.5, 0.5], [30, 30], 1.05),
    ([0.5, 0.5, 0.5], [20, 20, 20], 1.05),
    ([0.3, 0.3, 0.3, 0.3, 0.3], [10, 10, 10, 10, 10], 1.05),
    ([0.5, 0.5], [5, 5], 1.1),
    ([0.5, 0.5, 0.5], [2, 2, 2], 1.1),
  )

  (count, people) = error_ratios(chances, plan)
  expect count < most and people < most
}

// The same ratio for the count alone, in the town that this seed makes.
fn count_ratio(chances: [F64], plan: [Int], seed: u64) -> F64 {
  errors = errors_by_weighting(town_by_chance(chances, seed), plan, [:even, :best_for_count], 1000)
  counts = errors.map(all => mean_square(all.map(error => error.0)))
  (counts[1] / counts[0]).sqrt()
}

test "tuning the count loses little where many lists nearly coincide" {
  set_time_limit(120s)

  plan = each<List<Int>>(
    [30, 30, 30, 30, 10],
    [100, 100, 100, 100, 30],
    List.filled(5, 3),
    List.filled(5, 10),
    List.filled(8, 10),
  )

  expect count_ratio(List.filled(plan.size, 0.95), plan, each(1, 2, 3)) <= 1.05
}

type ListCount = Int where 3 <= it <= 8

// README.md has the losses that this leaves out, with two lists or with lists of unlike coverage.
test "however many like lists there are and however they're sampled, tuning loses little" (
  lists: ListCount,
  coverage: Coverage,
  efforts: [Effort; 8],
  seed: u64,
) {
  set_time_limit(120s)

  clubs = town_by_chance(List.filled(lists, coverage.chance), seed)
  plan = efforts[..lists].map(effort => effort.draws)

  // A few surveys are enough to clear most towns, but too noisy to fault one.
  glance = ratios_in(clubs, plan, 100)
  (count, people) = if max(glance.0, glance.1) <= 1.1 {
    glance
  } else {
    ratios_in(clubs, plan, 3000)
  }

  expect count <= 1.15 and people <= 1.15
}

test "tuning the count gains where two lists nearly coincide and one is sampled thinly" {
  set_time_limit(120s)

  expect count_ratio([0.9, 0.9], [100, 10], each(1, 2, 3)) < 0.7
}

test "a thin sample isn't given members that its list has no room for" {
  set_time_limit(120s)

  // The first list's draws show that the others have next to no clubs of their own.
  (chances, plan, seed, most) = each<(List<F64>, List<Int>, u64, F64)>(
    ([1.0, 0.9], [300, 10], 1, 1.5),
    ([0.99, 0.9], [60, 10], 1, 1.25),
    ([0.99, 0.99, 0.99], [30, 5, 10], 12, 1.15),
  )

  expect count_ratio(chances, plan, seed) < most
}

test "tuning the count loses as much as README.md says" {
  set_time_limit(120s)

  (chances, plan, ratio) = each<(List<F64>, List<Int>, F64)>(
    ([0.9, 0.9], [30, 30], 1.07),
    ([0.99, 0.99], [60, 10], 1.11),
    ([0.99, 0.99, 0.9], [60, 30, 10], 1.14),
    ([0.99, 0.9], [60, 10], 1.21),
    ([0.99, 0.7], [60, 2], 1.41),
    ([1.0, 0.9], [300, 10], 1.46),
    ([1.0, 0.99], [100, 2], 1.94),
  )

  expect (count_ratio(chances, plan, 1) - ratio).abs() < 0.03
}

// The list a has all 700 clubs. The list b has some of them, which are `scale` times as large.
fn town_with_register(registered: Size, scale: F64) -> List<Club> {
  var rng = random.new(3)
  List.filled_by(700, at => {
    people = (0.6 * rng.normal()).exp()
    if at < registered {
      Club { lists: "ab", people: scale * people }
    } else {
      Club { lists: "a", people }
    }
  })
}

// The root mean square error of the tuned total of people, as a multiple of the error with shares
// that go by sampling rate, which is where tuning starts.
fn ratio_to_sampling_rate(clubs: [Club], plan: [Int]) -> F64 {
  errors = errors_by_weighting(clubs, plan, [:by_sampling_rate, :best_for("people")], 300)
  people = errors.map(all => mean_square(all.map(error => error.1)))
  (people[1] / people[0]).sqrt()
}

test "tuning doesn't bring back the error that a census of the largest clubs removed" {
  expect ratio_to_sampling_rate(town_with_register(200, 1000.0), [10, 200]) < 1.0
}

test "however large one list's clubs are, tuning is about as steady as where it starts, or better" {
  set_time_limit(120s)

  registered = each<Size>(20, 200)
  clubs = town_with_register(registered, each(0.001, 1.0, 100.0, 1e6))
  plan = [each(10, 30), each(registered, registered - 1, registered / 2)]
  expect ratio_to_sampling_rate(clubs, plan) < 1.05
}

// The relative error of each survey's total of people, when a pilot plans the main round.
fn errors_after_pilot(clubs: [Club]) -> List<F64> {
  fresh = new_survey(clubs, "abc", 195)
  truth = clubs.filter_map(club => club.people).sum()
  var rng = random.new(2)
  List.filled_by(3000, _ => {
    var survey = copy fresh
    run_round(edit survey, clubs, [15, 15, 15], List.filled_by(45, _ => rng.float()))
    plan = survey.plan_from_findings(survey.remaining(), "people")
    run_round(edit survey, clubs, plan, List.filled_by(plan.sum(), _ => rng.float()))
    survey.estimate(:best_for("people")).total.measures["people"].value / truth - 1.0
  })
}

test "a pilot lowers a total as much as README.md says" {
  set_time_limit(120s)

  clubs = town_by_chance([0.65, 0.45, 0.25], 1)
  expect -0.015 < mean(errors_after_pilot(clubs)) < 0.0

  one_in_twenty = List.filled_by(clubs.size, at => Club {
    ..clubs[at],
    people: if at % 20 == 0 { 1.0 } else { 0.0 },
  })

  expect (mean(errors_after_pilot(one_in_twenty)) + 0.09).abs() < 0.015
}
