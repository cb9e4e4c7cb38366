// Repeats a survey of one town many times, and measures how far its totals fall from the truth.
import multiframe { Weighting }
import random
import ./towns { Club, new_survey, run_round }

const repeats = 300

// Larger clubs are in more lists.
fn town() -> List<Club> {
  var rng = random.new(1), clubs = List<Club>()
  for (lists, count) in [("a", 30), ("b", 20), ("c", 10), ("ab", 60), ("bc", 20), ("abc", 40)] {
    for _ in 0..count {
      clubs.push(Club { lists, people: 20.0 * F64(lists.size) * (0.7 * rng.normal()).exp() })
    }
  }

  clubs
}

// For each weighting, the relative error of each survey's count and of its total of people.
fn errors_by_weighting(plan: [Int], weightings: [Weighting]) -> List<List<(F64, F64)>> {
  clubs = town()
  people = clubs.filter_map(club => club.people).sum()
  fresh = new_survey(clubs, "abc", plan.sum())
  var rng = random.new(2), errors = weightings.map(_ => List<(F64, F64)>())
  for _ in 0..repeats {
    var survey = copy fresh
    run_round(edit survey, clubs, plan, List.filled_by(plan.sum(), _ => rng.float()))
    for at, weighting in weightings {
      total = survey.estimate(weighting).total
      errors[at].push(
        (total.members.value / F64(clubs.size) - 1.0, total.measures["people"].value / people - 1.0)
      )
    }
  }

  errors
}

fn mean(errors: [F64]) -> F64 { errors.sum() / F64(errors.size) }
fn mean_square(errors: [F64]) -> F64 { mean(errors.map(error => error * error)) }

test "shares that are tuned for a figure beat an even split, and add little bias" {
  set_time_limit(120s)

  // With the first plan, an even split is already close to the best for the total of people.
  (plan, people_ratio) = each(([10, 40, 10], 0.95), ([60, 15, 15], 0.8))
  errors = errors_by_weighting(plan, [:even, :best_for_count, :best_for("people")])
  counts = errors.map(all => all.map(error => error.0))
  people = errors.map(all => all.map(error => error.1))
  expect mean_square(counts[1]) < 0.8 * mean_square(counts[0])
  expect mean_square(people[2]) < people_ratio * mean_square(people[0])
  expect mean(counts[1]).abs() < 0.02 and mean(people[2]).abs() < 0.02
}
