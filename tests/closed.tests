// Tuning where entries have closed, which a few draws can easily miss.
import multiframe { Survey, Weighting }
import ./helpers { answer, draw_in_order, numbered }
import ./towns { Club, Coverage, Effort, close_every, town_by_chance }
import ./trials { repeat_survey, try_tuning }

// Lists of 1,000 entries have the same members, each of 10 people. Of 500 draws from the first,
// `closed` have closed. The few from each of the others find none that has.
fn one_list_shows_closures(closed: Int, few: [Int]) -> Survey {
  names = List.filled_by(1 + few.size, at => "list {at} ")
  var survey = Survey.new(names.map(name => numbered(name, 1000, 1)), 1000, ["people"])
  for draw in draw_in_order(edit survey, [500][..] + few) {
    survey.record(
      draw.id,
      if draw.id < closed { :ineligible } else { answer(draw.entry, names, [10.0]) },
    )
  }

  survey
}

test "three draws that find no closed entry don't outweigh 500 that find a fifth" {
  findings = one_list_shows_closures(100, [3]).estimate(each(:best_for_count, :best_for("people")))
  expect 780.0 <= findings.total.members.value <= 850.0
}

type Closed = Int where 25 <= it <= 400
type Few = Int where 1 <= it <= 10

test "however many have closed, a few lucky draws don't bring them back" (
  closed: Closed,
  few: [Few; 4],
  others: Few,
) {
  survey = one_list_shows_closures(closed, few[..1 + others % 4])
  for weighting in [Weighting.best_for_count, :best_for("people")] {
    gone = 1000.0 - survey.estimate(weighting).total.members.value
    expect (gone / F64(2 * closed) - 1.0).abs() <= 0.15
  }
}

test "where every fifth club has closed, the tuned count is steady, and right on average" {
  set_time_limit(120s)

  (chance, plan) = each<(F64, List<Int>)>(
    (0.99, [30, 30, 5]),
    (0.95, List.filled(5, 10)),
    (0.95, List.filled(5, 3)),
    (0.95, [30, 30, 30, 30, 10]),
  )

  clubs = close_every(5, town_by_chance(List.filled(plan.size, chance), each(1, 2, 3)))
  trial = try_tuning([:count], clubs, plan, 2000)
  expect trial.tuned_ratio(:count) <= 1.1
  expect trial.bias(:count, :best_for_count).abs() <= 0.02
}

test "where half of the open clubs decline too, the tuned count is steady, and right on average" {
  set_time_limit(120s)

  (chance, plan) =
    each<(F64, List<Int>)>((0.5, [60, 60, 60]), (0.95, [30, 30, 30]), (0.99, [200, 30]))
  clubs = close_every(5, town_by_chance(List.filled(plan.size, chance), 1))
  trial = try_tuning([:count], clubs, plan, 1000, declining: 0.5)
  expect trial.tuned_ratio(:count) <= 1.05
  expect trial.bias(:count, :best_for_count).abs() <= 0.02
}

type ListCount = Int where 2 <= it <= 8

table Closures | nth: Int {
  half         | 2
  many         | 5
  few          | 20
  rare         | 100
}

test "however many clubs have closed and however like lists are sampled, tuning loses little" (
  lists: ListCount,
  coverage: Coverage,
  closures: Closures,
  efforts: [Effort; 8],
  seed: u64,
) {
  set_time_limit(120s)

  clubs = close_every(closures.nth, town_by_chance(List.filled(lists, coverage.chance), seed))
  plan = efforts[..lists].map(effort => effort.draws)

  // A few surveys are enough to clear most towns, but too noisy to fault one.
  expect try_tuning([:count], clubs, plan, 100).tuned_ratio(:count) <= 1.05
    or try_tuning([:count], clubs, plan, 3000).tuned_ratio(:count) <= 1.15
}

// No club of the town has closed, but this one list has further entries that all have.
fn with_stale_list(chances: [F64], seed: u64, list: Str, entries: Size) -> List<Club> {
  town_by_chance(chances, seed) + List.filled(entries, Club { lists: list, people: none })
}

test "one list's closed entries don't take away the gain from a list that has nearly everyone" {
  set_time_limit(120s)

  clubs = with_stale_list([0.97, 0.3], each(1, 2, 3), "b", 100)
  expect try_tuning([:count], clubs, [30, 60], 1000).tuned_ratio(:count) < 0.6
}

test "where entries have closed, tuning the count does as SIMULATIONS.md says" {
  set_time_limit(120s)

  (clubs, plan, ratio, bias) = each<(List<Club>, List<Int>, F64, F64)>(
    (close_every(5, town_by_chance([0.99, 0.99, 0.99], 1)), [30, 30, 5], 0.73, 0.0),
    (close_every(50, town_by_chance([0.99, 0.99, 0.99], 1)), [30, 30, 5], 0.98, 0.0),
    (close_every(5, town_by_chance([0.5, 0.5, 0.5, 0.5], 1)), [30, 5, 2, 2], 0.89, -0.03),
    (with_stale_list([0.97, 0.3], 1, "b", 100), [30, 60], 0.27, 0.0),
    (with_stale_list([0.9, 0.9], 1, "a", 700), [100, 10], 0.83, -0.02),
    (with_stale_list([0.95, 0.95, 0.95], 1, "c", 200), [30, 30, 5], 1.32, 0.05),
  )

  trial = try_tuning([:count], clubs, plan, 2000)
  expect (trial.tuned_ratio(:count) - ratio).abs() < 0.03
  expect (trial.bias(:count, :best_for_count) - bias).abs() < 0.01
}

test "where only a thin list has closed entries, shares by sampling rate beat an even split" {
  clubs = with_stale_list([0.95, 0.95, 0.95], 1, "c", 200)
  trial = repeat_survey(clubs, [30, 30, 5], [:even, :by_sampling_rate], 300)
  expect trial.error_ratio(:count, :by_sampling_rate) < 0.5
}
