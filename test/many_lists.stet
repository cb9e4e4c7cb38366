// Holds totals to twenty seconds in surveys that have many lists.

import multiframe { Findings, Survey, Weighting }
import random
import ./common/goals { check, timed }
import ./common/population { Population }

const limit = 20s

// A survey that has drawn its plan for this many answers, and recorded them.
fn after_answers(answers: Int, population: Population) -> Survey {
  var survey = population.new_survey(answers), rng = random.new(2)
  population.run_round(edit survey, survey.plan(answers), edit rng)
  survey
}

// Each list takes each member with its own chance.
fn by_chance(members: Size, chances: [F64]) -> Population {
  var rng = random.new(1)
  all = List.filled_by(chances.size, list => Int(list))
  listed = List.filled_by(members, _ => all.filter(list => rng.chance(chances[list])))
  Population { listed, costs: List.filled(chances.size, 1) }
}

// Each member is in one to three lists.
fn by_parish(members: Size, list_count: Size, measure_count: Size) -> Population {
  var rng = random.new(1)
  listed = List.filled_by(members, _ => {
    wanted = 1 + rng.below(3)
    var own = List<Int>()
    while own.size < wanted { own.push_unique(rng.below(list_count)) }
    own
  })

  Population { listed, costs: List.filled(list_count, 1), measure_count }
}

fn timed_estimate(job: Str, survey: Survey, weighting: Weighting) -> Findings {
  timed(job, limit, () => survey.estimate(weighting))
}

// Tunes the count, and checks its standard error as a multiple of an even split's.
fn check_tuned_count(town: Str, survey: Survey, most: F64) {
  even = timed_estimate("{town}, split evenly,", survey, :even).total.members.standard_error
  tuned = timed_estimate("{town}, tuned,", survey, :best_for_count).total.members.standard_error
  ratio = (tuned else panic("two answered")) / (even else panic("two answered"))
  Console.print("Its standard error is {ratio.to_fixed(4)} times an even split's")
  check(ratio <= most, "at most {most} times an even split's error")
}

// Everything that tunes shares is quick, however many lists there are and however much they
// overlap. The search is longest when there's a register, which has everyone.
fn check_tuning() {
  for list_count in [10, 30, 60] {
    for (first, others) in [(0.5, 0.5), (0.95, 0.95), (1.0, 0.5), (1.0, 0.95)] {
      town = "A list at {first} and {list_count - 1} at {others}"
      population = by_chance(20_000, [first][..] + List.filled(list_count - 1, others))
      var survey = after_answers(10_000, population)
      check_tuned_count(town, survey, 1.01)
      _ = timed_estimate("{town}, tuned for a measure,", survey, :best_for("measure 0"))

      survey.set_budget(20_000)
      _ = timed("{town}, planned,", limit, () => survey.plan_from_findings(1000))
    }
  }
}

// Lists that a member isn't in don't slow its totals, however many measures there are.
fn check_parishes() {
  for (list_count, measures) in [(100, 500), (300, 200), (1000, 50), (3000, 10)] {
    survey = after_answers(40_000, by_parish(100_000, Size(list_count), Size(measures)))
    for weighting in [Weighting.by_sampling_rate, :best_for_count] {
      _ = timed_estimate("{list_count} lists and {measures} measures", survey, weighting)
    }
  }
}

fn main() {
  like_lists = after_answers(30_000, by_chance(50_000, List.filled(30, 0.9)))
  check_tuned_count("30 like lists", like_lists, 1.01)

  // Speed isn't bought by giving up a gain that takes a long search.
  with_register = after_answers(30_000, by_chance(50_000, [1.0][..] + List.filled(19, 0.5)))
  check_tuned_count("A register and 19 lists", with_register, 0.1)

  check_tuning()

  parishes = after_answers(100_000, by_parish(200_000, 500, 200))
  _ = timed_estimate("500 lists and 200 measures, split evenly,", parishes, :even)
  _ = timed_estimate("500 lists and 200 measures, tuned,", parishes, :best_for("measure 0"))
  check_parishes()
}
