// Holds totals to twenty seconds in surveys that have many lists.

import multiframe { Findings, Report, SourceList, Survey, Weighting }
import random

// Draws the plan for `answers`, and has everyone answer. `listed[n]` is the lists that have member
// n.
fn surveyed(listed: [List<Int>], list_count: Size, measures: Size, answers: Int) -> Survey {
  var lists =
    List.filled_by(list_count, at => SourceList { name: "list {at}", entries: [], cost: 1 })
  for member, own in listed {
    for list in own { lists[list].entries.push("{member}") }
  }

  var survey = Survey.new(lists, answers, List.filled_by(measures, at => "measure {at}"))
  var rng = random.new(2)
  for draw in survey.draw(survey.plan(answers), List.filled_by(answers, _ => rng.float())) {
    member = draw.entry.to_int() else panic("an entry is a member's number")
    survey.record(draw.id, :answered(Report {
      member: draw.entry,
      lists: listed[member].map(list => "list {list}"),
      values: List.filled_by(measures, at => F64((member + at) % 100)),
    }))
  }

  survey
}

// Each list takes each member with its own chance.
fn by_chance(members: Size, chances: [F64]) -> List<List<Int>> {
  var rng = random.new(1)
  all = List.filled_by(chances.size, list => Int(list))
  List.filled_by(members, _ => all.filter(list => rng.chance(chances[list])))
}

// Each member is in one to three lists.
fn by_parish(members: Size, list_count: Size) -> List<List<Int>> {
  var rng = random.new(1)
  List.filled_by(members, _ => {
    wanted = 1 + rng.below(3)
    var own = List<Int>()
    while own.size < wanted { own.push_unique(rng.below(list_count)) }
    own
  })
}

type Missed { goal: Text }

Missed is Shown {
  fn text(self) -> Text { "expected {@goal}" }
}

fn check_time(job: Str, since: MonotonicTime) {
  took = Clock.monotonic() - since
  Console.print("{job} took {took}")
  if took >= 20s { fail Missed { goal: "{job} to take under twenty seconds" } }
}

fn timed_estimate(job: Str, survey: Survey, weighting: Weighting) -> Findings {
  since = Clock.monotonic()
  findings = survey.estimate(weighting)
  check_time(job, since)
  findings
}

// Tunes the count, and checks its standard error as a multiple of an even split's.
fn check_tuned_count(town: Str, survey: Survey, most: F64) {
  even = timed_estimate("{town}, split evenly,", survey, :even).total.members.standard_error
  tuned = timed_estimate("{town}, tuned,", survey, :best_for_count).total.members.standard_error
  ratio = (tuned else panic("two answered")) / (even else panic("two answered"))
  Console.print("Its standard error is {ratio.to_fixed(4)} times an even split's")
  if not (ratio <= most) {
    fail Missed { goal: "at most {most} times an even split's error" }
  }
}

// Everything that tunes shares is quick, however many lists there are and however much they
// overlap. The search is longest when there's a register, which has everyone.
fn check_tuning() {
  for list_count in [10, 30, 60] {
    for (first, others) in [(0.5, 0.5), (0.95, 0.95), (1.0, 0.5), (1.0, 0.95)] {
      town = "A list at {first} and {list_count - 1} at {others}"
      listed = by_chance(20_000, [first][..] + List.filled(list_count - 1, others))
      var survey = surveyed(listed, list_count, 1, 10_000)
      check_tuned_count(town, survey, 1.01)
      _ = timed_estimate("{town}, tuned for a measure,", survey, :best_for("measure 0"))

      survey.set_budget(20_000)
      since = Clock.monotonic()
      _ = survey.plan_from_findings(1000)
      check_time("{town}, planned,", since)
    }
  }
}

// Lists that a member isn't in don't slow its totals, however many measures there are.
fn check_parishes() {
  for (list_count, measures) in [(100, 500), (300, 200), (1000, 50), (3000, 10)] {
    survey =
      surveyed(by_parish(100_000, Size(list_count)), Size(list_count), Size(measures), 40_000)
    for weighting in [Weighting.by_sampling_rate, :best_for_count] {
      _ = timed_estimate("{list_count} lists and {measures} measures", survey, weighting)
    }
  }
}

fn main() {
  like_lists = surveyed(by_chance(50_000, List.filled(30, 0.9)), 30, 1, 30_000)
  check_tuned_count("30 like lists", like_lists, 1.01)

  // Speed isn't bought by giving up a gain that takes a long search.
  with_register = surveyed(by_chance(50_000, [1.0][..] + List.filled(19, 0.5)), 20, 1, 30_000)
  check_tuned_count("A register and 19 lists", with_register, 0.1)

  check_tuning()

  parishes = surveyed(by_parish(200_000, 500), 500, 200, 100_000)
  _ = timed_estimate("500 lists and 200 measures, split evenly,", parishes, :even)
  _ = timed_estimate("500 lists and 200 measures, tuned,", parishes, :best_for("measure 0"))
  check_parishes()
}
