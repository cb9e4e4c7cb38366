// Saves, restores, takes in and lists 100,000 answers from two lists of 300,000 entries, each
// within the ten seconds that's allowed. It changes the budget once for each of them too.

import multiframe { Report, Survey }
import random
import ./common/goals { check, timed }
import ./common/population { Population, draw_at_random }

const size = 300_000
const draws = 100_000
const limit = 10s

// Members 150,000 to 299,999 are in both lists.
fn lists_of(member: Int) -> List<Int> {
  if member < size / 2 { [0] } else if member < size { [0, 1] } else { [1] }
}

// Most of these take all of a float's digits to save.
fn sevenths(member: Int, _measure: Int) -> F64 { F64(member) / 7.0 }

// The slowest answers to compare are different ones that are all from one member. Recording so many
// is slow too, so this puts them into the save of a survey in which that member has answered once.
fn check_one_member(take mine: Survey) {
  var theirs = copy mine
  theirs.record(0, :answered(Report { member: "everyone", lists: [], values: [0.0] }))
  for id in 1..draws { theirs.record(id, :same_as("everyone")) }
  reports = List.filled_by(draws, n => "\{\"lists\":[],\"values\":[{n}]}")
  text = theirs.save().replace(reports[0], reports.join(","))

  returned = timed("Restoring one member's reports", limit, () => Survey.restore(text))
  timed("Taking them in", limit, () => {
    mine.take_in(copy mine, returned)
    mine.take_in(returned, returned)
  })

  check(mine.reports("everyone").size == draws, "every report to be taken in")
}

fn main() {
  population = Population {
    listed: List.filled_by(size + size / 2, member => lists_of(member)),
    costs: [2, 3],
    value_of: sevenths,
  }

  var mine = population.new_survey(250_000), rng = random.new(1)
  _ = draw_at_random(edit mine, [draws / 2, draws / 2], edit rng)
  start = Survey.restore(mine.save())
  var theirs = copy start
  for _, draw in reverse theirs.waiting() { theirs.record(draw.id, population.answer(draw)) }

  text = timed("Saving", limit, () => theirs.save())
  returned = timed("Restoring", limit, () => Survey.restore(text))
  timed("Changing the budget", limit, () => {
    for top_up in 1..=draws { mine.set_budget(start.budget() + top_up) }
  })

  timed("Taking in", limit, () => mine.take_in(start, returned))
  (listed_draws, lists) = timed("Listing", limit, () => (mine.draws(), mine.lists()))
  check(
    listed_draws.count(draw => draw.standing == :answered) == draws,
    "every draw to be answered",
  )
  check(lists.sum(list => list.charge) == theirs.spent(), "my charges to be theirs")
  check(mine.budget() == start.budget() + draws, "my budget to be kept")

  mine.set_budget(start.budget())
  check(mine.save() == text, "my save to be the same as theirs")
  check_one_member(start)
}
