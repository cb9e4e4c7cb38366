// A large made-up population, in which every member answers.

import multiframe { Draw, Outcome, Report, SourceList, Survey }
import random

// Members, lists and measures are numbered from 0, and named as in "7", "list 7" and "measure 7".
pub data Population {
  // For each member, the lists that have it.
  listed: List<List<Int>>,

  // For each list, the cost of a contact.
  costs: List<Int>,
  measure_count: Size = 1,

  // A member's value for a measure.
  value_of: fn(Int, Int) -> F64 = below_hundred,
}

fn below_hundred(member: Int, measure: Int) -> F64 { F64((member + measure) % 100) }

pub fn Population.new_survey(self, budget: Int) -> Survey {
  var lists = List.filled_by(@costs.size, at => SourceList {
    name: "list {at}",
    entries: [],
    cost: @costs[at],
  })

  for member, own in @listed {
    for list in own { lists[list].entries.push("{member}") }
  }

  Survey.new(lists, budget, List.filled_by(@measure_count, at => "measure {at}"))
}

pub fn Population.answer(self, draw: Draw) -> Outcome {
  member = draw.entry.to_int() else panic("an entry is a member's number")
  :answered(Report {
    member: draw.entry,
    lists: @listed[member].map(list => "list {list}"),
    values: List.filled_by(@measure_count, measure => @value_of(member, measure)),
  })
}

pub fn draw_at_random(edit survey: Survey, plan: [Int], edit rng: random.Rng) -> List<Draw> {
  survey.draw(plan, List.filled_by(plan.sum(), _ => rng.float()))
}

// Draws the plan, and records every answer.
pub fn Population.run_round(self, edit survey: Survey, plan: [Int], edit rng: random.Rng) {
  for draw in draw_at_random(edit survey, plan, edit rng) { survey.record(draw.id, @answer(draw)) }
}
