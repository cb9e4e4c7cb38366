// Runs a survey that's far larger than a town's: half a million members, and eight lists, which
// have 247 overlaps.

import multiframe { Report, SourceList, Survey }
import random

const members = 500_000
const list_count = 8

// The bits of a number from 1 to 255 say which lists a member is in.
fn lists_of(member: Int) -> List<Int> {
  bits = member % 255 + 1
  List.filled_by(list_count, list => Int(list)).filter(list => ((bits >> list) & 1) == 1)
}

fn run_round(edit survey: Survey, plan: [Int], edit rng: random.Rng) {
  for draw in survey.draw(plan, List.filled_by(plan.sum(), _ => rng.float())) {
    member = draw.entry.to_int() else panic("an entry is a member's number")
    lists = lists_of(member).map(list => "list {list}")
    survey.record(draw.id, :answered(Report {
      member: draw.entry,
      lists,
      values: [F64(member % 100)],
    }))
  }
}

fn main() -> u8 {
  var lists =
    List.filled_by(list_count, at => SourceList { name: "list {at}", entries: [], cost: at + 1 })
  for member in 0..members {
    for list in lists_of(member) { lists[list].entries.push("{member}") }
  }

  var survey = Survey.new(lists, 1_000_000, ["people"]), rng = random.new(1)
  run_round(edit survey, survey.plan(100_000), edit rng)
  run_round(edit survey, survey.plan_from_findings(survey.remaining(), "people"), edit rng)

  findings = survey.estimate(:best_for("people"))
  people = findings.total.measures["people"]
  error = people.standard_error else panic("every list has many answers")
  truth = F64(members) * 49.5
  Console.print("{people.value.to_fixed(0)} ± {error.to_fixed(0)} people, and the truth is {truth}")

  is_close = (people.value - truth).abs() < 3.0 * error and error < truth / 500.0
  if is_close and findings.overlaps.size == 247 and survey.remaining() >= 0 { 0 } else { 1 }
}
