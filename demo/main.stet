// Surveys a town's clubs from three incomplete directories: a pilot first, and then a main round.

import multiframe { Estimate, Findings, Survey, Totals }
import random
import ./town { Town }

fn main() {
  var rng = random.new(2027)
  town = Town.new(edit rng)
  var survey = Survey.new(town.directories(), 1200, ["people"])
  run_round(edit survey, survey.plan(300), town, edit rng)
  run_round(edit survey, survey.plan_from_findings(survey.remaining(), "people"), town, edit rng)

  print_findings(survey.estimate(:best_for("people")))
  Console.print("\nThe truth is {town.club_count()} clubs and {town.people()} people.")
}

fn run_round(edit survey: Survey, plan: [Int], town: Town, edit rng: random.Rng) {
  draws = survey.draw(plan, List.filled_by(plan.sum(), _ => rng.float()))
  charged = survey.spent()
  for draw in draws { survey.record(draw.id, town.contact(draw)) }
  Console.print(
    "Drew {plan}. Repeats gave back ${charged - survey.spent()}, and ${survey.remaining()} is left."
  )

  for conflict in survey.conflicts() {
    Console.print("  Asking again, since {conflict}.")
    for member in conflict.members() { survey.settle(town.ask_carefully(member)) }
  }
}

fn print_findings(findings: Findings) {
  Console.print("\n" + row("", "clubs", "people") + "  shares")
  for list, totals in findings.only_in { Console.print(totals_row("only {list}", totals)) }
  for overlap in findings.overlaps {
    Console.print("{totals_row(overlap.lists.join(" + "), overlap.totals)}  {overlap.shares}")
  }

  Console.print(totals_row("total", findings.total))
}

fn totals_row(label: Str, totals: Totals) -> Text {
  row(label, with_error(totals.members), with_error(totals.measures["people"]))
}

fn row(label: Str, clubs: Str, people: Str) -> Text {
  "{label.pad_end(26)}{clubs.pad_start(10)}{people.pad_start(14)}"
}

fn with_error(estimate: Estimate) -> Text {
  error = estimate.standard_error.map(known => known.to_fixed(0)) else "?"
  "{estimate.value.to_fixed(0)} ± {error}"
}
