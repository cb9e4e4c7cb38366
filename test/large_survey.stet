// Runs a survey that's far larger than a town's: half a million members, and eight lists, which
// have 247 overlaps.

import random
import ./common/goals { check }
import ./common/population { Population }

const members = 500_000
const list_count = 8

// The bits of a number from 1 to 255 say which lists a member is in.
fn lists_of(member: Int) -> List<Int> {
  bits = member % 255 + 1
  List.filled_by(list_count, list => Int(list)).filter(list => ((bits >> list) & 1) == 1)
}

fn main() {
  population = Population {
    listed: List.filled_by(members, member => lists_of(member)),
    costs: List.filled_by(list_count, list => list + 1),
  }

  var survey = population.new_survey(1_000_000), rng = random.new(1)
  population.run_round(edit survey, survey.plan(100_000), edit rng)
  main_plan = survey.plan_from_findings(survey.remaining(), "measure 0")
  population.run_round(edit survey, main_plan, edit rng)

  findings = survey.estimate(:best_for("measure 0"))
  total = findings.total.measures["measure 0"]
  error = total.standard_error else panic("every list has many answers")
  truth = F64(members) * 49.5
  Console.print(
    "The total is {total.value.to_fixed(0)} ± {error.to_fixed(0)}, and the truth is {truth}"
  )

  check((total.value - truth).abs() < 3.0 * error, "a total within three standard errors")
  check(error < truth / 500.0, "a standard error under 0.2%")
  check(findings.overlaps.size == 247, "247 overlaps")
  check(survey.remaining() >= 0, "no debt")
}
