import multiframe { Problem, Survey }
import ./helpers {
  chess, chess_club_draw, choir, choir_draw, draw_in_order, has_readme_totals, poets, poets_draw,
  readme_draws, town_chess_draw,
}

test "a top-up pays for another round" {
  var survey = readme_draws()
  waiting = survey.waiting()
  expect survey.plan(13) fails :over_budget(13, 0)

  survey.set_budget(39)
  expect survey.budget() == 39 and survey.spent() == 26 and survey.remaining() == 13
  expect survey.waiting() == waiting and waiting.size == 4
  expect survey.draw([1, 1], [0.9, 0.5]).map(draw => draw.entry) == ["Bridge", "Judo Dojo"]
  expect survey.remaining() == 0
}

test "plans and rounds go by a budget that was cut" {
  var survey = readme_draws(60)
  survey.set_budget(31)
  expect survey.remaining() == 5
  expect survey.plan(6) fails :over_budget(6, 5)
  expect survey.draw([0, 1], [0.9]) fails :over_budget(8, 5)
  expect survey.plan(5) == [1, 0]
  expect survey.draw([1, 0], [0.9])[0].entry == "Bridge" and survey.remaining() == 0
}

test "changes leave the draws and totals alone, and the last one is saved" {
  var survey = readme_draws(60)
  survey.record(chess_club_draw, chess())
  survey.record(choir_draw, choir())
  survey.record(poets_draw, poets())
  survey.record(town_chess_draw, :same_as("chess"))
  draws = survey.draws()

  survey.set_budget(100)
  survey.set_budget(30)
  expect survey.spent() == 18 and survey.remaining() == 12
  expect survey.draws() == draws and has_readme_totals(survey)
  expect Survey.restore(survey.save()).budget() == 30
}

// A refund was spent and then taken back, which leaves 31 spent of 26.
fn in_debt() -> Survey {
  var survey = readme_draws()
  survey.record(chess_club_draw, chess())
  survey.record(town_chess_draw, :same_as("chess"))
  _ = draw_in_order(edit survey, [1, 0])
  survey.reopen(town_chess_draw)
  survey
}

test "a top-up pays off a debt" {
  var survey = in_debt()
  expect survey.spent() == 31 and survey.remaining() == -5
  survey.set_budget(36)
  expect survey.remaining() == 5 and survey.plan(5) == [1, 0]
}

// Why the change is refused, which has to change nothing.
fn set_budget_problem(take survey: Survey, amount: Int) -> Problem {
  before = survey.save()
  survey.set_budget(amount) catch problem {
    expect survey.save() == before
    return problem
  }

  panic("the budget was changed")
}

test "a negative budget is refused, and the same one changes nothing" {
  var survey = each(readme_draws(), in_debt())
  amount = each(-1, Int.min_value())
  expect set_budget_problem(survey, amount) == :negative_amount(amount)

  before = survey.save()
  survey.set_budget(26)
  expect survey.save() == before
}

test "a conflict stands through a change" {
  var survey = readme_draws()
  survey.record(chess_club_draw, chess(24.0))
  survey.record(town_chess_draw, chess(25.0))
  survey.set_budget(40)
  expect survey.reports("chess").map(report => report.values[0]) == [24.0, 25.0]
  expect survey.conflicts() is [:reports_differ("chess")]
  expect survey.estimate(:even) fails :unsettled(_)
}

test "a cut can go down to what's spent, and no further" {
  var survey = readme_draws(60)
  problem = set_budget_problem(survey, each(0, 25))
  expect problem == :budget_too_small(26)
  expect "{problem}" == "the budget can't be cut below 26, which is spent already"

  survey.set_budget(26)
  expect survey.remaining() == 0
}

test "a debt can be paid in part, but not added to" {
  var survey = in_debt()
  expect set_budget_problem(survey, 25) == :budget_too_small(26)
  survey.set_budget(28)
  expect survey.remaining() == -3 and set_budget_problem(survey, 27) == :budget_too_small(28)
  expect survey.plan(0) fails :over_budget(0, -3)
}

test "the largest budget can be planned with" {
  var survey = readme_draws()
  survey.set_budget(Int.max_value())
  expect survey.plan(survey.remaining()) == [2, 1]
}

test "a survey is restored after its refunds are cut from the budget, and taken back" {
  var survey = readme_draws()
  survey.record(choir_draw, :declined("chess"))
  for id in [chess_club_draw, town_chess_draw, poets_draw] { survey.record(id, :same_as("chess")) }
  survey.set_budget(5)
  expect Survey.restore(survey.save()).save() == survey.save()

  survey.reopen(chess_club_draw)
  expect Survey.restore(survey.save()).remaining() == 5 - 26
}
