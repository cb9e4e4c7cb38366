// What the package doesn't do for its caller. README.md warns of these.
import multiframe { Report, Survey }
import ./helpers {
  answer, chess, chess_club_draw, choir, choir_draw, draw_in_order, numbered, poets, poets_draw,
  readme_draws, town_chess_draw,
}

// README.md's example, with only Town Chess still waiting.
fn three_answered() -> Survey {
  var survey = readme_draws()
  survey.record(chess_club_draw, chess())
  survey.record(choir_draw, choir())
  survey.record(poets_draw, poets())
  survey
}

// The sentence that totals are refused with.
fn why_no_totals(survey: Survey) -> Text {
  _ = survey.estimate(:even) catch problem { return "{problem}" }
  panic("there were totals")
}

test "an identity that's spelled another way is another member" {
  var survey = three_answered()
  expect survey.record(town_chess_draw, :same_as("Chess")) fails :unknown_member("Chess")

  survey.record(town_chess_draw, answer("Chess", ["council", "library"], [24.0]))
  total = survey.estimate(:even).total
  expect survey.conflicts().is_empty() and survey.spent() == 26
  expect total.seen == 4 and total.members.value == 5.25
}

test "totals wait for every draw, and say how many are left" {
  expect why_no_totals(readme_draws()) == "record 4 more draws first"
  expect why_no_totals(three_answered()) == "record 1 more draw first"
}

test "an interviewer's repeat of a report that I've since settled isn't flagged" {
  start = three_answered()
  var mine = copy start, theirs = copy start
  mine.settle(Report { member: "chess", lists: ["council", "library"], values: [240.0] })
  theirs.record(town_chess_draw, chess(24.0))

  mine.take_in(start, theirs)
  expect mine.conflicts().is_empty() and mine.spent() == 18
  expect mine.estimate(:even).total.measures["people"].value == 513.5
}

test "a debt stops even a free draw, until it's paid off" {
  var survey = Survey.new([numbered("a", 3, 5), numbered("b", 2, 0)], 10)
  _ = draw_in_order(edit survey, [2, 0])
  survey.record(0, :declined("x"))
  survey.record(1, :same_as("x"))
  _ = draw_in_order(edit survey, [1, 0])
  survey.reopen(0)
  expect survey.remaining() == -5
  expect draw_in_order(edit survey, [0, 1]) fails :over_budget(0, -5)

  survey.set_budget(15)
  expect survey.plan(0) == [0, 2]
}

test "a plan may leave a list without the second answer that standard errors need" {
  var survey = Survey.new([numbered("a", 10, 1), numbered("b", 100, 1)], 100)
  _ = draw_in_order(edit survey, [4, 2])
  survey.record(0, answer("chess", ["a"]))
  survey.record(1, :declined("choir"))
  for id in [2, 3] { survey.record(id, :ineligible) }
  for draw in survey.waiting() { survey.record(draw.id, answer(draw.entry, ["b"])) }

  total = survey.estimate(:even).total
  expect total.members.value == 105.0
  expect total.members.standard_error is none and total.cautious_count_error is none
  expect survey.plan(3) == [0, 3]
}

test "one list with no answer blocks every total, until its draw is reopened and answers" {
  var survey = Survey.new([numbered("a", 4, 1), numbered("b", 1, 1)], 100)
  for draw in draw_in_order(edit survey, [4, 1]) {
    survey.record(draw.id, if draw.list == "a" { answer(draw.entry, ["a"]) } else { :no_answer })
  }

  expect why_no_totals(survey) == "nothing is known about b until one of its entries answers"
  expect survey.plan(0) == [0, 0]

  survey.reopen(4)
  survey.record(4, answer("b0", ["b"]))
  total = survey.estimate(:even).total
  expect total.members.value == 5.0
  expect total.members.standard_error == 0.0 and total.cautious_count_error == 0.0
}

test "where every club is in exactly two lists, a few draws can tune the count far too high" {
  var survey = Survey.new(["a", "b", "c"].map(name => numbered(name, 460, 1)), 100)
  for draw in draw_in_order(edit survey, [2, 2, 2]) {
    survey.record(draw.id, answer(draw.entry, ["a", if draw.list == "c" { "c" } else { "b" }]))
  }

  expect survey.estimate(:even).total.members.value == 690.0
  tuned = survey.estimate(:best_for_count)
  expect tuned.total.members.value.to_fixed(5) == "811.39354"
  expect tuned.overlaps[0].lists == ["a", "b"] and tuned.overlaps[0].shares[0] == 0.326987
  expect tuned.overlaps[1].lists == ["a", "c"] and tuned.overlaps[1].shares[0] == 0.236101
}
