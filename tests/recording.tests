import multiframe { Report, Survey }
import ./helpers { answer, draw_in_order, numbered }

// Draws 0 and 1 are from a, and 2 and 3 are from b.
fn drawn_from_long_lists() -> Survey {
  var survey = Survey.new([numbered("a", 9, 10), numbered("b", 9, 25)], 70)
  _ = draw_in_order(edit survey, [2, 2])
  survey
}

test "a member drawn from two lists is charged for the contact that was recorded first" {
  (first, second, refund) = each((0, 2, 25), (2, 0, 10))
  var survey = drawn_from_long_lists()
  survey.record(first, answer("chess", ["a", "b"]))
  expect survey.spent() == 70
  survey.record(second, each(answer("chess", ["b", "a"]), :same_as("chess")))
  expect survey.spent() == 70 - refund
}

test "a refund can be spent on more draws" {
  var survey = drawn_from_long_lists()
  survey.record(0, answer("chess", ["a", "b"]))
  survey.record(2, :same_as("chess"))
  expect survey.plan(survey.remaining()) == [2, 0]
}

test "every other contact is paid for, whatever came of it" {
  var survey = drawn_from_long_lists()
  survey.record(0, answer("chess", ["a", "b"]))
  survey.record(1, :no_answer)
  expect survey.waiting().map(draw => draw.entry) == ["b0", "b1"]
  survey.record(2, answer("choir", ["a", "b"]))
  survey.record(3, :ineligible)
  expect survey.spent() == 70 and survey.waiting().is_empty()
}

test "a draw is recorded once, so it's never refunded twice" {
  var survey = drawn_from_long_lists()
  survey.record(0, answer("chess", ["a", "b"]))
  survey.record(2, :same_as("chess"))
  id = each(0, 2)
  expect survey.record(id, :same_as("chess")) fails :already_recorded(_)
  expect survey.spent() == 45
}

test "a report that makes no sense is refused, and its draw goes on waiting" {
  var survey = Survey.new([numbered("a", 9, 10)], 10, ["people"])
  _ = draw_in_order(edit survey, [1])
  good = Report { member: "chess", lists: ["a"], values: [12.0] }
  expect survey.record(each(-1, 1), :answered(good)) fails :unknown_draw(_)
  expect survey.record(0, :same_as("chess")) fails :unknown_member("chess")
  expect survey.record(0, :answered(Report { ..good, member: " " })) fails :blank_member
  expect survey.record(0, :answered(Report { ..good, lists: ["z"] })) fails :unknown_list("z")
  expect survey.record(0, :answered(Report { ..good, values: [] })) fails :wrong_number_of_values(1)

  endless = Report { ..good, values: [each(F64.infinity(), 0.0 / 0.0)] }
  expect survey.record(0, :answered(endless)) fails :not_finite("people")
  expect survey.waiting().size == 1
}

test "two measures can't share a name" {
  expect Survey.new([], 0, ["people", "people"]) fails :repeated_measure("people")
}
