import multiframe { Report, Survey }
import ./helpers { answer, draw_in_order, numbered }

// Draws 0 and 1 are from a, and 2 and 3 are from b, which has one entry left.
fn drawn_with_one_left() -> Survey {
  var survey = Survey.new([numbered("a", 9, 10), numbered("b", 3, 25)], 70)
  _ = draw_in_order(edit survey, [2, 2])
  survey
}

const chess_in_both = Report { member: "chess", lists: ["a", "b"] }

test "the same lists in another order are no conflict" {
  var survey = drawn_with_one_left()
  survey.record(0, answer("chess", ["a", "b"]))
  survey.record(2, answer("chess", ["b", "a"]))
  expect survey.conflicts().is_empty()
}

test "reports that disagree are flagged until they're settled" {
  var survey = drawn_with_one_left()
  survey.record(0, answer("chess", ["a"]))
  survey.record(2, :answered(chess_in_both))
  expect survey.conflicts() == [:reports_differ("chess")]
  expect survey.reports("chess") == [Report { member: "chess", lists: ["a"] }, chess_in_both]

  survey.settle(chess_in_both)
  expect survey.conflicts().is_empty() and survey.reports("chess") == [chess_in_both]
  expect survey.spent() == 45
}

test "values that disagree are flagged too" {
  var survey = Survey.new([numbered("a", 9, 1), numbered("b", 9, 1)], 2, ["people"])
  _ = draw_in_order(edit survey, [1, 1])
  survey.record(0, answer("chess", ["a", "b"], [12.0]))
  survey.record(1, answer("chess", ["a", "b"], [21.0]))
  expect survey.conflicts() == [:reports_differ("chess")]
}

test "a report that comes after a settlement can contradict it" {
  var survey = drawn_with_one_left()
  survey.record(0, answer("chess", ["a"]))
  survey.settle(chess_in_both)
  survey.record(2, answer("chess", ["b"]))
  expect survey.conflicts() == [:reports_differ("chess")]
}

test "a member can't deny a list that it was drawn from, even in a settlement" {
  var survey = drawn_with_one_left()
  survey.record(0, answer("chess", ["a"]))
  survey.record(2, :same_as("chess"))
  expect survey.conflicts() == [:entry_denied("chess", "b")]
  survey.settle(Report { member: "chess", lists: [] })
  expect survey.conflicts() == [:entry_denied("chess", "a"), :entry_denied("chess", "b")]
  survey.settle(chess_in_both)
  expect survey.conflicts().is_empty()
}

test "a member that's found twice in one list has to name it twice" {
  var survey = drawn_with_one_left()
  survey.record(0, answer("chess", ["a"]))
  survey.record(1, answer("chess", ["a"]))
  expect survey.conflicts() == [:entry_denied("chess", "a")]
  survey.settle(Report { member: "chess", lists: ["a", "a"] })
  expect survey.conflicts().is_empty() and survey.spent() == 60
}

test "a list can't have more members than entries" {
  var survey = drawn_with_one_left()
  survey.record(0, :answered(chess_in_both))
  survey.record(1, answer("choir", ["a", "b"]))
  survey.record(2, answer("rowing", ["b"]))
  expect survey.conflicts().is_empty()
  survey.record(3, answer("judo", ["b"]))
  expect survey.conflicts() == [:too_many_claims("b", ["chess", "choir"])]
  expect survey.conflicts()[0].members() == ["chess", "choir"]
  survey.settle(Report { member: "choir", lists: ["a"] })
  expect survey.conflicts().is_empty()
}

test "an entry that didn't answer may be a member's, but an ineligible one isn't" {
  is_ineligible = each(false, true)
  var survey = drawn_with_one_left()
  survey.record(0, :answered(chess_in_both))
  survey.record(1, answer("choir", ["a", "b"]))
  survey.record(2, answer("rowing", ["b"]))
  survey.record(3, if is_ineligible { :ineligible } else { :no_answer })
  expect survey.conflicts().size == if is_ineligible { 1 } else { 0 }
}

test "only a member that was reached can be settled, and only by a report that makes sense" {
  var survey = drawn_with_one_left()
  expect survey.settle(chess_in_both) fails :unknown_member("chess")
  expect survey.reports("chess").is_empty()
  survey.record(0, :answered(chess_in_both))
  expect survey.settle(Report { member: "chess", lists: ["z"] }) fails :unknown_list("z")
  expect survey.reports("chess") == [chess_in_both]
}

test "two members that were taken for one are told apart, and both are paid for" {
  var survey = drawn_with_one_left()
  survey.record(0, answer("chess", ["a"]))
  survey.record(2, answer("chess", ["b"]))
  survey.reopen(each(0, 2))
  expect survey.waiting().size == 4
  survey.record(0, answer("north chess", ["a"]))
  survey.record(2, answer("south chess", ["b"]))
  expect survey.conflicts().is_empty() and survey.spent() == 70
}

test "a refund that was spent and then taken back shows as a debt, and stops further spending" {
  var survey = drawn_with_one_left()
  survey.record(0, :answered(chess_in_both))
  survey.record(2, :same_as("chess"))
  _ = draw_in_order(edit survey, [2, 0])
  survey.reopen(2)
  expect survey.remaining() == -20
  expect draw_in_order(edit survey, [1, 0]) fails :over_budget(10, -20)
}

test "an answer that comes late costs nothing more" {
  var survey = drawn_with_one_left()
  survey.record(0, :no_answer)
  survey.reopen(0)
  survey.record(0, :answered(chess_in_both))
  expect survey.reports("chess") == [chess_in_both] and survey.spent() == 70
}
