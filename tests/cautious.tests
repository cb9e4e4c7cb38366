// The cautious standard error of a count, which allows for an unlike answer that a sample missed.
import multiframe { Survey }
import ./helpers {
  answer, chess_club_draw, count_weightings, draw_in_order, expect_count, numbered,
  only_chess_waiting, town_chess_draw,
}

test "a count whose answers were all alike doesn't look exact" {
  var survey = Survey.new([numbered("a", 10, 1), numbered("b", 6, 1)], 4)
  for draw in draw_in_order(edit survey, [2, 2]) {
    survey.record(draw.id, answer(draw.entry, ["a", "b"]))
  }

  findings = survey.estimate(:even)
  expect_count(findings.total, 8.0, 0.0, 13.0)
  expect_count(findings.overlaps[0].totals, 8.0, 0.0, 13.0)
  expect_count(findings.only_in["a"], 0.0, 0.0, 40.0)
  expect_count(findings.only_in["b"], 0.0, 0.0, 12.0)
}

test "a count is exact when every entry of every list has answered" {
  var survey = Survey.new([numbered("a", 10, 1), numbered("b", 6, 1), numbered("c", 0, 1)], 16)
  for draw in draw_in_order(edit survey, [10, 6, 0]) {
    number = draw.id % 10
    survey.record(draw.id, answer("club {number}", if number < 6 { ["a", "b"] } else { ["a"] }))
  }

  findings = survey.estimate(each(count_weightings))
  expect_count(findings.total, 10.0, 0.0, 0.0)
  expect_count(findings.overlaps[0].totals, 6.0, 0.0, 0.0)
  expect findings.only_in.all((_, totals) => totals.cautious_count_error == 0.0)
}

test "the cautious error adds to the usual one" {
  var survey = only_chess_waiting()
  survey.record(chess_club_draw, :declined("chess"))
  survey.record(town_chess_draw, answer("chess", ["council", "library"], [24.0]))
  findings = survey.estimate(:even)
  expect_count(findings.total, 5.25, 0.6875, 3.78125)
  expect_count(findings.overlaps[0].totals, 1.75, 0.6875, 1.03125)
}

test "no count has a cautious error while any list has one answer to stand for several" {
  var survey = only_chess_waiting()
  survey.record(chess_club_draw, each(:declined("chess"), :ineligible))
  survey.record(town_chess_draw, :declined("chess"))
  findings = survey.estimate(:even)
  for totals in findings.only_in.values() + [findings.total][..] {
    expect totals.members.standard_error is none and totals.cautious_count_error is none
  }
}
