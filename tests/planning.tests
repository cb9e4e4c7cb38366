import multiframe { Survey }
import ./helpers { answer, draw_in_order, numbered }

test "effort goes with a list's size, and against the square root of its cost" {
  lists = [numbered("a", 1000, 1), numbered("b", 2000, 1), numbered("c", 1000, 4)]
  expect Survey.new(lists, 500).plan(500) == [100, 200, 50]
}

test "a small or costly list still gets two draws, or one if that's all there's money for" {
  survey = Survey.new([numbered("a", 1000, 1), numbered("b", 5, 20)], 100)
  expect survey.plan(100) == [60, 2]
  expect survey.plan(21) == [1, 1]
  expect survey.plan(20) fails :amount_too_small(21)
}

test "a free list is drawn whole, an empty one is skipped, and spare money is kept" {
  survey = Survey.new([numbered("a", 7, 0), numbered("b", 0, 999), numbered("c", 5, 2)], 100)
  expect survey.plan(100) == [7, 0, 5]
}

test "a later plan makes up for what earlier rounds drew" {
  var survey = Survey.new([numbered("a", 100, 1), numbered("b", 100, 1)], 40)
  _ = draw_in_order(edit survey, [15, 1])
  expect survey.plan(24) == [5, 19]
  expect survey.plan(25) fails :over_budget(25, 24)
  expect survey.plan(-1) fails :negative_amount(-1)
}

test "a plan can be drawn, and leaves too little for one more draw" (
  shapes: [(u8, u8); 3],
  extra: u16,
) {
  lists = List.filled_by(3, at => numbered("list {at}", shapes[at].0, shapes[at].1))
  budget = lists.sum(list => list.cost) + extra
  var survey = Survey.new(lists, budget)
  counts = survey.plan(budget)
  _ = draw_in_order(edit survey, counts)
  for at, list in lists {
    expect counts[at] >= min(1, list.entries.size)
    expect counts[at] == list.entries.size or list.cost > survey.remaining()
  }
}

test "no list gets a third draw while another could have had its second" (
  shapes: [(u8, u8); 3],
  extra: u8,
) {
  lists = List.filled_by(3, at => numbered("list {at}", shapes[at].0, shapes[at].1))
  budget = 2 * lists.sum(list => list.cost) + extra
  counts = Survey.new(lists, budget).plan(budget)
  for at, list in lists { expect counts[at] >= min(2, list.entries.size) }
}

// Four draws from each of two lists that are alike in size and cost.
fn after_pilot(people: [F64; 8]) -> Survey {
  var survey = Survey.new([numbered("a", 500, 1), numbered("b", 500, 1)], 108, ["people"])
  for draw in draw_in_order(edit survey, [4, 4]) {
    survey.record(draw.id, answer(draw.entry, [draw.list], [people[draw.id]]))
  }

  survey
}

test "after a pilot, the list that varies gets more effort, and the other still gets some" {
  survey = after_pilot([5.0, 5.0, 5.0, 5.0, 1.0, 90.0, 3.0, 40.0])

  // The variances for planning are 1/5 and 9/5, so the samples end up as 27 and 81.
  expect survey.plan_from_findings(100, "people") == [23, 77]
  expect survey.plan_from_findings(100) == [50, 50]
}

test "a pilot in which nothing varies leaves the plan as it was" {
  expect after_pilot([each(0.0, 0.1); 8]).plan_from_findings(100, "people") == [50, 50]
}

test "planning from findings needs finished fieldwork and a known measure" {
  var survey = after_pilot([1.0; 8])
  expect survey.plan_from_findings(10, "income") fails :unknown_measure("income")
  _ = draw_in_order(edit survey, [1, 0])
  expect survey.plan_from_findings(10) fails :draws_waiting(1)
}

test "a list whose only answer has no weight doesn't spoil the plan for the others" {
  lists = [numbered("a", 5000, 1), numbered("b", 1000, 1), numbered("c", 5000, 1)]
  var survey = Survey.new(lists, 2000)

  // b is so nearly a census that a's share of their overlap rounds to 0.
  for draw in draw_in_order(edit survey, [1, 999, 10]) {
    survey.record(draw.id, answer(draw.entry, if draw.id == 0 { ["a", "b"] } else { [draw.list] }))
  }

  expect survey.estimate(:best_for_count).overlaps[0].shares == [0, 1]

  // Nothing varies among the answers, so there's no reason to change the plan.
  expect survey.plan_from_findings(200) == survey.plan(200)
}

// Each list has the size that's given, and has had a draw for each of its values. Lists share no
// members, and an entry with no value didn't answer.
fn after_answers(pilots: [(Int, List<F64?>)]) -> Survey {
  lists = List.filled_by(pilots.size, at => numbered("list {at} ", Size(pilots[at].0), 1))
  values = pilots.flat_map(pilot => pilot.1)
  var survey = Survey.new(lists, 1000, ["people"])
  for draw in draw_in_order(edit survey, pilots.map(pilot => Int(pilot.1.size))) {
    if values[draw.id] is some(value) {
      survey.record(draw.id, answer(draw.entry, [draw.list], [value]))
    } else {
      survey.record(draw.id, :no_answer)
    }
  }

  survey
}

test "a few huge clubs that have all answered don't turn the plan toward a steady list" {
  steady: List<F64?> = [5.0, 6.0, 5.0, 4.0]
  varied = List<F64?>.filled_by(40, n => F64(n * 37 % 90))
  huge: List<F64?> = [1000.0, 5000.0, 20_000.0]
  survey = after_answers([(500, steady), (500, varied), (3, huge)])
  expect survey.plan(200) == [118, 82, 0]
  expect survey.plan_from_findings(200, "people") == [55, 145, 0]
}

type Few = Int where 0 <= it <= 3

test "a list with nothing left to draw has no say in how the other lists are planned" (
  pilots: [[i8; 6]; 3],
  fewer: [Few; 3],
  finished_size: Few,
  exponents: [u8; 3],
  is_silent: Bool,
  amount: u8,
) {
  // The largest value is a power of two, with the finished list or without it, so that rounding
  // can't break a tie in two ways.
  drawable = List.filled_by(3, at => {
    var values = pilots[at][fewer[at]..].map<F64?>(value => F64(value))
    if at == 0 { values.push(128.0) }
    (200 + 100 * at, values)
  })

  var finished = exponents[..finished_size].map<F64?>(exponent => F64.ldexp(1.0, exponent))
  if is_silent and finished_size > 0 { finished.push(none) }

  with_finished = after_answers(drawable + [(Int(finished.size), finished)][..])
  expect with_finished.plan_from_findings(amount, "people")[..3]
    == after_answers(drawable).plan_from_findings(amount, "people")
}
