import multiframe { Survey }
import ./helpers { draw_in_order, numbered }

test "effort goes with a list's size, and against the square root of its cost" {
  lists = [numbered("a", 1000, 1), numbered("b", 2000, 1), numbered("c", 1000, 4)]
  expect Survey.new(lists, 500).plan(500) == [100, 200, 50]
}

test "a small or costly list still gets two draws, or one if that's all there's money for" {
  survey = Survey.new([numbered("a", 1000, 1), numbered("b", 5, 20)], 100)
  expect survey.plan(100) == [60, 2]
  expect survey.plan(21) == [1, 1]
  expect survey.plan(20) fails :amount_too_small(21)
}

test "a free list is drawn whole, an empty one is skipped, and spare money is kept" {
  survey = Survey.new([numbered("a", 7, 0), numbered("b", 0, 999), numbered("c", 5, 2)], 100)
  expect survey.plan(100) == [7, 0, 5]
}

test "a later plan makes up for what earlier rounds drew" {
  var survey = Survey.new([numbered("a", 100, 1), numbered("b", 100, 1)], 40)
  _ = draw_in_order(edit survey, [15, 1])
  expect survey.plan(24) == [5, 19]
  expect survey.plan(25) fails :over_budget(25, 24)
  expect survey.plan(-1) fails :negative_amount(-1)
}

test "a plan can be drawn, and leaves too little for one more draw" (
  shapes: [(u8, u8); 3],
  extra: u16,
) {
  lists = List.filled_by(3, at => numbered("list {at}", shapes[at].0, shapes[at].1))
  budget = lists.sum(list => list.cost) + extra
  var survey = Survey.new(lists, budget)
  counts = survey.plan(budget)
  _ = draw_in_order(edit survey, counts)
  for at, list in lists {
    expect counts[at] >= min(1, list.entries.size)
    expect counts[at] == list.entries.size or list.cost > survey.remaining()
  }
}
