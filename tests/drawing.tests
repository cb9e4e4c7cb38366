import multiframe { Draw, SourceList, Survey }
import ./helpers { draw_in_order, numbered }

fn two_lists() -> Survey {
  Survey.new([numbered("a", 4, 10), numbered("b", 3, 25)], 100)
}

test "the caller's random numbers choose the entries, and each draw is charged" {
  var survey = two_lists()
  expect survey.draw([2, 1], [0.5, 0.99, 0.0]) == [
    Draw { id: 0, list: "a", entry: "a2" },
    Draw { id: 1, list: "a", entry: "a3" },
    Draw { id: 2, list: "b", entry: "b0" },
  ]

  expect survey.spent() == 45 and survey.remaining() == 55
}

test "a later round never draws an entry again" (picks: [u8; 4]) {
  var survey = two_lists()
  numbers = picks.map(pick => F64(pick) / 256.0)
  draws = survey.draw([1, 0], numbers[..1]) + survey.draw([3, 0], numbers[1..])
  expect draws.map(draw => draw.entry).sorted() == ["a0", "a1", "a2", "a3"]
  expect survey.draw([1, 0], [0.0]) fails :count_out_of_range("a", 0)
}

test "evenly spread random numbers give each sample exactly once, across lists and rounds" {
  var samples = Set<List<Text>>()
  for n in 0..4 * 3 * 3 * 2 {
    var survey = two_lists()
    first = survey.draw([1, 1], [spread(n % 4, 4), spread(n / 4 % 3, 3)])
    second = survey.draw([1, 1], [spread(n / 12 % 3, 3), spread(n / 36, 2)])
    samples.add((first + second).map(draw => draw.entry))
  }

  expect samples.size == 4 * 3 * 3 * 2
}

// The middle of one of several equal parts of [0, 1).
fn spread(part: Int, parts: Int) -> F64 { (F64(part) + 0.5) / F64(parts) }

test "the budget can be spent to the last unit, and no further" {
  var survey = Survey.new([numbered("a", 4, 10)], 30)
  expect draw_in_order(edit survey, [4]) fails :over_budget(40, 30)
  _ = draw_in_order(edit survey, [3])
  expect draw_in_order(edit survey, [1]) fails :over_budget(10, 0)
}

test "a refused round draws nothing" {
  var survey = two_lists()
  expect survey.draw([1], [0.5]) fails :wrong_number_of_counts(2)
  expect survey.draw([1, each(-1, 4, Int.max_value())], [0.5]) fails :count_out_of_range("b", 3)
  expect survey.draw([1, 1], [0.5]) fails :too_few_random_numbers(2)
  expect survey.draw([1, 1], [0.5, each(1.0, -0.1, 0.0 / 0.0)]) fails :bad_random_number(1)
  expect survey.spent() == 0
  expect survey.draw([1, 0], [0.0]) == [Draw { id: 0, list: "a", entry: "a0" }]
}

test "lists, costs and the budget are checked" {
  expect Survey.new([numbered("a", 1, 1)], -1) fails :negative_amount(-1)
  expect Survey.new([numbered("a", 1, -2)], 1) fails :negative_amount(-2)
  expect Survey.new([numbered("a", 1, 1), numbered("a", 2, 1)], 1) fails :repeated_list("a")

  repeats = SourceList { name: "a", entries: ["x", "y", "x"], cost: 1 }
  expect Survey.new([repeats], 1) fails :repeated_entry("a", "x")

  most = Int.max_value()
  expect Survey.new([numbered("a", 2, most)], 1) fails :costs_too_large
  expect Survey.new([numbered("a", 1, most), numbered("b", 1, 1)], 1) fails :costs_too_large
}
