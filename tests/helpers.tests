import multiframe { Draw, Outcome, Report, SourceList, Survey }

// The list "a" has the entries a0, a1 and so on.
pub fn numbered(name: Str, size: Size, cost: Int) -> SourceList {
  SourceList { name, entries: List.filled_by(size, n => "{name}{n}"), cost }
}

// Draws each list's next entries in order.
pub fn draw_in_order(edit survey: Survey, counts: [Int]) -> List<Draw> {
  survey.draw(counts, List.filled(counts.sum(), 0.0))
}

pub fn answer(member: Str, lists: [Text], values: [F64] = []) -> Outcome {
  :answered(Report { member, lists, values })
}

// The ids of the two draws that lead to the chess club in `readme_example`.
pub const chess_club = 0
pub const town_chess = 2

// README.md's example, in which Choir and Poets have answered, and the chess club's draws wait.
pub fn readme_example() -> Survey {
  lists = [
    SourceList { name: "council", entries: ["Chess Club", "Choir", "Judo", "Bridge"], cost: 5 },
    SourceList { name: "library", entries: ["Town Chess", "Poets", "Judo Dojo"], cost: 8 },
  ]

  var survey = Survey.new(lists, 26, ["people"])
  _ = survey.draw([2, 2], [0.13, 0.27, 0.08, 0.41])
  survey.record(1, answer("choir", ["council"], [40.0]))
  survey.record(3, answer("poets", ["library"], [9.0]))
  survey
}

// Whether two numbers differ by no more than rounding would explain.
pub fn is_near(a: F64, b: F64) -> Bool { (a - b).abs() <= 1e-9 * max(1.0, b.abs()) }
