import multiframe { Draw, Outcome, Report, SourceList, Survey }

// The list "a" has the entries a0, a1 and so on.
pub fn numbered(name: Str, size: Size, cost: Int) -> SourceList {
  SourceList { name, entries: List.filled_by(size, n => "{name}{n}"), cost }
}

// Draws each list's next entries in order.
pub fn draw_in_order(edit survey: Survey, counts: [Int]) -> List<Draw> {
  survey.draw(counts, List.filled(counts.sum(), 0.0))
}

pub fn answer(member: Str, lists: [Text], values: [F64] = []) -> Outcome {
  :answered(Report { member, lists, values })
}

// Whether two numbers differ by no more than rounding would explain.
pub fn is_near(a: F64, b: F64) -> Bool { (a - b).abs() <= 1e-9 * max(1.0, b.abs()) }
