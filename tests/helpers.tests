import multiframe { Draw, Outcome, Report, SourceList, Survey }

// The list "a" has the entries a0, a1 and so on.
pub fn numbered(name: Str, size: Size, cost: Int) -> SourceList {
  SourceList { name, entries: List.filled_by(size, n => "{name}{n}"), cost }
}

// Draws each list's next entries in order.
pub fn draw_in_order(edit survey: Survey, counts: [Int]) -> List<Draw> {
  survey.draw(counts, List.filled(counts.sum(), 0.0))
}

pub fn answer(member: Str, lists: [Text], values: [F64] = []) -> Outcome {
  :answered(Report { member, lists, values })
}
