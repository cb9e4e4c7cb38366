import multiframe { Draw, Estimate, Outcome, Report, SourceList, Survey, Totals, Weighting }

// The weightings of a survey that has no measures.
pub const count_weightings: List<Weighting> = [:even, :by_sampling_rate, :best_for_count]

pub fn every_weighting(measure: Str = "people") -> List<Weighting> {
  count_weightings + [Weighting.best_for(measure)][..]
}

// The list "a" has the entries a0, a1 and so on.
pub fn numbered(name: Str, size: Size, cost: Int) -> SourceList {
  SourceList { name, entries: List.filled_by(size, n => "{name}{n}"), cost }
}

// Draws each list's next entries in order.
pub fn draw_in_order(edit survey: Survey, counts: [Int]) -> List<Draw> {
  survey.draw(counts, List.filled(counts.sum(), 0.0))
}

pub fn answer(member: Str, lists: [Text], values: [F64] = []) -> Outcome {
  :answered(Report { member, lists, values })
}

// The ids of the draws in `readme_draws`. The first and the third both lead to the chess club.
pub const chess_club_draw = 0
pub const choir_draw = 1
pub const town_chess_draw = 2
pub const poets_draw = 3

pub fn readme_lists() -> List<SourceList> {
  [
    SourceList { name: "council", entries: ["Chess Club", "Choir", "Judo", "Bridge"], cost: 5 },
    SourceList { name: "library", entries: ["Town Chess", "Poets", "Judo Dojo"], cost: 8 },
  ]
}

// README.md's example just after it has drawn Chess Club, Choir, Town Chess and Poets.
pub fn readme_draws(budget: Int = 26) -> Survey {
  var survey = Survey.new(readme_lists(), budget, ["people"])
  _ = survey.draw([2, 2], [0.13, 0.27, 0.08, 0.41])
  survey
}

pub fn chess(people: F64 = 24.0) -> Outcome { answer("chess", ["council", "library"], [people]) }
pub fn choir() -> Outcome { answer("choir", ["council"], [40.0]) }
pub fn poets() -> Outcome { answer("poets", ["library"], [9.0]) }

// README.md's example halfway through its fieldwork, when only Choir and Poets have answered.
pub fn only_chess_waiting() -> Survey {
  var survey = readme_draws()
  survey.record(choir_draw, choir())
  survey.record(poets_draw, poets())
  survey
}

// Whether an even split gives the totals of README.md's example.
pub fn has_readme_totals(survey: Survey) -> Bool {
  total = survey.estimate(:even).total
  total.members.value == 5.25 and total.measures["people"].value == 135.5
}

// Whether two numbers differ by no more than rounding would explain.
pub fn is_near(a: F64, b: F64) -> Bool { (a - b).abs() <= 1e-9 * max(1.0, b.abs()) }

pub fn expect_estimate(estimate: Estimate, value: F64, variance: F64) {
  expect is_near(estimate.value, value)
  expect estimate.standard_error is some(error) and is_near(error * error, variance)
}

// The count of members, with its cautious error in place of the usual one.
pub fn cautious_count(totals: Totals) -> Estimate {
  Estimate { ..totals.members, standard_error: totals.cautious_count_error }
}

pub fn expect_count(totals: Totals, value: F64, variance: F64, cautious_variance: F64) {
  expect_estimate(totals.members, value, variance)
  expect_estimate(cautious_count(totals), value, cautious_variance)
}
