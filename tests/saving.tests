import multiframe { Problem, Report, SourceList, Survey }
import ./helpers {
  answer, chess, chess_club_draw, choir, choir_draw, draw_in_order, has_readme_totals, numbered,
  poets, poets_draw, readme_draws, readme_lists, town_chess_draw,
}

// This has every part of the form, as its first release wrote it. Never change it.
const version_1: Str = `{"version":1,"budget":50,"measures":["people"],"lists":[`
  + `{"name":"council","entries":["Bridge","Choir","Judo","Chess Club"],"cost":5},`
  + `{"name":"library","entries":["Town Chess","Poets","Judo Dojo"],"cost":8}],"draws":[`
  + `{"list":0,"entry":"Bridge","status":"waiting"},`
  + `{"list":0,"entry":"Choir","status":{"contact":"choir"}},`
  + `{"list":0,"entry":"Judo","status":"no_answer"},`
  + `{"list":1,"entry":"Town Chess","status":{"contact":"chess"}},`
  + `{"list":1,"entry":"Poets","status":"ineligible"},`
  + `{"list":0,"entry":"Chess Club","status":{"repeat":"chess"}}],`
  + `"reports":{"chess":[{"lists":[0,1],"values":[24]},{"lists":[0,1],"values":[25.5]}]}}`

fn survey_with_everything() -> Survey {
  var survey = Survey.new(readme_lists(), 50, ["people"])
  _ = survey.draw([3, 2], [0.9, 0.0, 0.0, 0.0, 0.0])
  _ = draw_in_order(edit survey, [1, 0])
  survey.record(1, :declined("choir"))
  survey.record(2, :no_answer)
  survey.record(3, chess())
  survey.record(4, :ineligible)
  survey.record(5, chess(25.5))
  survey
}

test "a save has the form that README.md describes" {
  expect survey_with_everything().save() == version_1
}

test "a save of version 1 can still be read" {
  survey = Survey.restore(version_1 + each("", "\n", "\r\n"))
  original = survey_with_everything()
  expect survey.draws() == original.draws() and survey.lists() == original.lists()
  expect survey.reports("chess") == original.reports("chess") and survey.save() == original.save()
}

fn saved_and_restored(survey: Survey) -> Survey {
  restored = Survey.restore(survey.save())
  expect restored.save() == survey.save()
  restored
}

test "fieldwork goes on after a restore, and a debt survives one" {
  var survey = readme_draws()
  survey.record(chess_club_draw, chess())
  survey.record(town_chess_draw, :same_as("chess"))
  survey = saved_and_restored(survey)
  expect survey.spent() == 18 and survey.waiting().map(draw => draw.id) == [choir_draw, poets_draw]

  survey.record(choir_draw, choir())
  survey.record(poets_draw, poets())
  expect has_readme_totals(survey)

  _ = draw_in_order(edit survey, [1, 0])
  survey.reopen(town_chess_draw)
  survey = saved_and_restored(survey)
  expect survey.remaining() == -5
  expect survey.plan(each(0, 5, 26)) fails :over_budget(_, -5)
}

test "a restored survey draws what the original would" {
  var survey = Survey.new(readme_lists(), 26, ["people"])
  expect survey.draw([1, 0], [0.9])[0].entry == "Bridge"
  survey = saved_and_restored(survey)
  expect survey.draw([1, 0], [0.9])[0].entry == "Chess Club"
}

test "a conflict survives a restore, with its reports in order" {
  var survey = readme_draws()
  survey.record(chess_club_draw, chess(24.0))
  survey.record(town_chess_draw, chess(25.0))
  survey = saved_and_restored(survey)
  expect survey.reports("chess").map(report => report.values[0]) == [24.0, 25.0]
  expect survey.conflicts() is [:reports_differ("chess")]
  expect survey.estimate(:even) fails :unsettled(_)
}

test "conflicts keep their order after a reopening has changed it" {
  var survey = Survey.new([numbered("a", 3, 1)], 3)
  _ = draw_in_order(edit survey, [3])
  for id, member in ["x", "y", "z"] { survey.record(id, answer(member, [])) }
  survey.reopen(0)
  expect survey.conflicts() is [:entry_denied("z", _), :entry_denied("y", _)]
  expect saved_and_restored(survey).conflicts() == survey.conflicts()
}

// Uses the name for a list, an entry, a measure and, unless it's blank, a member.
fn expect_to_survive(name: Str, value: F64, budget: Int) {
  var survey = Survey.new([SourceList { name, entries: [name], cost: budget }], budget, [name])
  _ = draw_in_order(edit survey, [1])
  report = Report {
    member: if name.is_blank() { "m" } else { name },
    lists: [name],
    values: [value],
  }

  survey.record(0, :answered(report))

  restored = saved_and_restored(survey)
  expect restored.budget() == budget and restored.measures() == [Text(name)]
  expect restored.lists() == survey.lists() and restored.draws() == survey.draws()
  expect restored.reports(report.member) == [report]
  expect restored.reports(report.member)[0].values[0].bits() == value.bits()
}

test "awkward names, values and budgets come back exactly" {
  name = each(`"a", 'b' \n\`, "one\ntwo\r\n", "Σκάκι", "", " ", "\u{0}\u{7f}", "\u{feff}\u{2028}😀")
  value = each(0.30000000000000004, 5e-324, 1e308, -0.0, F64.max_value(), 9007199254740994.0)
  expect_to_survive(name, value, each(0, Int.max_value()))
}

test "any name, value and budget come back exactly" (name: Text, bits: u64, budget: Size) {
  value = F64.from_bits(bits)
  expect_to_survive(name, if value.is_finite() { value } else { 1.0 }, budget)
}

test "a survey with no lists can be saved" {
  expect saved_and_restored(Survey.new([], 0)).lists().is_empty()
}

test "a save that's cut short is refused" {
  for size in 0..version_1.size {
    expect Survey.restore(version_1[..size]) fails :malformed_save(_)
  }
}

// Why `version_1` is refused once it's been edited.
fn restore_problem(before: Str, after: Str) -> Problem {
  expect version_1.contains(before)
  _ = Survey.restore(version_1.replace(before, after)) catch problem { return problem }
  panic("the edited save was accepted")
}

test "a save of an unknown version is refused, whatever else it holds" {
  expect restore_problem(`"version":1`, `"version":0`) == :unknown_version(0)
  expect Survey.restore(`{"survey":[],"version":2}`) fails :unknown_version(2)
}

test "a malformed save is refused" {
  (before, after) = each(
    (`"version":1,`, ""),
    (`"budget":50,`, ""),
    (`"budget":50`, `"budget":50,"owner":"me"`),
    (`"budget":50`, `"budget":9223372036854775808`),
    (`"list":1`, `"list":-1`),
    (`"no_answer"`, `"lost"`),
    (`"reports":{`, `"reports":{"chess":[],`),
    (`]}]}}`, `]}]}}{}`),
  )

  expect restore_problem(before, after) is :malformed_save(_)
}

test "a save that breaks a rule is refused, with the reason" {
  not_next = "which isn't its list's next undrawn entry"
  mischarged = "chess isn't charged for exactly one contact"
  unsound = "a report from chess is missing, repeated or doesn't fit the survey"
  (before, after, reason) = each(
    (`"budget":50`, `"budget":-1`, "an amount of money can't be negative, and -1 is"),
    (`"budget":50`, `"budget":4`, "the budget wouldn't pay for any of the draws"),
    (
      `"cost":8`,
      `"cost":9223372036854775807`,
      "the cost of contacting every entry doesn't fit in an Int",
    ),
    (`"library"`, `"council"`, "two lists are named council"),
    (`"entry":"Choir"`, `"entry":"Bridge"`, "draw 1 is of Bridge, {not_next}"),
    (`"entry":"Choir"`, `"entry":"Poets"`, "draw 1 is of Poets, {not_next}"),
    (`"Judo","Chess Club"]`, `"Judo"]`, "draw 5 is of Chess Club, {not_next}"),
    (`"list":1`, `"list":2`, "draw 3 is from an unknown list"),
    (`"choir"`, `" "`, "draw 1 led to a member whose identity is blank"),
    (`"repeat"`, `"contact"`, mischarged),
    (`"contact":"chess"`, `"repeat":"chess"`, mischarged),
    (`"reports":{"chess"`, `"reports":{"judo"`, "no draw led to judo, which has reports"),
    (`"reports":{"chess":`, `"reports":{"chess":[],"choir":`, unsound),
    (`[25.5]`, `[24]`, unsound),
    (`[25.5]`, `[]`, unsound),
    (`[25.5]`, `["NaN"]`, unsound),
    (`[0,1]`, `[0,2]`, unsound),
    (`[0,1]`, `[1,0]`, unsound),
  )

  expect restore_problem(before, after) == :invalid_save(reason)
}

test "a save is restored if its budget would pay for its cheapest draw" {
  budget = each(5, 12)
  survey = Survey.restore(version_1.replace(`"budget":50`, `"budget":` + "{budget}"))
  expect survey.budget() == budget and survey.spent() == 31
}

test "a save in which draws 0 and 1 are both Chess Club is refused" {
  edited = each(`"entry":"`, `"`)
  text = readme_draws().save().replace("{edited}Choir", "{edited}Chess Club")
  expect Survey.restore(text) fails :invalid_save(_)
}

test "the deepest debt that refunds can lead to is restored" {
  var survey = Survey.new([numbered("dear", 9, 8), numbered("cheap", 1, 5)], 13)
  _ = draw_in_order(edit survey, [1, 1])
  survey.record(1, :declined("chess"))
  survey.record(0, :same_as("chess"))
  for _ in 1..9 {
    survey.record(draw_in_order(edit survey, [1, 0])[0].id, :same_as("chess"))
  }

  survey.reopen(0)
  expect saved_and_restored(survey).remaining() == 13 - 9 * 8 - 5
}
