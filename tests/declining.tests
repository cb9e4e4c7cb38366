// Members that won't answer, but whose identity is known.
import multiframe { Conflict, Estimate, Outcome, Report, Standing, Survey }
import ./helpers {
  answer, chess_club_draw, draw_in_order, every_weighting, expect_estimate, numbered,
  only_chess_waiting, town_chess_draw,
}
import ./towns { close_every, town_by_chance }
import ./trials { Figure, repeat_survey }

const both: List<Text> = ["council", "library"]

fn declined_and_recognized() -> Survey {
  var survey = only_chess_waiting()
  survey.record(chess_club_draw, :declined("chess"))
  survey.record(town_chess_draw, :same_as("chess"))
  survey
}

// Choir stands for all four of the council's entries, and Poets for the library's three.
fn expect_totals_without_chess(survey: Survey) {
  findings = survey.estimate(:even)
  people = findings.total.measures["people"]
  expect findings.total.members.value == 7.0 and people.value == 187.0
  expect findings.total.seen == 2 and findings.overlaps.is_empty()
  expect findings.total.members.standard_error is none and people.standard_error is none
}

fn expect_totals_with_chess(survey: Survey) {
  findings = survey.estimate(:even)
  expect findings.total.members.value == 5.25 and findings.total.measures["people"].value == 135.5
  expect findings.total.seen == 3 and findings.overlaps.size == 1
  expect findings.overlaps[0].totals.members.value == 1.75
  expect_estimate(findings.total.members, 5.25, 0.6875)
  expect_estimate(findings.overlaps[0].totals.members, 1.75, 0.6875)
}

test "a member that declined is paid for once when it's recognized" {
  survey = declined_and_recognized()
  expect survey.spent() == 18 and survey.remaining() == 8
  expect_totals_without_chess(survey)
}

test "a member that declines twice is charged for the draw that was recorded first" {
  var survey = only_chess_waiting()
  survey.record(town_chess_draw, :declined("chess"))
  survey.record(chess_club_draw, :declined("chess"))
  expect survey.spent() == 21
  expect_totals_without_chess(survey)
}

test "a member that has only declined can't be settled" {
  var survey = declined_and_recognized()
  report = Report { member: "chess", lists: both, values: [24.0] }
  expect survey.settle(report) fails :no_report("chess")
  expect survey.reports("chess").is_empty()
}

test "reopening a member that declined takes back its refund, and forgets it" {
  var survey = declined_and_recognized()
  survey.reopen(each(town_chess_draw, chess_club_draw))
  expect survey.waiting().map(draw => draw.entry) == ["Chess Club", "Town Chess"]
  expect survey.spent() == 26
  expect survey.record(chess_club_draw, :declined(each("", " "))) fails :blank_member
  expect survey.record(chess_club_draw, :same_as("chess")) fails :unknown_member("chess")
}

test "a report counts for all of a member's draws, whether it came before it declined or after" {
  outcomes = [
    (chess_club_draw, Outcome.declined("chess")),
    (town_chess_draw, answer("chess", both, [24.0])),
  ]
  (first, spent) = each((0, 18), (1, 21))
  var survey = only_chess_waiting()
  for (id, outcome) in [outcomes[first], outcomes[1 - first]] { survey.record(id, outcome) }
  expect survey.spent() == spent
  expect_totals_with_chess(survey)
}

test "a member can't deny an entry at which it declined" {
  var survey = only_chess_waiting()
  survey.record(chess_club_draw, :declined("chess"))
  survey.record(town_chess_draw, answer("chess", ["library"], [24.0]))
  expect survey.conflicts() == [:entry_denied("chess", "council")]
  expect survey.estimate(:even) fails :unsettled(_)
  survey.settle(Report { member: "chess", lists: both, values: [24.0] })
  expect survey.spent() == 18
  expect_totals_with_chess(survey)
}

type ClubNumber = Int where 0 <= it < 8

// A draw leads to a club, which may decline. The club numbered n has n * n people, and four entries
// in each list.
data Contact { club: ClubNumber, declines: Bool }

// Makes four draws from each list. A club that declines is recorded under its identity, or else as
// it should count: as an answer if it answers at another draw, and otherwise as no answer.
fn after_contacts(contacts: [Contact; 8], records_identity: Bool) -> Survey {
  var survey = Survey.new([numbered("a", 90, 1), numbered("b", 40, 2)], 100, ["people"])
  for draw in draw_in_order(edit survey, [4, 4]) {
    club = contacts[draw.id].club
    if contacts[draw.id].declines and records_identity {
      survey.record(draw.id, :declined("club {club}"))
    } else if contacts.any(contact => contact.club == club and not contact.declines) {
      lists = List<Text>.filled(4, "a") + List<Text>.filled(4, "b")
      survey.record(draw.id, answer("club {club}", lists, [F64(club * club)]))
    } else {
      survey.record(draw.id, :no_answer)
    }
  }

  survey
}

test "where nothing has closed, a declined draw counts as its member's report, or else as no answer" (
  contacts: [Contact; 8],
) {
  survey = after_contacts(contacts, true)
  plain = after_contacts(contacts, false)
  expect survey.plan(20) == plain.plan(20)
  _ = plain.estimate(:even) catch :no_answers(_) {
    expect survey.estimate(:even) fails :no_answers(_)
    return
  }

  expect survey.plan_from_findings(20, "people") == plain.plan_from_findings(20, "people")
  for weighting in every_weighting() {
    expect survey.estimate(weighting) == plain.estimate(weighting)
  }
}

// A list of `size` entries, whose first ones were drawn and had these outcomes.
fn one_list(size: Size, outcomes: [Outcome]) -> Survey {
  var survey = Survey.new([numbered("a", size, 1)], size, ["people"])
  for draw in draw_in_order(edit survey, [outcomes.size]) {
    survey.record(draw.id, outcomes[draw.id])
  }

  survey
}

test "a list that was drawn whole has every member that answered or declined" {
  (closed, answered, cautious) = each((20, 40, 0.7087), (50, 10, 0.8858))
  survey = one_list(100, List.filled_by(100, at => {
    if at < closed { return Outcome.ineligible }
    if at < closed + answered { answer("club {at}", ["a"], [10.0]) } else { :declined("club {at}") }
  }))

  clubs = F64(100 - closed)
  for weighting in every_weighting() {
    total = survey.estimate(weighting).total
    expect total.members == Estimate { value: clubs, standard_error: 0.0 }
    expect total.measures["people"] == Estimate { value: 10.0 * clubs, standard_error: 0.0 }
    expect total.seen == answered
    expect total.cautious_count_error is some(error) and (error - cautious).abs() < 5e-5
  }
}

// Of five draws, one has closed, one has no answer and one declines. These are the other two.
fn five_of_ten(small: Outcome, large: Outcome) -> Survey {
  one_list(10, [:ineligible, :no_answer, :declined("judo"), small, large])
}

test "a member that declined is like those that answered, and not like a closed entry" {
  survey = five_of_ten(answer("chess", ["a"], [10.0]), answer("choir", ["a"], [30.0]))
  total = survey.estimate(:even).total
  expect total.members.value == 7.5 and total.measures["people"].value == 150.0
  expect_estimate(total.members, 7.5, 3.75)
  expect total.cautious_count_error is some(error) and (error - 2.9892).abs() < 5e-5
}

test "there's no standard error if one answer stands for members that declined" {
  total = five_of_ten(answer("chess", ["a"], [10.0]), :declined("choir")).estimate(:even).total
  expect total.members == Estimate { value: 7.5, standard_error: none }
  expect total.measures["people"] == Estimate { value: 75.0, standard_error: none }
  expect total.cautious_count_error is none
}

test "a list whose members have all declined has no answer, even if an entry has closed" {
  survey = five_of_ten(:declined("chess"), :declined("choir"))
  expect survey.estimate(:even) fails :no_answers("a")
  expect survey.plan_from_findings(5) fails :no_answers("a")
  expect survey.plan(0) fails :amount_too_small(1)
}

test "where a fifth of the clubs have closed and half decline, the count is right on average" {
  set_time_limit(120s)

  clubs = close_every(5, town_by_chance([0.5, 0.5, 0.5], each(1, 2)))
  truth = Figure.count.truth(clubs)
  trial = repeat_survey(clubs, [150, 150, 150], [:even], 1000, declining: 0.5)
  expect trial.bias(:count, :even).abs() < 0.01
  expect 900 <= trial.totals(:even).count(total => {
    total.cautious_count_error is some(error)
      and (total.members.value - truth).abs() <= 1.96 * error
  })
}

test "a list's count is never below the members known by name, nor above the entries not closed" (
  standings: [Standing],
  undrawn: u8,
) {
  outcomes = List.filled_by(standings.size, at => match standings[at] {
    :answered => answer("club {at}", ["a"], [1.0])
    :declined => :declined("club {at}")
    :ineligible => :ineligible
    :no_answer | :waiting => :no_answer
  })

  size = standings.size + undrawn
  findings = one_list(size, outcomes).estimate(:even) catch :no_answers(_) {
    expect not standings.has(:answered)
    return
  }

  known = standings.count(standing => standing is :answered | :declined)
  closed = standings.count(standing => standing is :ineligible)
  expect F64(known) - 1e-9 <= findings.total.members.value <= F64(size - closed) + 1e-9
}

const x_in_b: Conflict = :too_many_claims("b", ["x"])

// Both of b's entries are drawn, as y and as z, which declines. Then x says that it's in b too.
fn crowded() -> Survey {
  var survey = Survey.new([numbered("a", 2, 1), numbered("b", 2, 1)], 3)
  _ = draw_in_order(edit survey, [0, 2]) + draw_in_order(edit survey, [1, 0])
  survey.record(0, answer("y", ["b"]))
  survey.record(1, :declined("z"))
  survey.record(2, answer("x", ["a", "b"]))
  survey
}

// An earlier release saved that survey like this, and saw no conflict in it.
const crowded_save = `{"version":1,"budget":3,"measures":[],"lists":[`
  + `{"name":"a","entries":["a0","a1"],"cost":1},{"name":"b","entries":["b0","b1"],"cost":1}],`
  + `"draws":[{"list":1,"entry":"b0","status":{"contact":"y"}},`
  + `{"list":1,"entry":"b1","status":{"contact":"z"}},`
  + `{"list":0,"entry":"a0","status":{"contact":"x"}}],`
  + `"reports":{"y":[{"lists":[1],"values":[]}],"x":[{"lists":[0,1],"values":[]}]}}`

test "a member can't claim the entry of one that declined" {
  expect crowded().save() == crowded_save
  for survey in [crowded(), Survey.restore(crowded_save)] {
    expect survey.conflicts() == [x_in_b]
    expect survey.estimate(:even) fails :unsettled([x_in_b])
  }
}

test "a claim on a declined entry is cleared by settling it, or by correcting that draw" {
  var settled = crowded()
  settled.settle(Report { member: "x", lists: ["a"] })
  expect settled.estimate(:even).total.members.value == 4.0

  (outcome, clubs) = each((Outcome.no_answer, 3.0), (:same_as("x"), 2.5))
  var corrected = crowded()
  corrected.reopen(1)
  corrected.record(1, outcome)
  expect corrected.estimate(:even).total.members.value == clubs
}
