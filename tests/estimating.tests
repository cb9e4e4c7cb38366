import multiframe { Estimate, Findings, Report, SourceList, Survey, Totals, Weighting }
import ./helpers { answer, draw_in_order, every_weighting, expect_estimate, is_near, numbered }

// Each answer from a stands for 5 entries, and each from b for 3.
fn worked_example() -> Survey {
  var survey = Survey.new([numbered("a", 20, 1), numbered("b", 6, 1)], 10, ["people"])
  _ = draw_in_order(edit survey, [5, 2])
  survey.record(0, answer("judo", ["a"], [10.0]))
  survey.record(1, answer("choir", ["a"], [30.0]))
  survey.record(2, answer("chess", ["a", "b"], [16.0]))
  survey.record(3, :ineligible)
  survey.record(4, :no_answer)
  survey.record(5, :same_as("chess"))
  survey.record(6, answer("rowing", ["b"], [4.0]))
  survey
}

test "an even split gives the figures that were worked out by hand" {
  findings = worked_example().estimate(:even)
  expect findings.total.seen == 4

  // a's terms are 1, 1, 1/2 and 0, and b's are 1/2 and 1.
  expect_estimate(findings.total.members, 17.0, 80.0 * 0.6875 / 3.0 + 12.0 * 0.125)

  // a's terms are 10, 30, 8 and 0, and b's are 8 and 4.
  expect_estimate(findings.total.measures["people"], 276.0, 80.0 * 488.0 / 3.0 + 12.0 * 8.0)

  expect findings.overlaps.size == 1
  both = findings.overlaps[0]
  expect both.lists == ["a", "b"] and both.shares == [0.5, 0.5] and both.totals.seen == 1
  expect_estimate(both.totals.members, 4.0, 80.0 * 0.0625 + 12.0 * 0.125)
  expect_estimate(findings.only_in["a"].members, 10.0, 80.0 / 3.0)
  expect_estimate(findings.only_in["b"].measures["people"], 12.0, 12.0 * 8.0)
}

test "by sampling rate, the better sampled list gets more of an overlap, and a census gets it all" {
  var survey = worked_example()
  expect survey.estimate(:by_sampling_rate).overlaps[0].shares == [0.333333, 0.666667]
  for draw in draw_in_order(edit survey, [0, 4]) { survey.record(draw.id, :ineligible) }

  both = survey.estimate(:by_sampling_rate).overlaps[0]
  expect both.shares == [0, 1]
  expect_estimate(both.totals.members, 1.0, 0.0)
}

test "three shares add up to exactly one, and a list that adds nobody says so" {
  lists = [numbered("a", 1, 1), numbered("b", 1, 1), numbered("c", 1, 1), numbered("empty", 0, 1)]
  var survey = Survey.new(lists, 3)
  for draw in draw_in_order(edit survey, [1, 1, 1, 0]) {
    survey.record(draw.id, answer("chess", ["a", "b", "c"]))
  }

  findings = survey.estimate(:even)
  expect findings.overlaps[0].shares == [0.333334, 0.333333, 0.333333]
  expect_estimate(findings.total.members, 1.0, 0.0)
  expect findings.only_in.keys() == ["a", "b", "c", "empty"]
  for _, totals in findings.only_in { expect_estimate(totals.members, 0.0, 0.0) }
}

test "a member with two entries in one list is counted once" {
  var survey = Survey.new([numbered("a", 2, 1)], 2)
  for draw in draw_in_order(edit survey, [2]) {
    survey.record(draw.id, answer("chess", ["a", "a"]))
  }

  expect_estimate(survey.estimate(:even).total.members, 1.0, 0.0)
}

test "there are no totals while a draw is waiting or a conflict is open" {
  var survey = worked_example()
  _ = draw_in_order(edit survey, [0, 1])
  expect survey.estimate(:even) fails :draws_waiting(1)
  survey.record(7, answer("judo", ["a", "b"], [10.0]))
  expect survey.estimate(:even) fails :unsettled([:reports_differ("judo")])
  survey.settle(Report { member: "judo", lists: ["a"], values: [10.0] })
  expect survey.estimate(:even) fails :unsettled([:entry_denied("judo", "b")])

  // The settlement applies to both of judo's draws.
  survey.settle(Report { member: "judo", lists: ["a", "b"], values: [10.0] })
  expect survey.estimate(:even).overlaps[0].totals.members.value == 7.0
}

test "a list needs one answer for totals, and two for standard errors" {
  var survey = Survey.new([numbered("a", 9, 1)], 9)
  expect survey.estimate(:even) fails :no_answers("a")
  _ = draw_in_order(edit survey, [1])
  survey.record(0, :no_answer)
  expect survey.estimate(:even) fails :no_answers("a")
  expect survey.plan(0) fails :amount_too_small(1)

  _ = draw_in_order(edit survey, [1])
  survey.record(1, answer("chess", ["a"]))
  expect survey.estimate(:even).total.members == Estimate { value: 9.0, standard_error: none }
}

test "a survey of no lists finds nobody" {
  expect_estimate(Survey.new([], 0).estimate(:even).total.members, 0.0, 0.0)
}

test "a total or a standard error that overflows is refused" {
  values = each([10.0, 30.0, -1e308, 4.0], [3e307, -3e307, 16.0, 4.0])
  expect people_in_worked_example(values, each(:even, :best_for("people"))) fails :values_too_large(
    "people"
  )
}

test "a standard error is given even if its square would overflow" {
  people = people_in_worked_example([0.0, 0.0, 1e200, 0.0], :even)[0]
  expect people.standard_error is some(error) and is_near(error / 1e200, F64.sqrt(5.0 + 1.5))
}

test "shares can be tuned for any values at all" (values: [F64; 4]) {
  var survey = worked_example()
  for at, member in ["judo", "choir", "chess", "rowing"] {
    survey.settle(Report {
      ..survey.reports(member)[0],
      values: [values[at]],
    }) catch :not_finite(_) {
      expect not values[at].is_finite()
    }
  }

  findings: Findings? = survey.estimate(:best_for("people")) catch :values_too_large(_) { none }
  expect if findings is some(found) {
    found.overlaps[0].shares.sum() == 1
  } else {
    values.any(value => value.is_finite() and value.abs() > 1e306)
  }
}

test "shares can only be tuned for one of the survey's measures" {
  expect worked_example().estimate(:best_for("income")) fails :unknown_measure("income")
}

// Three answers from a list of 30.
fn people_among_thirty(values: [F64; 3]) -> Estimate {
  var survey = Survey.new([numbered("a", 30, 1)], 3, ["people"])
  for draw in draw_in_order(edit survey, [3]) {
    survey.record(draw.id, answer(draw.entry, ["a"], [values[draw.id]]))
  }

  survey.estimate(:even).total.measures["people"]
}

test "tiny values that vary have a standard error" {
  error = people_among_thirty([1e-170, 2e-170, 6e-170]).standard_error else panic("three answered")
  expect is_near(error / 1e-170, F64.sqrt(30.0 * 27.0 / 3.0 * 7.0))
}

test "huge values that are all the same have a total" {
  people = people_among_thirty([1e160; 3])
  expect is_near(people.value, 3e161) and people.standard_error == 0.0
}

fn people_in_worked_example(values: [F64], weighting: Weighting) -> List<Estimate> {
  var survey = worked_example()
  for at, member in ["judo", "choir", "chess", "rowing"] {
    survey.settle(Report { ..survey.reports(member)[0], values: [values[at]] })
  }

  findings = survey.estimate(weighting)
  ([findings.total, findings.overlaps[0].totals][..] + findings.only_in.values()).map(
    totals => totals.measures["people"]
  )
}

// This is nearly the whole range of an F64, less room for an i16 and a share.
type Exponent = Int where -980 <= it <= 980

test "a change of unit changes each estimate and its standard error by just that factor" (
  values: [i16; 4],
  exponent: Exponent,
) {
  factor = F64.ldexp(1.0, exponent)
  for weighting in every_weighting() {
    plain = people_in_worked_example(values.map(value => F64(value)), weighting)
    scaled = people_in_worked_example(values.map(value => F64(value) * factor), weighting)
    for at, expected in plain {
      expect is_near(scaled[at].value / factor, expected.value)
      expect (scaled[at].standard_error, expected.standard_error) is (some(error), some(wanted))
        and is_near(error / factor, wanted)
    }
  }
}

type Place = Int where 0 <= it <= 2

// The overlap of a and b, whose members have these values. A third list that shares no member may
// come before, between or after them, with this many answers.
fn overlap_beside(values: [i8; 4], third: (Place, Int)?) -> Totals {
  var lists: List<SourceList> = [numbered("a", 20, 1), numbered("b", 6, 1)]
  var counts: List<Int> = [2, 2]
  if third is some((place, answers)) {
    lists.insert(place, numbered("c", 9, 1))
    counts.insert(place, answers)
  }

  var survey = Survey.new(lists, 9, ["people"]), shared = 0
  for draw in draw_in_order(edit survey, counts) {
    if draw.list == "c" {
      survey.record(draw.id, answer(draw.entry, ["c"], [F64(draw.id)]))
    } else {
      survey.record(draw.id, answer(draw.entry, ["a", "b"], [F64(values[shared])]))
      shared += 1
    }
  }

  survey.estimate(:by_sampling_rate).overlaps[0].totals
}

test "another list changes no figure of an overlap, but with one answer it leaves no errors" (
  values: [i8; 4],
  place: Place,
) {
  alone = overlap_beside(values, none)
  expect overlap_beside(values, (place, 2)) == alone

  thin = overlap_beside(values, (place, 1))
  expect thin.members == Estimate { ..alone.members, standard_error: none }
  expect thin.measures["people"] == Estimate { ..alone.measures["people"], standard_error: none }
  expect thin.cautious_count_error is none
}
