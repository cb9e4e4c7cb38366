import multiframe { Outcome, Problem, Report, SourceList, Standing, Survey }
import ./helpers {
  answer, chess, chess_club_draw, choir, choir_draw, draw_in_order, has_readme_totals, numbered,
  poets, poets_draw, readme_draws, readme_lists, town_chess_draw,
}

// A copy of the survey, with these outcomes recorded in this order.
fn worked(survey: Survey, outcomes: [(Int, Outcome)]) -> Survey {
  var other = Survey.restore(survey.save())
  for (id, outcome) in outcomes { other.record(id, outcome) }
  other
}

fn chess_report(people: F64) -> Report {
  Report { member: "chess", lists: ["council", "library"], values: [people] }
}

fn standings(survey: Survey) -> List<Standing> { survey.draws().map(draw => draw.standing) }

// Why the work is refused, which has to change nothing.
fn take_in_problem(take mine: Survey, start: Survey, returned: Survey) -> Problem {
  before = mine.save()
  mine.take_in(start, returned) catch problem {
    expect mine.save() == before
    return problem
  }

  panic("the work was taken in")
}

test "two interviewers who meet one member pay for the contact that's taken in first" {
  start = readme_draws()
  returns = [
    worked(start, [(chess_club_draw, chess()), (choir_draw, choir())]),
    worked(start, [(town_chess_draw, chess()), (poets_draw, poets())]),
  ]
  (first, second, spent) = each((0, 1, 18), (1, 0, 21))
  var mine = readme_draws()
  mine.take_in(start, returns[first])
  mine.take_in(start, returns[second])
  expect mine.spent() == spent and has_readme_totals(mine)

  before = mine.save()
  mine.take_in(start, returns[each(0, 1)])
  expect mine.save() == before
}

test "a new member is charged for the draw that's charged in the return" {
  var mine = readme_draws()
  returned = worked(mine, [
    (town_chess_draw, chess()),
    (chess_club_draw, :same_as("chess")),
    (choir_draw, choir()),
    (poets_draw, poets()),
  ])
  mine.take_in(readme_draws(), returned)
  expect mine.spent() == 21 and mine.save() == returned.save()
}

test "a contradiction is a conflict, and a later return doesn't undo its settlement" {
  var mine = worked(readme_draws(), [(chess_club_draw, chess()), (choir_draw, choir())])
  first = worked(readme_draws(), [(town_chess_draw, chess(30.0))])
  mine.take_in(readme_draws(), first)
  expect mine.spent() == 18 and mine.conflicts() is [:reports_differ("chess")]
  expect mine.reports("chess") == [chess_report(24.0), chess_report(30.0)]
  expect mine.estimate(:even) fails :unsettled(_)

  mine.settle(chess_report(24.0))
  mine.take_in(first, worked(first, [(poets_draw, poets())]))
  expect mine.conflicts().is_empty() and has_readme_totals(mine)
}

test "conflicts that are taken in come after mine, in the order that they were recorded" {
  var start = Survey.new([numbered("a", 3, 1)], 100)
  _ = draw_in_order(edit start, [3])
  var mine = worked(start, [(2, answer("z", []))])
  mine.take_in(start, worked(start, [(1, answer("y", [])), (0, answer("x", []))]))
  expect mine.conflicts().map(conflict => conflict.members()) == [["z"], ["y"], ["x"]]
  expect Survey.restore(mine.save()).conflicts() == mine.conflicts()
}

test "a report of -0.0 agrees with one of 0.0, as it does when it's recorded" {
  var mine = worked(readme_draws(), [(chess_club_draw, chess(0.0))])
  mine.take_in(readme_draws(), worked(readme_draws(), [(town_chess_draw, chess(-0.0))]))
  expect mine.reports("chess").size == 1
}

test "the higher outcome is kept, whoever has it" {
  var mine = worked(readme_draws(), [(choir_draw, :no_answer), (poets_draw, poets())])
  mine.take_in(
    readme_draws(),
    worked(readme_draws(), [(choir_draw, choir()), (poets_draw, :no_answer)]),
  )
  expect standings(mine) == [Standing.waiting, :answered, :waiting, :answered]
}

test "different findings refuse the whole, until I reopen them" {
  var mine = worked(readme_draws(), [
    (choir_draw, :ineligible),
    (poets_draw, answer("writers", ["library"], [9.0])),
  ])
  returned = worked(readme_draws(), [
    (chess_club_draw, chess()),
    (choir_draw, choir()),
    (poets_draw, poets()),
  ])
  expect take_in_problem(mine, readme_draws(), returned)
    == :findings_differ([choir_draw, poets_draw])

  mine.reopen(choir_draw)
  mine.reopen(poets_draw)
  mine.take_in(readme_draws(), returned)
  expect standings(mine) == [Standing.answered, :answered, :waiting, :answered]
}

test "work on a member that I've reopened is left out, before findings are compared" {
  start = worked(readme_draws(), [(chess_club_draw, chess())])
  returned =
    worked(start, [(town_chess_draw, each(:same_as("chess"), chess(25.0))), (choir_draw, choir())])
  var mine = copy start
  mine.reopen(chess_club_draw)
  standing = each(Standing.waiting, :ineligible)
  if standing == :ineligible { mine.record(town_chess_draw, :ineligible) }

  mine.take_in(start, returned)
  expect standings(mine) == [Standing.waiting, :answered, standing, :waiting]
  expect mine.reports("chess").is_empty() and mine.spent() == 26
}

test "an interviewer can't correct their start, or draw more" {
  start = worked(readme_draws(), [(chess_club_draw, chess())])
  returned = worked(start, [(town_chess_draw, :same_as("chess")), (choir_draw, choir())])
  var mine = copy start, settled = copy returned, redrawn = copy returned, reopened = copy returned
  mine.reopen(chess_club_draw)
  settled.settle(chess_report(25.0))
  _ = draw_in_order(edit redrawn, [1, 0])
  reopened.reopen(chess_club_draw)

  expect take_in_problem(mine, start, settled) == :report_changed("chess")
  expect take_in_problem(mine, start, redrawn) == :return_has_other_draws
  expect take_in_problem(mine, start, reopened) == :finding_changed(chess_club_draw)
  expect take_in_problem(mine, start, worked(reopened, [(chess_club_draw, :ineligible)]))
    == :finding_changed(chess_club_draw)
  expect take_in_problem(mine, start, worked(reopened, [(chess_club_draw, :declined("chess"))]))
    == :report_changed("chess")
}

test "I keep my budget, whatever the start's and the return's are" {
  (at_start, on_return) = each((26, 26), (26, 100), (27, 27))
  start = readme_draws(at_start)
  var returned = worked(start, [(town_chess_draw, chess()), (poets_draw, poets())])
  returned.set_budget(on_return)
  var mine = worked(readme_draws(), [(chess_club_draw, chess()), (choir_draw, choir())])
  mine.set_budget(39)

  mine.take_in(start, returned)
  expect mine.budget() == 39 and mine.spent() == 18 and mine.remaining() == 21
  expect has_readme_totals(mine)
}

type Difference = measure | extra_list | order | list_name | cost | first_cost | undrawn_entry

test "a copy with other measures or other lists is refused" {
  var lists = readme_lists(), measure = "people"
  match each(Difference.all) {
    :measure => measure = "members"
    :extra_list => lists.push(SourceList { name: "web", entries: [], cost: 1 })
    :order => lists.reverse()
    :list_name => lists[1].name = "school"
    :cost => lists[1].cost = 7
    :first_cost => lists[0].cost = 4
    :undrawn_entry => lists[1].entries[2] = "Go Club"
  }

  var other = Survey.new(lists, 26, [measure])
  _ = draw_in_order(edit other, lists.map(list => min(list.entries.size, 2)))
  var mine = readme_draws()
  mine.set_budget(each(26, 39))
  expect take_in_problem(mine, other, other) == :other_survey
  expect take_in_problem(mine, other, mine) == :other_survey
  expect take_in_problem(mine, mine, other) == :other_survey
}

test "the start's draws have to be my first ones, and the return's" {
  undrawn = Survey.new(readme_lists(), 26, ["people"])
  var other = copy undrawn
  _ = other.draw([2, 2], [0.9, 0.27, 0.08, 0.41])
  mine = readme_draws()
  expect take_in_problem(mine, other, other) == :start_has_other_draws
  expect take_in_problem(undrawn, mine, mine) == :start_has_other_draws
  expect take_in_problem(mine, mine, each(other, undrawn)) == :return_has_other_draws
}

test "I can go on drawing while an interviewer works" {
  start = readme_draws(31)
  var mine = copy start
  bridge = mine.draw([1, 0], [0.9])[0]
  expect bridge.entry == "Bridge"
  mine.record(bridge.id, :declined("chess"))
  mine.take_in(start, worked(start, [
    (chess_club_draw, chess()),
    (town_chess_draw, :same_as("chess")),
  ]))
  expect mine.draws().map(draw => draw.charge) == [0, 5, 0, 8, 5]
  expect standings(mine)[bridge.id] == :answered
}
