import multiframe { DrawState, ListState, Standing }
import ./helpers { chess, chess_club_draw, choir_draw, poets_draw, readme_draws, town_chess_draw }

test "a survey's budget, measures and lists can be read" {
  survey = readme_draws()
  expect survey.budget() == 26 and survey.measures() == ["people"]
  expect survey.lists().map(list => (list.name, list.cost, list.size))
    == [("council", 5, 4), ("library", 8, 3)]
}

test "a member's draws stand as declined until it reports, and then as answered" {
  var survey = readme_draws()
  survey.record(town_chess_draw, :declined("chess"))
  survey.record(choir_draw, :no_answer)
  survey.record(poets_draw, :ineligible)
  expect survey.draws().map(draw => draw.standing)
    == [Standing.waiting, :no_answer, :declined, :ineligible]
  expect survey.draws().map(draw => draw.charge) == [5, 5, 8, 8]
  expect survey.lists() is [
    ListState { waiting: 1, no_answer: 1, ineligible: 0, declined: 0, answered: 0, charge: 10, .. },
    ListState { waiting: 0, no_answer: 0, ineligible: 1, declined: 1, answered: 0, charge: 16, .. },
  ]

  survey.record(chess_club_draw, chess())
  expected: List<DrawState> = [
    drawn(chess_club_draw, "council", "Chess Club", "chess", 0, :answered),
    drawn(choir_draw, "council", "Choir", none, 5, :no_answer),
    drawn(town_chess_draw, "library", "Town Chess", "chess", 8, :answered),
    drawn(poets_draw, "library", "Poets", none, 8, :ineligible),
  ]

  expect survey.draws() == expected
  expect survey.lists() is [
    ListState { waiting: 0, no_answer: 1, ineligible: 0, declined: 0, answered: 1, charge: 5, .. },
    ListState { waiting: 0, no_answer: 0, ineligible: 1, declined: 0, answered: 1, charge: 16, .. },
  ]
}

fn drawn(
  id: Int,
  list: Str,
  entry: Str,
  member: Str?,
  charge: Int,
  standing: Standing,
) -> DrawState {
  DrawState { id, list, entry, member, charge, standing }
}
