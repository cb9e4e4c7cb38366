// Holds the figures for the towns where totals are known to go wrong. A gain fails too, since
// README.md and SIMULATIONS.md would then be out of date.
import random
import ./towns { Club, club_at, new_survey, town_by_chance, truthful_outcome }
import ./trials { Figure, mean, try_tuning }

// Each of these pairs of lists shares this many clubs, and each list has a few of its own.
fn town_of_pairs(pairs: [Str], shared: Size, letters: Str, own: Size) -> List<Club> {
  pairs.flat_map(lists => List.filled(shared, Club { lists, people: 1.0 }))
    + letters.char_list()
      .flat_map(letter => List.filled(own, Club { lists: "{letter}", people: 1.0 }))
}

fn three_lists() -> List<Club> { town_of_pairs(["ab", "ac", "bc"], 230, "abc", 5) }

// The lists a, b and c are for districts, and d, e and f are for topics.
fn districts_and_topics() -> List<Club> {
  town_of_pairs(["ad", "ae", "af", "bd", "be", "bf", "cd", "ce", "cf"], 75, "abcdef", 4)
}

test "where nearly every club is in exactly two lists, the tuned count is high and unsteady" {
  set_time_limit(120s)

  (clubs, plan, ratio, bias) = each<(List<Club>, List<Int>, F64, F64)>(
    (three_lists(), [2, 2, 2], 2.1, 0.06),
    (three_lists(), [5, 5, 5], 1.45, 0.02),
    (three_lists(), [10, 10, 10], 1.1, 0.01),
    (three_lists(), [30, 5, 5], 1.8, 0.01),
    (districts_and_topics(), List.filled(6, 2), 2.1, 0.06),
    (districts_and_topics(), List.filled(6, 3), 1.7, 0.03),
    (districts_and_topics(), List.filled(6, 5), 1.3, 0.02),
    (districts_and_topics(), List.filled(6, 10), 1.0, 0.0),
  )

  trial = try_tuning([:count], clubs, plan, 3000)
  expect (trial.tuned_ratio(:count) / ratio - 1.0).abs() < 0.05
  expect (trial.bias(:count, :best_for_count) - bias).abs() < 0.01
}

test "where larger clubs are in more lists, a measure that's tuned on few answers is unsteady" {
  set_time_limit(120s)

  clubs = town_by_chance([0.3, 0.3, 0.3], each(1, 2, 3)).map(club => Club {
    ..club,
    people: club.people.map(people => people.sqrt() * F64(club.lists.size)),
  })

  (draws, ratio, bias) = each((2, 1.43, 0.07), (3, 1.25, 0.03), (5, 1.09, 0.01))
  trial = try_tuning([:people], clubs, [draws; 3], 3000)
  expect (trial.tuned_ratio(:people) - ratio).abs() < 0.03
  expect (trial.bias(:people, :best_for("people")) - bias).abs() < 0.01
}

// The count's average error, as a fraction of the truth, when half of all contacts answer.
fn count_bias(draws: Int, asks_again: Bool) -> F64 {
  clubs = town_by_chance([0.5, 0.5, 0.5], 1)
  fresh = new_survey(clubs, "abc", 3 * draws)
  var rng = random.new(2)
  counts = List.filled_by(300, _ => {
    var survey = copy fresh, asked = Set<Int>()
    for draw in survey.draw([draws; 3], List.filled_by(3 * draws, _ => rng.float())) {
      at = club_at(draw)
      survey.record(
        draw.id,
        if asked.has(at) and not asks_again {
          :same_as("club {at}")
        } else if rng.chance(0.5) {
          truthful_outcome(clubs, at)
        } else {
          :declined("club {at}")
        },
      )

      asked.add(at)
    }

    survey.estimate(:even).total.members.value
  })

  mean(counts) / Figure.count.truth(clubs) - 1.0
}

test "asking a club again once it has declined lowers the count, and recognizing it doesn't" {
  set_time_limit(120s)

  (draws, bias) = each((150, -0.05), (300, -0.08))
  expect (count_bias(draws, asks_again: true) - bias).abs() < 0.005
  expect count_bias(draws, asks_again: false).abs() < 0.005
}
