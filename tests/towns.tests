// Made-up populations, whose true totals are known.
import multiframe { Draw, Outcome, SourceList, Survey }
import random
import ./helpers { answer }

// `lists` has a letter for each of the club's entries, as in "ab". One with no people has closed.
pub data Club { lists: Text, people: F64? }

pub table Coverage | chance: F64 {
  sparse           | 0.3
  half             | 0.5
  most             | 0.8
  nearly_all       | 0.95
  all_but_few      | 0.99
}

pub table Effort | draws: Int {
  least          | 2
  few            | 5
  several        | 10
  many           | 30
}

// Starts with 700 clubs, and keeps those that some list has. The lists a, b and so on take each
// club independently, with these chances.
pub fn town_by_chance(chances: [F64], seed: u64) -> List<Club> {
  var rng = random.new(seed), clubs = List<Club>()
  for _ in 0..700 {
    var lists = ""
    for at, chance in chances {
      if rng.chance(chance) { lists.push('a' + u8(at)) }
    }

    if lists != "" {
      clubs.push(Club { lists, people: 30.0 * (0.6 * rng.normal()).exp() })
    }
  }

  clubs
}

pub fn close_every(nth: Int, clubs: [Club]) -> List<Club> {
  List.filled_by(clubs.size, at => if at % nth == 0 {
    Club { ..clubs[at], people: none }
  } else {
    clubs[at]
  })
}

// Each list is named by a letter, and each entry starts with its club's position.
pub fn new_survey(clubs: [Club], letters: Str, budget: Int) -> Survey {
  lists = letters.char_list().map(letter => {
    var entries = List<Text>()
    for at, club in clubs {
      for again in 0..club.lists.count("{letter}") { entries.push("{at} {letter}{again}") }
    }

    SourceList { name: "{letter}", entries, cost: 1 }
  })

  Survey.new(lists, budget, ["people"])
}

// Draws, and has every club answer truthfully, but for the open ones that `decline`.
pub fn run_round(
  edit survey: Survey,
  clubs: [Club],
  counts: [Int],
  random_numbers: [F64],
  decline: [Int] = [],
) {
  for draw in survey.draw(counts, random_numbers) {
    at = club_at(draw)
    declines = clubs[at].people is not none and decline.has(at)
    survey.record(
      draw.id,
      if declines { :declined("club {at}") } else { truthful_outcome(clubs, at) },
    )
  }
}

pub fn club_at(draw: Draw) -> Size {
  Size(draw.entry.cut(' ').0.to_int() else panic("an entry starts with a number"))
}

pub fn truthful_outcome(clubs: [Club], at: Size) -> Outcome {
  people = clubs[at].people else return :ineligible
  answer("club {at}", clubs[at].lists.char_list().map(letter => "{letter}"), [people])
}
