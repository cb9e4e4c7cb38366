// Made-up populations, whose true totals are known.
import multiframe { Draw, Outcome, SourceList, Survey }
import ./helpers { answer }

// `lists` has a letter for each of the club's entries, as in "ab". One with no people has closed.
pub data Club { lists: Text, people: F64? }

// Each list is named by a letter, and each entry starts with its club's position.
pub fn new_survey(clubs: [Club], letters: Str, budget: Int) -> Survey {
  lists = letters.char_list().map(letter => {
    var entries = List<Text>()
    for at, club in clubs {
      for again in 0..club.lists.count("{letter}") { entries.push("{at} {letter}{again}") }
    }

    SourceList { name: "{letter}", entries, cost: 1 }
  })

  Survey.new(lists, budget, ["people"])
}

// Draws, and has every club answer truthfully.
pub fn run_round(edit survey: Survey, clubs: [Club], counts: [Int], random_numbers: [F64]) {
  for draw in survey.draw(counts, random_numbers) {
    survey.record(draw.id, truthful_outcome(clubs, club_at(draw)))
  }
}

pub fn club_at(draw: Draw) -> Size {
  Size(draw.entry.cut(' ').0.to_int() else panic("an entry starts with a number"))
}

pub fn truthful_outcome(clubs: [Club], at: Size) -> Outcome {
  people = clubs[at].people else return :ineligible
  answer("club {at}", clubs[at].lists.char_list().map(letter => "{letter}"), [people])
}
