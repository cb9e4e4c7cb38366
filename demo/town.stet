// A made-up town that stands in for the real fieldwork. The survey never sees inside it.

import multiframe { Draw, Outcome, Report, SourceList }
import random

// `coverage` is the chance that the directory lists a club. Costs are in dollars.
table Directory | coverage: F64 | cost: Int {
  council       | 0.65          | 4
  library       | 0.45          | 6
  sports        | 0.25          | 15
}

// A club's position is its registration number.
pub type Town { clubs: List<Club> }

data Club { people: F64, listed_in: List<Directory> }

// Keeps only the clubs that some directory has, since no survey of these could find the others.
pub fn Town.new(edit rng: random.Rng) -> Town {
  clubs = List.filled_by(700, _ => Club {
    people: (30.0 * (0.6 * rng.normal()).exp()).ceil(),
    listed_in: Directory.all.filter(directory => rng.chance(directory.coverage)),
  })

  Town { clubs: clubs.filter(club => not club.listed_in.is_empty()) }
}

pub fn Town.directories(self) -> List<SourceList> {
  Directory.all.map(directory => {
    var entries = List<Text>()
    for number, club in @clubs {
      if club.listed_in.has(directory) { entries.push("{number}") }
    }

    SourceList { name: directory.name, entries, cost: directory.cost }
  })
}

// Now and then a club forgets the very directory that it was found in.
pub fn Town.contact(self, draw: Draw) -> Outcome {
  var report = @ask_carefully(draw.entry)
  if draw.id % 100 == 20 { report.lists.retain(list => list != draw.list) }
  :answered(report)
}

pub fn Town.ask_carefully(self, entry_or_member: Str) -> Report {
  number = entry_or_member.trim_prefix("club ").to_int() else panic("a club has a number")
  club = @clubs[number]
  Report {
    member: "club {number}",
    lists: club.listed_in.map(directory => "{directory.name}"),
    values: [club.people],
  }
}

pub fn Town.club_count(self) -> Int { @clubs.size }
pub fn Town.people(self) -> F64 { @clubs.sum(club => club.people) }
