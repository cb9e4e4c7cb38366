// Nobody is counted double, or left out: on average, and in a census, the estimates are the truth.
import multiframe { Estimate, Findings, Survey, Totals, Weighting }
import ./helpers { answer, draw_in_order, every_weighting, is_near, numbered }
import ./towns { Club, new_survey, run_round }
import ./trials { Figure, mean }

// The lists a, b and c have 5, 4 and 3 entries.
const village: List<Club> = [
  Club { lists: "a", people: 3.0 },
  Club { lists: "aab", people: 20.0 },
  Club { lists: "abc", people: 7.0 },
  Club { lists: "ac", people: 45.0 },
  Club { lists: "b", people: 11.0 },
  Club { lists: "b", people: none },
  Club { lists: "c", people: 100.0 },
]

// For each pair of entries, the random numbers that draw it.
fn every_pair(size: Int) -> List<List<F64>> {
  var pairs = List<List<F64>>()
  for second in 1..size {
    for first in 0..second {
      pairs.push([(F64(first) + 0.5) / F64(size), (F64(second) - 0.5) / F64(size - 1)])
    }
  }

  pairs
}

fn every_possible_survey(weighting: Weighting) -> List<Findings> {
  var all = List<Findings>()
  for from_a in every_pair(5) {
    for from_b in every_pair(4) {
      for from_c in every_pair(3) {
        var survey = new_survey(village, "abc", 6)
        run_round(edit survey, village, [2, 2, 2], from_a + from_b + from_c)
        all.push(survey.estimate(weighting))
      }
    }
  }

  all
}

// An overlap that wasn't seen is estimated to be empty.
fn estimate_for(lists: Str, figure: Figure, findings: Findings) -> Estimate {
  if lists == "any" { return figure.estimate_in(findings.total) }
  if lists.size == 1 { return figure.estimate_in(findings.only_in[lists]) }
  overlap = findings.overlaps.first_where(found => found.lists.join("") == lists)
    else return Estimate { value: 0.0, standard_error: 0.0 }
  figure.estimate_in(overlap.totals)
}

// `by_sample` has an estimate for each way that a sample's members could decline. The samples are
// equally likely, but have more or fewer such ways, so each one's ways are averaged first.
fn expect_unbiased(by_sample: [List<Estimate>], truth: F64) {
  var value = 0.0, actual = 0.0, reported = 0.0
  for ways in by_sample {
    value += mean(ways.map(estimate => estimate.value))
    actual += mean(ways.map(estimate => (estimate.value - truth).powi(2)))
    reported += mean(
      ways.map(estimate => (estimate.standard_error else panic("two answered")).powi(2))
    )
  }

  expect is_near(value / F64(by_sample.size), truth) and is_near(reported, actual)
}

test "over all possible samples, each estimate and its variance average out to the truth" {
  all = every_possible_survey(each(:even, :by_sampling_rate))
  for (lists, members, people) in [
    ("any", 6.0, 186.0),
    ("a", 1.0, 3.0),
    ("b", 1.0, 11.0),
    ("c", 1.0, 100.0),
    ("ab", 1.0, 20.0),
    ("ac", 1.0, 45.0),
    ("bc", 0.0, 0.0),
    ("abc", 1.0, 7.0),
  ] {
    for (figure, truth) in [(Figure.count, members), (Figure.people, people)] {
      expect_unbiased(all.map<List<Estimate>>(found => [estimate_for(lists, figure, found)]), truth)
    }
  }
}

type Times = Int where 0 <= it <= 2
data Listing { a: Times, b: Times, c: Times, people: i16? }

test "a census counts every listed club once, whatever the weighting" (listings: [Listing]) {
  clubs = listings.map(it => Club {
    lists: "a".repeat(it.a) + "b".repeat(it.b) + "c".repeat(it.c),
    people: it.people.map(people => F64(people)),
  })

  counts = [listings.sum(it => it.a), listings.sum(it => it.b), listings.sum(it => it.c)]
  var survey = new_survey(clubs, "abc", counts.sum())
  run_round(edit survey, clubs, counts, List.filled(counts.sum(), 0.5))

  sizes = clubs.filter(club => club.lists != "").filter_map(club => club.people)
  for weighting in every_weighting() {
    total = survey.estimate(weighting).total
    expect total.seen == sizes.size
    expect is_near(total.members.value, F64(sizes.size)) and total.members.standard_error == 0.0
    expect is_near(total.measures["people"].value, sizes.sum())
  }
}

// Every way to choose this many of the items.
fn choices(items: [Int], count: Int) -> List<List<Int>> {
  if count == 0 { return [[]] }
  var all = List<List<Int>>()
  for at, item in items {
    for earlier in choices(items[..at], count - 1) { all.push(earlier + [item][..]) }
  }

  all
}

// An entry of the list a. Its club may be in b too.
data Entry { people: i8?, is_shared: Bool }

// What only a adds, if these of its entries are drawn, and of those that are open, these answer.
fn only_in_a(entries: [Entry], drawn: [Int], answering: [Int]) -> Totals {
  var survey = Survey.new([numbered("a", entries.size, 1), numbered("b", 20, 1)], 20, ["people"])
  _ = draw_in_order(edit survey, [drawn.size, 2])
  for id, at in drawn {
    lists: List<Text> = if entries[at].is_shared { ["a", "b"] } else { ["a"] }
    survey.record(id, match entries[at].people {
      none => :ineligible
      some(people) if answering.has(at) => answer("club {at}", lists, [F64(people)])
      some(_) => :declined("club {at}")
    })
  }

  for draw in survey.waiting() { survey.record(draw.id, answer(draw.entry, ["b"], [1.0])) }
  survey.estimate(:even).only_in["a"]
}

type Draws = Int where 2 <= it <= 6

test "whoever is drawn and whoever declines, an estimate and its variance average out to the truth" (
  entries: [Entry; 6],
  draws: Draws,
  most_answers: Draws,
) {
  by_sample = choices([0, 1, 2, 3, 4, 5], draws).map(drawn => {
    open = drawn.filter(at => entries[at].people is not none)
    choices(open, min(most_answers, open.size))
      .map(answering => only_in_a(entries, drawn, answering))
  })

  own = entries.filter(entry => not entry.is_shared).filter_map(entry => entry.people)
  for (figure, truth) in [(Figure.count, F64(own.size)), (Figure.people, own.sum(it => F64(it)))] {
    expect_unbiased(by_sample.map(ways => ways.map(totals => figure.estimate_in(totals))), truth)
  }
}
