// Works out every figure again, from the answers and the shares that were reported, and nothing
// else.
import multiframe { Findings, Totals }
import ./helpers { every_weighting, expect_count, expect_estimate }
import ./towns { Club, club_at, new_survey, truthful_outcome }

const names: List<Text> = ["a", "b", "c"]

type Times = Int where 0 <= it <= 2
data Listing { entries: [Times; 3], people: i8? }

// One draw that found a club open or closed, with the club's position.
data Answer { list: Text, at: Size, club: Club, has_declined: Bool = false }

// The lists that have a club, each named once.
fn domain_of(club: Club) -> List<Text> { names.filter(name => club.lists.contains(name)) }

fn reported_share(findings: Findings, domain: [Text], list: Text) -> F64 {
  if domain.size == 1 { return 1.0 }
  overlap = findings.overlaps.first_where(found => found.lists == domain)
    else panic("an overlap that was seen is reported")
  F64(overlap.shares[domain.find(list) else panic("a club is in the list that led to it")])
}

// The textbook estimate from independent samples, as (total, variance). Each is a double sample:
// the draws tell open from closed, and the answers are a sample of the open. The variance is Rao's.
fn by_hand(clubs: [Club], answers: [Answer], worth: fn(Answer) -> F64) -> (F64, F64) {
  var total = 0.0, variance = 0.0
  for name in names {
    own = answers.filter(each => each.list == name)
    open = own.filter(each => each.club.people is not none)
    terms = open.filter(each => not each.has_declined).map(each => worth(each))
    if open.is_empty() { continue }

    size = F64(clubs.sum(club => club.lists.count(name)))
    (n, m, a) = (F64(own.size), F64(open.size), F64(terms.size))
    mean = terms.sum() / a
    spread = if a == 1.0 { 0.0 } else { terms.sum(term => (term - mean).powi(2)) / (a - 1.0) }
    within = ((m - 1.0) / (n - 1.0) - (a - 1.0) / (size - 1.0)) * m / n * spread / a
    between = m / n * (1.0 - m / n) * mean * mean
    total += size * m / n * mean
    variance += size * (size - 1.0) * within + size * (size - n) / (n - 1.0) * between
  }

  (total, variance)
}

// What the cautious error adds to a count's variance, for the answers that the samples missed.
fn allowance(domain: [Text], findings: Findings, clubs: [Club], answers: [Answer]) -> F64 {
  names.filter(name => domain.is_empty() or domain.has(name)).sum(name => {
    counts = answers
      .filter(each => each.list == name and not each.has_declined)
      .map(each => weight(each, domain, findings))
    size = F64(clubs.sum(club => club.lists.count(name)))
    n = F64(counts.size)
    m = counts.sum() / n
    most = if domain.size > 1 { reported_share(findings, domain, name) } else { 1.0 }
    size * (size - n) * max(m, most - m).powi(2) / (n * (n - 1.0))
  })
}

// Checks the totals for the clubs in one domain, or in all of them if `domain` is empty.
fn expect_totals(
  totals: Totals,
  domain: [Text],
  findings: Findings,
  clubs: [Club],
  answers: [Answer],
) {
  expect totals.seen
    == Set.of(answers.filter(each => is_counted(each, domain)).map(each => each.at)).size
  (count, count_variance) = by_hand(clubs, answers, each => weight(each, domain, findings))
  cautious_variance = count_variance + allowance(domain, findings, clubs, answers)
  expect_count(totals, count, count_variance, cautious_variance)

  (people, people_variance) =
    by_hand(clubs, answers, each => weight(each, domain, findings) * (each.club.people else 0.0))
  expect_estimate(totals.measures["people"], people, people_variance)
}

fn is_counted(each: Answer, domain: [Text]) -> Bool {
  each.club.people is not none
    and not each.has_declined
    and (domain.is_empty() or domain_of(each.club) == domain)
}

fn weight(each: Answer, domain: [Text], findings: Findings) -> F64 {
  if not is_counted(each, domain) { return 0.0 }
  reported_share(findings, domain_of(each.club), each.list) / F64(each.club.lists.count(each.list))
}

type Pick = Int where 0 <= it < 16

test "every figure follows from the answers and the shares that were reported" (
  listings: [Listing; 12],
  picks: [Pick; 72],
  efforts: [Pick; 3],
  is_silent: [Bool; 72],
  reluctant: [Pick],
) {
  // Four more clubs make sure that each list can give two answers.
  clubs = listings[..].map(it => Club {
    lists: "a".repeat(it.entries[0]) + "b".repeat(it.entries[1]) + "c".repeat(it.entries[2]),
    people: it.people.map(people => F64(people)),
  }) + ["abc", "ab", "bc", "ac"].map(lists => Club { lists, people: 9.0 })[..]

  counts = List.filled_by(
    3,
    list => min(2 + efforts[list], clubs.sum(club => club.lists.count(names[list]))),
  )
  var survey = new_survey(clubs, "abc", counts.sum()), answers = List<Answer>()
  for draw in survey.draw(counts, picks[..].map(pick => F64(pick) / 16.0)) {
    earlier = answers.filter(each => each.list == draw.list)
    if is_silent[draw.id] and earlier.size >= 2 {
      survey.record(draw.id, :no_answer)
      continue
    }

    at = club_at(draw)
    has_declined = reluctant.has(at)
      and clubs[at].people is not none
      and earlier.count(each => each.club.people is not none) >= 2
    survey.record(
      draw.id,
      if has_declined { :declined("club {at}") } else { truthful_outcome(clubs, at) },
    )
    answers.push(Answer { list: draw.list, at, club: clubs[at], has_declined })
  }

  // A club that reported at any draw has answered at all of them.
  heard_from = answers.filter(each => not each.has_declined).map(each => each.at)
  for edit each in answers { each.has_declined = not heard_from.has(each.at) }

  for weighting in every_weighting() {
    findings = survey.estimate(weighting)
    expect_totals(findings.total, [], findings, clubs, answers)
    for name in names {
      expect_totals(findings.only_in[name], [name], findings, clubs, answers)
    }

    for overlap in findings.overlaps {
      expect overlap.totals.seen > 0
      expect findings.overlaps.count(other => other.lists == overlap.lists) == 1
      expect_totals(overlap.totals, overlap.lists, findings, clubs, answers)
    }
  }
}
