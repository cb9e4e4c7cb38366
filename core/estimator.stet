// Hartley's estimator: each list estimates its share of every domain that it's part of, and those
// estimates are added up. The lists are sampled independently, so their variances add up too.

import math
import ./sample { Domain, Figure, ListSample, unseen_domain }
import ./shares { Shares }

// There's no standard error while some list has just one answer to stand for several entries.
pub data Estimate { value: F64, standard_error: F64? }

pub data WeightedDomain { domain: Domain, shares: Shares }
  where shares.parts.size == domain.lists.size

// The members that only this list has, where none was seen.
pub fn WeightedDomain.unseen(list: Size) -> WeightedDomain {
  WeightedDomain { domain: unseen_domain([list]), shares: Shares.new([1]) }
}

// A draw that reached a member, with its list's share of that member, and how many entries the
// member has in that list.
data Answer { share: F64, entries: F64, values: [F64] }

spec fn WeightedDomain.answers(self, list: Int) -> [Answer] {
  range_list(0, @domain.lists.size).flat_map(slot => @slot_answers(slot, list))
}

spec fn WeightedDomain.slot_answers(self, slot: Int, list: Int) -> [Answer] {
  if @domain.lists.get(slot) != list { return [] }
  (@domain.reached.get(slot) else []).map(profile => Answer {
    share: F64(@shares.parts[slot]),
    entries: F64(profile.lists.count(named => named == list)),
    values: profile.values,
  })
}

// What an answer counts for: its list's share of the member's value.
spec fn term(answer: Answer, figure: Figure) -> F64 {
  value = if figure is :measure(at) { answer.values.get(at) else 0.0 } else { 1.0 }
  answer.share * value / answer.entries
}

// The answers from a group of members, sorted by list once for all of the figures. `most[i]` is the
// most that an answer from `lists[i]` could add to their count.
pub type Group {
  lists: List<ListSample>,
  answers: List<List<Answer>>,
  most: List<F64>,
  has_errors: Bool,
  pub readonly seen: Int,
}

// Everyone in these domains.
pub fn Group.of_all(lists: [ListSample], domains: [WeightedDomain], has_errors: Bool) -> Group {
  claim result.lists == lists and result.answers.size == lists.size
  claim every list, found in result.answers {
    identical(found[..], domains.flat_map(each => each.answers(list)))
  }

  var answers = lists.map(_ => List<Answer>())
  for at, weighted in domains {
    invariant answers.size == lists.size

    // Each list has its answers from the domains so far, and the inner loop adds this one's.
    invariant every list, found in answers {
      identical(found[..], domains[..at].flat_map(done => done.answers(list)))
    }

    spec before = answers
    for slot, list in weighted.domain.lists {
      invariant every other, found in answers {
        identical(
          found[..],
          before[other] + range_list(0, slot).flat_map(done => weighted.slot_answers(done, other)),
        )
      }

      answers[list] += weighted.answers_at(slot)
    }
  }

  Group {
    lists,
    answers,
    most: lists.map(_ => 1.0),
    has_errors,
    seen: domains.sum(weighted => weighted.domain.seen),
  }
}

// One domain. The other lists add nothing to it, and there may be hundreds, so they're left out.
pub fn Group.of_one(lists: [ListSample], weighted: WeightedDomain, has_errors: Bool) -> Group {
  claim result.lists == weighted.domain.lists.map(list => lists[list])
  claim result.answers.size == weighted.domain.lists.size
  claim every slot, found in result.answers {
    identical(found[..], weighted.slot_answers(slot, weighted.domain.lists[slot]))
  }

  var answers = List<List<Answer>>()
  for slot in 0..weighted.domain.lists.size { answers.push(weighted.answers_at(slot)) }
  Group {
    lists: weighted.domain.lists.map(list => lists[list]),
    answers,
    most: weighted.shares.parts.map(share => F64(share)),
    has_errors,
    seen: weighted.domain.seen,
  }
}

fn WeightedDomain.answers_at(self, slot: Size) -> List<Answer> {
  require slot < @domain.lists.size

  claim identical(result[..], @slot_answers(slot, @domain.lists[slot]))

  list = @domain.lists[slot]
  share = F64(@shares.parts[slot])
  var answers = List<Answer>()
  for profile in @domain.reached[slot] {
    answers.push(Answer { share, entries: F64(profile.entries_in(list)), values: profile.values })
  }

  answers
}

// Estimates a figure's total over the group.
pub fn Group.estimate(self, figure: Figure) -> Estimate {
  spec by_list = @answers.map(answers => answers[..].map(answer => term(answer, figure)))
  claim identical(result, expand(@lists, by_list, @has_errors))

  expand(@lists, @terms(figure), @has_errors)
}

// A member's value is spread over its entries in a list, since each could have been drawn.
fn Group.terms(self, figure: Figure) -> List<List<F64>> {
  @answers.map(
    answers => answers.map(answer => answer.share * figure.value_in(answer.values) / answer.entries)
  )
}

// Scales each list's terms up from its answers to all of its entries, and adds the lists together.
fn expand(lists: [ListSample], terms: [List<F64>], has_errors: Bool) -> Estimate {
  var value = 0.0, error = 0.0
  for at, list in lists {
    if terms[at].is_empty() { continue }
    value += list.expansion() * math.sum(terms[at])
    if has_errors { error = error.hypot(list_error(list, terms[at])) }
  }

  Estimate { value, standard_error: if has_errors { error } else { none } }
}

// The standard error of one list's part of a total. A stand-in that has no term counts as 0, since
// it's ineligible or from outside the group.
fn list_error(list: ListSample, terms: [F64]) -> F64 {
  require list.has_standard_error()

  if list.is_census() { return 0.0 }

  // Terms are measured against the largest, so that their squares neither overflow nor vanish.
  var unit = 0.0
  for term in terms { unit = max(unit, term.abs()) }
  if unit == 0.0 { return 0.0 }

  stand_ins = list.stand_ins()
  mean = math.sum_of(terms, term => term / unit) / F64(stand_ins)
  zeros = F64(stand_ins - terms.size)
  squares = math.sum_of(terms, term => (term / unit - mean).powi(2)) + zeros * mean.powi(2)

  // If nobody declined or nothing has closed, the stand-ins are a simple random sample of the
  // entries. The formula for two phases can't serve there. It needs two answered draws, which the
  // first kind of list may lack. In the second it would round differently, and a declined draw has
  // to count exactly as one with no answer does.
  variance = if list.declined == 0 or list.ineligible == 0 {
    list.variance_factor(stand_ins) * squares / F64(stand_ins - 1)
  } else {
    two_phase_variance(list, mean, squares / F64(stand_ins - 1))
  }

  unit * variance.sqrt()
}

// The screened draws are a sample of the entries, and the answered ones, whose terms have this mean
// and variance, are a sample of the eligible ones. Each of those adds its own variance.
fn two_phase_variance(list: ListSample, mean: F64, variance: F64) -> F64 {
  screened = F64(list.screened())
  eligible = F64(list.eligible())

  // These would be the screened draws' squared deviations, on average, had nobody declined. The
  // square of the answers' mean is too high by that mean's own variance.
  squared_mean = mean.powi(2) - variance * F64(list.declined) / (F64(list.answered) * eligible)
  squares = (eligible - 1.0) * variance + eligible * F64(list.ineligible) / screened * squared_mean

  list.variance_factor(list.screened()) * squares / (screened - 1.0)
    + list.declining_factor() * variance
}

// Widens the `usual` standard error of the group's count, to allow for one unlike answer that each
// list's sample missed.
pub fn Group.cautious_error(self, usual: F64) -> F64 {
  terms = @terms(:members)
  var allowance = 0.0
  for at, list in @lists {
    if list.is_census() { continue }
    measured = list.measured()
    mean = math.sum(terms[at]) / F64(measured)
    farthest = max(mean, @most[at] - mean)
    allowance += list.variance_factor(measured) * farthest.powi(2) / F64(measured - 1)
  }

  (usual * usual + allowance).sqrt()
}

pub fn Estimate.is_finite(self) -> Bool {
  @value.is_finite() and not (@standard_error is some(error) and not error.is_finite())
}
