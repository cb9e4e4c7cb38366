// Hartley's estimator: each list estimates its share of every domain that it's part of, and those
// estimates are added up. The lists are sampled independently, so their variances add up too.

import math
import ./profiles { Profile }
import ./sample { Domain, Figure, ListSample }
import ./shares { Share, Shares }

// There's no standard error while some list has just one answer to stand for several entries.
pub data Estimate { value: F64, standard_error: F64? }

pub data WeightedDomain { domain: Domain, shares: Shares }
  where shares.parts.size == domain.lists.size

// What each of a list's answers from this domain counts for: the list's share of the member's
// value.
spec fn WeightedDomain.terms(self, list: Int, figure: Figure) -> [F64] {
  range_list(0, @domain.lists.size).flat_map(slot => @slot_terms(slot, list, figure))
}

spec fn WeightedDomain.slot_terms(self, slot: Int, list: Int, figure: Figure) -> [F64] {
  if @domain.lists.get(slot) != list { return [] }
  (@domain.reached.get(slot) else []).map(
    profile => term(@shares.parts[slot], profile, list, figure)
  )
}

spec fn term(share: Share, profile: Profile, list: Int, figure: Figure) -> F64 {
  value = if figure is :measure(at) { profile.values.get(at) else 0.0 } else { 1.0 }
  F64(share) * value / F64(profile.lists.count(named => named == list))
}

// Estimates a figure's total over some of the domains.
pub fn estimate_total(lists: [ListSample], domains: [WeightedDomain], figure: Figure) -> Estimate {
  spec by_list =
    range_list(0, lists.size).map(list => domains.flat_map(each => each.terms(list, figure)))
  claim identical(result, expand(lists, by_list))

  var terms = lists.map(_ => List<F64>())
  for at, weighted in domains {
    invariant terms.size == lists.size
    invariant every list, found in terms {
      identical(found[..], domains[..at].flat_map(done => done.terms(list, figure)))
    }

    weighted.add_terms(figure, edit terms)
  }

  expand(lists, terms)
}

fn WeightedDomain.add_terms(self, figure: Figure, edit terms: [List<F64>]) {
  claim every list, found in terms {
    identical(found[..], (old terms)[list] + @terms(list, figure))
  }

  for slot, list in @domain.lists {
    invariant every other, found in terms {
      identical(
        found[..],
        (old terms)[other] + range_list(0, slot).flat_map(done => @slot_terms(done, other, figure)),
      )
    }

    share = F64(@shares.parts[slot])
    spec before = terms
    for at, profile in @domain.reached[slot] {
      invariant every other, found in terms {
        identical(
          found[..],
          before[other] + if other == list { @slot_terms(slot, list, figure)[..at] } else { [] },
        )
      }

      // A member's value is spread over its entries in a list, since each could have been drawn.
      terms[list].push(share * figure.value_in(profile) / F64(profile.entries_in(list)))
    }
  }
}

// Scales each list's terms up from its answers to all of its entries, and adds the lists together.
fn expand(lists: [ListSample], terms: [List<F64>]) -> Estimate {
  var value = 0.0, standard_error: F64? = 0.0
  for at, list in lists {
    value += list.expansion() * math.sum(terms[at])
    standard_error = match (standard_error, list_error(list, terms[at])) {
      (some(so_far), some(more)) => so_far.hypot(more)
      else => none
    }
  }

  Estimate { value, standard_error }
}

// The standard error of one list's part of a total. An answer that has no term counts as 0, since
// it's from outside these domains.
fn list_error(list: ListSample, terms: [F64]) -> F64? {
  if list.is_census() { return 0.0 }
  if not list.has_standard_error() { return none }

  // Terms are measured against the largest, so that their squares neither overflow nor vanish.
  var unit = 0.0
  for term in terms { unit = max(unit, term.abs()) }
  if unit == 0.0 { return 0.0 }

  // Unless some entries have closed and some members declined, the answers are a simple random
  // sample of the entries.
  is_simple = list.ineligible == 0 or list.declined == 0
  answers = if is_simple { list.answered } else { list.reported() }
  mean = math.sum_of(terms, term => term / unit) / F64(answers)
  zeros = F64(answers - terms.size)
  squares = math.sum_of(terms, term => (term / unit - mean).powi(2)) + zeros * mean.powi(2)
  variance = if is_simple {
    list.variance_factor(answers) * squares / F64(answers - 1)
  } else {
    two_phase_variance(list, mean, squares / F64(answers - 1))
  }

  unit * variance.sqrt()
}

// The screened draws are a sample of the entries, and the reports, whose terms have this mean and
// variance, are a sample of the draws that led to members. Each of those adds its own variance.
fn two_phase_variance(list: ListSample, mean: F64, variance: F64) -> F64 {
  screened = F64(list.screened())
  open = F64(list.reported() + list.declined)

  // These would be the screened draws' squared deviations, on average, had nobody declined. The
  // square of the reports' mean is too high by that mean's own variance.
  squared_mean = mean.powi(2) - variance * F64(list.declined) / (F64(list.reported()) * open)
  squares = (open - 1.0) * variance + open * F64(list.ineligible) / screened * squared_mean

  list.variance_factor(list.screened()) * squares / (screened - 1.0)
    + list.declining_factor() * variance
}

// Widens the `usual` standard error of these domains' count, to allow for one unlike answer that
// each list's sample missed. `most[i]` is the most that an answer from list i could count for.
pub fn cautious_error(
  usual: F64,
  lists: [ListSample],
  domains: [WeightedDomain],
  most: [F64],
) -> F64 {
  var terms = lists.map(_ => List<F64>())
  for weighted in domains { weighted.add_terms(:members, edit terms) }

  var allowance = 0.0
  for at, list in lists {
    if list.is_census() { continue }
    mean = math.sum(terms[at]) / F64(list.answered)
    farthest = max(mean, most[at] - mean)
    allowance += list.variance_factor(list.answered) * farthest.powi(2) / F64(list.answered - 1)
  }

  (usual * usual + allowance).sqrt()
}

pub fn Estimate.is_finite(self) -> Bool {
  @value.is_finite() and not (@standard_error is some(error) and not error.is_finite())
}
