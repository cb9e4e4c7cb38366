// Hartley's estimator: each list estimates its share of every domain that it's part of, and those
// estimates are added up. The lists are sampled independently, so their variances add up too.

import math
import ./sample { Domain, Figure, ListSample }
import ./shares { Shares }

// There's no standard error while some list has just one answer to stand for several entries.
pub data Estimate { value: F64, standard_error: F64? }

pub data WeightedDomain { domain: Domain, shares: Shares }
  where shares.parts.size == domain.lists.size

// Estimates a figure's total over some of the domains.
pub fn estimate_total(lists: [ListSample], domains: [WeightedDomain], figure: Figure) -> Estimate {
  var terms = lists.map(_ => List<F64>())
  for weighted in domains {
    for slot, list in weighted.domain.lists {
      share = F64(weighted.shares.parts[slot])
      for profile in weighted.domain.reached[slot] {
        // A member's value is spread over its entries in a list, since each could have been drawn.
        terms[list].push(share * figure.value_in(profile) / F64(profile.entries_in(list)))
      }
    }
  }

  var value = 0.0, variance: F64? = 0.0
  for at, list in lists {
    value += list.expansion() * math.sum(terms[at])
    variance = match (variance, list_variance(list, terms[at])) {
      (some(so_far), some(more)) => so_far + more
      else => none
    }
  }

  Estimate { value, standard_error: variance.map(total => total.sqrt()) }
}

// An answer that has no term counts as 0, since it's from outside these domains.
fn list_variance(list: ListSample, terms: [F64]) -> F64? {
  if list.is_census() { return 0.0 }
  if list.answered < 2 { return none }

  mean = math.sum(terms) / F64(list.answered)
  zeros = F64(list.answered - terms.size)
  squares = math.sum_of(terms, term => (term - mean).powi(2)) + zeros * mean.powi(2)
  list.variance_factor() * squares / F64(list.answered - 1)
}

pub fn Estimate.is_finite(self) -> Bool {
  @value.is_finite() and not (@standard_error is some(error) and not error.is_finite())
}
