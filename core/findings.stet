// What a survey found, in terms of the caller's names.

import ./estimator { Estimate, WeightedDomain, estimate_total }
import ./problem { Problem }
import ./sample { ListSample }
import ./shares { Share }

// `overlaps` and `only_in` have no members in common, and together they make up `total`.
pub data Findings {
  // Everyone who is in at least one list.
  total: Totals,

  // Each combination of two or more lists that a contacted member is in.
  overlaps: List<Overlap>,

  // What each list contributes that all the others miss.
  only_in: Map<Text, Totals>,
}

// Estimates for a group of members, of whom `seen` were contacted.
pub data Totals { seen: Int, members: Estimate, measures: Map<Text, Estimate> }

// The members that are in all of these lists and in no other. `shares[i]` is the weight that was
// given to what the draws from `lists[i]` found.
pub type Overlap {
  pub readonly lists: List<Text>,
  pub readonly shares: List<Share>,
  pub readonly totals: Totals,
}
  claim @shares.size == @lists.size
  claim @shares.sum() == 1
  claim every share in @shares { share >= 0 }

pub Overlap is Equal

pub fn summarize(
  list_names: [Text],
  measures: [Text],
  lists: [ListSample],
  domains: [WeightedDomain],
) -> Findings fails Problem {
  var only_in = Map<Text, Totals>(), overlaps = List<Overlap>()
  for name in list_names { only_in[name] = totals_over([], lists, measures) }
  for at, weighted in domains {
    totals = totals_over(domains[at..at + 1], lists, measures)
    names = weighted.domain.lists.map(list => list_names[list])
    if names is [name] {
      only_in[name] = totals
    } else {
      overlaps.push(Overlap { lists: names, shares: weighted.shares.parts, totals })
    }
  }

  Findings { total: totals_over(domains, lists, measures), overlaps, only_in }
}

fn totals_over(domains: [WeightedDomain], lists: [ListSample], measures: [Text]) -> Totals
    fails Problem {
  var estimates = Map<Text, Estimate>()
  for at, measure in measures {
    estimate = estimate_total(lists, domains, :measure(at))
    if not estimate.is_finite() { fail :values_too_large(measure) }
    estimates[measure] = estimate
  }

  Totals {
    seen: domains.sum(weighted => weighted.domain.seen),
    members: estimate_total(lists, domains, :members),
    measures: estimates,
  }
}
