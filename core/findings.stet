// What a survey found, in terms of the caller's names.

import ./estimator { Estimate, Group, WeightedDomain }
import ./problem { Problem }
import ./sample { ListSample }
import ./shares { Share }

// `overlaps` and `only_in` have no members in common, and together they make up `total`.
pub data Findings {
  // Everyone who is in at least one list.
  total: Totals,

  // Each combination of two or more lists that a contacted member is in.
  overlaps: List<Overlap>,

  // What each list contributes that all the others miss.
  only_in: Map<Text, Totals>,
}

// Estimates for a group of members, of whom `seen` were contacted.
pub data Totals {
  seen: Int,
  members: Estimate,

  // A standard error for `members` that allows for one unlike answer that each list's sample
  // missed. It's absent just when the usual one is.
  cautious_count_error: F64?,

  measures: Map<Text, Estimate>,
}

// The members that are in all of these lists and in no other. `shares[i]` is the weight that was
// given to what the draws from `lists[i]` found.
pub type Overlap {
  pub readonly lists: List<Text>,
  pub readonly shares: List<Share>,
  pub readonly totals: Totals,
}
  claim @shares.size == @lists.size
  claim @shares.sum() == 1
  claim every share in @shares { share >= 0 }

pub Overlap is Equal

// Whether the shares that each overlap reports are the ones that weighted both its own totals and
// the grand total.
pub spec fn reports_true_shares(
  findings: Findings,
  domains: [WeightedDomain],
  lists: [ListSample],
  list_names: [Text],
  measures: [Text],
) -> Bool {
  findings.total.come_from(Group.of_all(lists, domains, have_errors(lists)), measures)
    and are_overlaps_of(findings.overlaps, domains, lists, list_names, measures)
}

spec fn are_overlaps_of(
  overlaps: [Overlap],
  domains: [WeightedDomain],
  lists: [ListSample],
  list_names: [Text],
  measures: [Text],
) -> Bool {
  shared = domains.filter(weighted => weighted.domain.lists.size != 1)
  overlaps.size == shared.size and every at, overlap in overlaps {
    overlap.shares == shared[at].shares.parts
      and overlap.lists == shared[at].domain.lists.map(list => list_names.get(list) else "")
      and overlap.totals.come_from(Group.of_one(lists, shared[at], have_errors(lists)), measures)
  }
}

// Whether each figure is the estimate for this group, with its shares.
spec fn Totals.come_from(self, group: Group, measures: [Text]) -> Bool {
  identical(@members, group.estimate(:members)) and every at, measure in measures {
    @measures.get(measure) is some(estimate) and identical(estimate, group.estimate(:measure(at)))
  }
}

// One list without a standard error leaves every figure without one, even those that it's no part
// of.
fn have_errors(lists: [ListSample]) -> Bool { lists.all(list => list.has_standard_error()) }

pub fn summarize(
  list_names: [Text],
  measures: [Text],
  lists: [ListSample],
  domains: [WeightedDomain],
) -> Findings fails Problem {
  proved require measures.all_distinct(measure => measure)
  claim succeeds or fails :values_too_large(_)
  claim if succeeds {
    reports_true_shares(result, domains, lists, list_names, measures)
  }

  has_errors = have_errors(lists)
  var only_in = Map<Text, Totals>(), overlaps = List<Overlap>()
  for list, name in list_names {
    unseen = WeightedDomain.unseen(list)
    only_in[name] = totals_over(Group.of_one(lists, unseen, has_errors), measures)
  }

  for at, weighted in domains {
    invariant are_overlaps_of(overlaps, domains[..at], lists, list_names, measures)

    totals = totals_over(Group.of_one(lists, weighted, has_errors), measures)
    names = weighted.domain.lists.map(list => list_names[list])
    if names is [name] {
      only_in[name] = totals
    } else {
      overlaps.push(Overlap { lists: names, shares: weighted.shares.parts, totals })
    }
  }

  total = totals_over(Group.of_all(lists, domains, has_errors), measures)
  Findings { total, overlaps, only_in }
}

fn totals_over(group: Group, measures: [Text]) -> Totals fails Problem {
  proved require measures.all_distinct(measure => measure)
  claim succeeds or fails :values_too_large(_)
  claim if succeeds { result.come_from(group, measures) }

  var estimates = Map<Text, Estimate>()
  estimates.reserve(measures.size)
  for at, measure in measures {
    estimate = group.estimate(:measure(at))
    if not estimate.is_finite() { fail :values_too_large(measure) }
    estimates[measure] = estimate
  }

  members = group.estimate(:members)
  Totals {
    seen: group.seen,
    members,
    cautious_count_error: members.standard_error.map(usual => group.cautious_error(usual)),
    measures: estimates,
  }
}
