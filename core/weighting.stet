// Chooses each domain's shares.

import ./sample { ListSample, Sample }
import ./shares { Shares }

pub type Weighting =
  // Minimizes the estimated variance of the total number of members.
  | best_for_count
  // Minimizes the estimated variance of this measure's total.
  | best_for(Text)
  // Favors the lists that were sampled most thoroughly, which suits the overlaps' own figures.
  | by_sampling_rate
  | even

pub fn even_shares(sample: Sample) -> List<Shares> {
  sample.domains.map(domain => Shares.new(domain.lists.map(_ => 1)))
}

// A list's estimate for a small domain has a variance in proportion to (N - n) / n, so its weight
// is the inverse of that. A census has no variance, and leaves nothing for lists that were sampled.
pub fn shares_by_sampling_rate(sample: Sample) -> List<Shares> {
  sample.domains.map(domain => {
    lists = domain.lists.map(list => sample.lists[list])
    if lists.any(list => list.is_census()) {
      return Shares.new(lists.map(list => if list.is_census() { 1 } else { 0 }))
    }

    Shares.in_proportion(lists.map(sampling_odds))
  })
}

fn sampling_odds(list: ListSample) -> F64 {
  F64(list.measured()) / F64(list.size - list.measured())
}
