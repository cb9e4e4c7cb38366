// Predicts the variance of one figure's total, for any shares.

import ../sample { ListSample }
import ../shares { Shares }
import ./imagined { Imagined }
import ./pool { Pool, PooledDomain }

// Values that are all the same can show a variance of this fraction of their square.
const rounding_noise = 1e-12

pub data VarianceModel { lists: List<ListModel>, domains: List<PooledDomain> }

// `entries`, `eligible` and `total` are as in a pool, but include the imagined members. Only
// `total` changes, as the shares do.
pub data ListModel {
  variance_factor: F64,
  declining_factor: F64,
  entries: F64,
  eligible: F64,
  total: F64,
  imagined_squares: F64,
}

// Starts with the pool's shares. `known[i]` is how many entries list i is taken to have, apart from
// the imagined ones.
pub fn VarianceModel.new(
  samples: [ListSample],
  take pool: Pool,
  known: [F64],
  imagined: [Imagined],
) -> VarianceModel {
  lists = List.filled_by(samples.size, at => ListModel {
    variance_factor: samples[at].variance_factor(samples[at].screened()),
    declining_factor: samples[at].declining_factor(),
    entries: known[at] + imagined[at].entries,
    eligible: pool.lists[at].eligible + imagined[at].eligible,
    total: pool.lists[at].total + imagined[at].total,
    imagined_squares: imagined[at].squares,
  })

  VarianceModel { lists, domains: pool.domains }
}

pub fn VarianceModel.shares(self) -> List<Shares> {
  @domains.map(domain => Shares.in_proportion(domain.parts.map(part => part.share)))
}

// Changes one list's share of a domain, and that list's total with it.
pub fn set_share(edit domain: PooledDomain, slot: Size, share: F64, edit lists: [ListModel]) {
  edit part = domain.parts[slot]
  lists[part.list].total += (share - part.share) * domain.total
  part.share = share
}

// Gives every share the places that a Share has.
pub fn VarianceModel.round_shares(edit self) {
  for at, shares in @shares() {
    for slot, share in shares.parts { set_share(edit @domains[at], slot, F64(share), edit @lists) }
  }
}

// For each list, the variance among its entries' weighted values, in the pool's unit.
pub fn VarianceModel.entry_variances(self) -> List<F64> {
  var squares = @lists.map(list => list.imagined_squares)
  for domain in @domains {
    for part in domain.parts { squares[part.list] += part.share.powi(2) * part.squares }
  }

  List.filled_by(@lists.size, at => {
    list = @lists[at]
    if list.entries == 0.0 { return 0.0 }

    mean_square = squares[at] / list.entries
    variance = mean_square - (list.total / list.entries).powi(2)
    if variance <= rounding_noise * mean_square { 0.0 } else { variance }
  })
}

// A list adds of_squares × squares − of_total × total² to the variance, where `squares` sums the
// squares of its entries' weighted values.
pub data Coefficients { of_squares: F64, of_total: F64 }

// Drawing varies among all of a list's entries, and declining among the eligible ones.
pub fn ListModel.coefficients(self) -> Coefficients {
  drawing = @variance_factor / @entries
  if @eligible == 0.0 {
    return Coefficients { of_squares: drawing, of_total: drawing / @entries }
  }

  declining = @declining_factor / @eligible
  Coefficients {
    of_squares: drawing + declining,
    of_total: drawing / @entries + declining / @eligible,
  }
}
