// Pools all that was seen of each domain, whichever list led to it. Going by each list's own sample
// would be simpler, but a list whose sample happened to miss an overlap would look certain that
// it's empty, get all of its share, and drag the total down.

import ../sample { Domain, Figure, Sample }
import ../shares { Shares }
import ../weighting { shares_by_sampling_rate }

// What the answers say of one figure, in a unit of the pool's own. The shares go by sampling rate.
pub data Pool { lists: List<PooledList>, domains: List<PooledDomain> }

// `eligible` is the list's entries in the domains, and `entries` adds those that its own draws show
// to have closed. That's an estimate, although the true number is known, so that no variance comes
// out negative. `total` is the part of the figure that the shares give to the list.
pub data PooledList { entries: F64, eligible: F64 = 0.0, total: F64 = 0.0 }

pub data PooledDomain { total: F64, parts: List<Part> }

// One list's share of a domain, the domain's entries in that list, and the sum of their squared
// values.
pub data Part { list: Size, share: F64, entries: F64 = 0.0, squares: F64 = 0.0 }

pub fn Pool.of(sample: Sample, figure: Figure) -> Pool {
  var lists = sample.lists.map(list => PooledList {
    entries: F64(list.ineligible) * list.entries_per(list.screened()),
  })

  var domains = List<PooledDomain>()
  unit = working_unit(sample, figure)
  for at, shares in shares_by_sampling_rate(sample) {
    domain = pool_domain(sample, sample.domains[at], shares, figure, unit)
    for part in domain.parts {
      lists[part.list].entries += part.entries
      lists[part.list].eligible += part.entries
      lists[part.list].total += part.share * domain.total
    }

    domains.push(domain)
  }

  Pool { lists, domains }
}

// Each list's entries, with no allowance for closed ones that its draws missed.
pub fn Pool.entries_as_found(self) -> List<F64> { @lists.map(list => list.entries) }

// Values are measured against the largest, so that their squares neither overflow nor vanish.
fn working_unit(sample: Sample, figure: Figure) -> F64 {
  var largest = 0.0
  for domain in sample.domains {
    for profiles in domain.reached {
      for profile in profiles {
        largest = max(largest, figure.value_in(profile.values).abs())
      }
    }
  }

  if largest > 0.0 { largest } else { 1.0 }
}

fn pool_domain(
  sample: Sample,
  domain: Domain,
  shares: Shares,
  figure: Figure,
  unit: F64,
) -> PooledDomain {
  var total = 0.0
  var parts = List.filled_by(domain.lists.size, slot => Part {
    list: domain.lists[slot],
    share: F64(shares.parts[slot]),
  })

  for slot, list in domain.lists {
    weight = parts[slot].share * sample.lists[list].expansion()
    for profile in domain.reached[slot] {
      members = weight / F64(profile.entries_in(list))
      value = figure.value_in(profile.values) / unit
      total += members * value
      for edit part in parts {
        entries = F64(profile.entries_in(part.list))
        part.entries += members * entries
        part.squares += members * value.powi(2) / entries
      }
    }
  }

  PooledDomain { total, parts }
}
