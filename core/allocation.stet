// Divides an amount of money among the lists.
//
// n draws from a list of N entries add N² S² / n to the variance of a total, less a constant, where
// S² is the variance among its entries. Buying the best draw for its price, one at a time, brings
// n close to Neyman's optimum, which is in proportion to N S / √cost, and copes with whole numbers,
// earlier rounds and lists that run out.

import ./ledger { Money }

// `taken` counts the list's sample so far, and `left` the entries that can still be drawn.
pub data Stratum { size: Size, taken: Size, left: Size, cost: Money, variance: F64 }

// What it costs to give every list a first draw, without which there can be no totals.
pub fn least_amount(strata: [Stratum]) -> Int {
  strata.sum(stratum => if stratum.taken == 0 and stratum.left > 0 { stratum.cost } else { 0 })
}

// Whether the list could give a draw, and would have none even with this many more.
pub spec fn Stratum.lacks_first_draw(self, more: Int) -> Bool { @left > 0 and @taken + more == 0 }

// What has to be kept back for a list's first draw.
spec fn reserve(strata: [Stratum], counts: [Int], list: Int) -> Int {
  stratum = strata.get(list) else return 0
  if stratum.lacks_first_draw(counts.get(list) else 0) { stratum.cost } else { 0 }
}

spec fn total_reserve(strata: [Stratum], counts: [Int]) -> Int {
  range_list(0, strata.size).sum(list => reserve(strata, counts, list))
}

pub spec fn cost_of_plan(strata: [Stratum], counts: [Int]) -> Int {
  range_list(0, counts.size)
    .sum(list => (counts.get(list) else 0) * (strata.get(list)?.cost else 0))
}

// Returns how many more entries to draw from each list.
pub fn allocate(strata: [Stratum], amount: Money) -> List<Int> {
  claim result.size == strata.size
  claim every list, stratum in strata { 0 <= result[list] <= stratum.left }
  claim cost_of_plan(strata, result) <= amount

  // Money is only kept if it can't buy another draw.
  claim every list, stratum in strata {
    result[list] == stratum.left or cost_of_plan(strata, result) + stratum.cost > amount
  }

  // Every list gets its first draw, if the amount covers them all.
  claim if amount >= least_amount(strata) {
    every list, stratum in strata { not stratum.lacks_first_draw(result[list]) }
  }

  var counts = List.filled(strata.size, 0), unspent = amount
  while best_buy(strata, counts, unspent) is some(list) {
    invariant unspent == amount - cost_of_plan(strata, counts) and unspent >= 0
    invariant if amount >= least_amount(strata) { unspent >= total_reserve(strata, counts) }

    proof one_more_draw(strata, counts, list)
    counts[list] += 1
    unspent -= strata[list].cost
  }

  counts
}

proof fn one_more_draw(strata: [Stratum], counts: [Int], list: Int) {
  require counts.size == strata.size, 0 <= list < counts.size

  spec more = counts.with_item_at(list, counts[list] + 1)
  claim cost_of_plan(strata, more) == cost_of_plan(strata, counts) + strata[list].cost
  claim if counts[list] >= 0 {
    total_reserve(strata, more) == total_reserve(strata, counts) - reserve(strata, counts, list)
  }

  sum_differs_at(
    range_list(0, strata.size),
    list,
    at => reserve(strata, counts, at),
    at => reserve(strata, more, at),
  )
}

fn best_buy(strata: [Stratum], counts: [Int], unspent: Int) -> Size? {
  proved require every count in counts { count >= 0 }
  claim if result is some(list) {
    list < strata.size and counts[list] < strata[list].left and strata[list].cost <= unspent
  } else {
    every list, stratum in strata { counts[list] >= stratum.left or stratum.cost > unspent }
  }

  // A first draw that can be bought comes before any other.
  claim if result is some(best) and not strata[best].lacks_first_draw(counts[best]) {
    every list, stratum in strata {
      not stratum.lacks_first_draw(counts[list]) or stratum.cost > unspent
    }
  }

  var best: Size? = none, best_priority = (0, 0.0)
  for list, stratum in strata {
    // Only a first draw has the rank 2.
    invariant best_priority.0 <= 2
      and (best_priority.0 == 2)
        == (best is some(found) and found < list and strata[found].lacks_first_draw(counts[found]))

    if counts[list] >= stratum.left or stratum.cost > unspent { continue }
    priority = stratum.priority(stratum.taken + counts[list])
    if best is none or priority > best_priority {
      best = list
      best_priority = priority
    }
  }

  best
}

// Ranks one more draw. Every list's first comes before any second, which a standard error needs,
// and those come before the rest.
fn Stratum.priority(self, sample_size: Int) -> (Int, F64) {
  if sample_size < 2 { return (2 - sample_size, -F64(@cost)) }
  if @cost == 0 { return (0, F64.infinity()) }

  n = F64(sample_size)
  variance_saved = F64(@size).powi(2) * @variance / (n * (n + 1.0))
  (0, variance_saved / F64(@cost))
}
