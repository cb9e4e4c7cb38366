// Divides an amount of money among the lists.
//
// n draws from a list of N entries add N² S² / n to the variance of a total, less a constant, where
// S² is the variance among its entries. Buying the best draw for its price, one at a time, brings
// n close to Neyman's optimum, which is in proportion to N S / √cost, and copes with whole numbers,
// earlier rounds and lists that run out.

// `taken` counts the list's sample so far, and `left` the entries that can still be drawn.
pub data Stratum { size: Size, taken: Size, left: Size, cost: Int, variance: F64 }

// What it costs to give every list a first draw, without which there can be no totals.
pub fn least_amount(strata: [Stratum]) -> Int {
  strata.sum(stratum => if stratum.taken == 0 and stratum.left > 0 { stratum.cost } else { 0 })
}

// Returns how many more entries to draw from each list.
pub fn allocate(strata: [Stratum], amount: Int) -> List<Int> {
  var counts = List.filled(strata.size, 0), unspent = amount
  while best_buy(strata, counts, unspent) is some(list) {
    counts[list] += 1
    unspent -= strata[list].cost
  }

  counts
}

fn best_buy(strata: [Stratum], counts: [Int], unspent: Int) -> Size? {
  var best: Size? = none, best_priority = (0, 0.0)
  for list, stratum in strata {
    if counts[list] >= stratum.left or stratum.cost > unspent { continue }
    priority = stratum.priority(stratum.taken + counts[list])
    if best is none or priority > best_priority {
      best = list
      best_priority = priority
    }
  }

  best
}

// Ranks one more draw. Every list's first comes before any second, which a standard error needs,
// and those come before the rest.
fn Stratum.priority(self, sample_size: Int) -> (Int, F64) {
  if sample_size < 2 { return (2 - sample_size, -F64(@cost)) }
  if @cost == 0 { return (0, F64.infinity()) }

  n = F64(sample_size)
  variance_saved = F64(@size).powi(2) * @variance / (n * (n + 1.0))
  (0, variance_saved / F64(@cost))
}
