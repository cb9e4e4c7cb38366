import ../profiles { Profile }
import ../sample { Domain, Figure, ListSample, Sample }
import ./imagined { Imagined }
import ./pool { Pool }

// `values[i]` are the values of the members that were drawn from `lists[i]`.
fn domain_of(lists: [Size], values: [List<F64>]) -> Domain {
  Domain {
    lists,
    reached: values.map(drawn => drawn.map(value => Profile { lists, values: [value] })),
    seen: values.sum(drawn => drawn.size),
  }
}

// No members are imagined here, so that the answers can be compared with theory.
fn best_shares(sample: Sample, figure: Figure) -> List<List<F64>> {
  pool = Pool.of(sample, figure)
  nobody = sample.lists.map(_ => Imagined {})
  var model = VarianceModel.new(sample.lists, pool, pool.entries_as_found(), nobody)
  minimize(edit model)
  model.shares().map(shares => shares.parts.map(part => F64(part)))
}

test "with two lists, the best share is the one that Hartley's formula gives" {
  // The overlap has 20 members, which is 1/5 of the first list and 1/2 of the second.
  sample = Sample {
    lists: [ListSample { size: 100, answered: 5 }, ListSample { size: 40, answered: 4 }],
    domains: [
      domain_of([0], [[1.0, 1.0, 1.0, 1.0]]),
      domain_of([1], [[1.0, 1.0]]),
      domain_of([0, 1], [[1.0], [1.0, 1.0]]),
    ],
  }

  // If the first list's share is x, the variance is first * (1 - x)² + second * x².
  first = 100.0 * 95.0 / 5.0 * 0.2 * 0.8
  second = 40.0 * 36.0 / 4.0 * 0.5 * 0.5
  expect (best_shares(sample, :members)[2][0] - first / (first + second)).abs() <= 1e-6
}

test "a list's share rests on its members' answers, and not on its closed or declined draws" {
  // Both lists have the same 80 members. Values that average 0 make closed entries harmless.
  sample = Sample {
    lists: [
      ListSample { size: 100, answered: 4, declined: 12, ineligible: 4 },
      ListSample { size: 80, answered: 8 },
    ],
    domains: [
      domain_of([0, 1], [4, 8].map(count => List.filled_by(count, n => F64(n % 2 * 2 - 1)))),
    ],
  }

  first = 1.0 / 4.0 - 1.0 / 80.0
  second = 1.0 / 8.0 - 1.0 / 80.0
  expect (best_shares(sample, :measure(0))[0][0] - second / (first + second)).abs() <= 1e-6
}

const domain_lists: List<List<Size>> = [[0], [1], [2], [0, 1], [0, 2], [1, 2], [0, 1, 2]]

type Rate = Int where 1 <= it <= 10

// The variance of the total, from its definition, in a population with ten members for each value.
fn true_variance(values: [[i8; 2]; 7], rates: [Rate; 3], shares: [List<F64>]) -> F64 {
  var variance = 0.0
  for list, rate in rates {
    var weighted = List<F64>()
    for at, lists in domain_lists {
      slot = lists.find(list) else continue
      for value in values[at] { weighted.push(shares[at][slot] * F64(value)) }
    }

    mean = weighted.sum() / 8.0
    spread = weighted.sum(value => (value - mean).powi(2)) / 8.0
    variance += 80.0 * 80.0 * (1.0 - F64(rate) / 10.0) * spread / F64(8 * rate)
  }

  variance
}

test "given a sample that mirrors the population, no other shares do better" (
  values: [[i8; 2]; 7],
  rates: [Rate; 3],
  rival: [[Rate; 3]; 7],
) {
  sample = Sample {
    lists: rates.map(rate => ListSample { size: 80, answered: 8 * rate }),
    domains: List.filled_by(7, at => {
      drawn = domain_lists[at].map(list => {
        List.filled_by(2 * rates[list], n => F64(values[at][n % 2]))
      })

      domain_of(domain_lists[at], drawn)
    }),
  }

  best = best_shares(sample, :measure(0))
  for step in [1.0, 0.1] {
    other = List.filled_by(7, at => {
      weights = rival[at][..best[at].size]
      List.filled_by(weights.size, slot => {
        (1.0 - step) * best[at][slot] + step * F64(weights[slot]) / F64(weights.sum())
      })
    })

    // The margin is for shares that only have six places.
    expect true_variance(values, rates, best) <= true_variance(values, rates, other) * 1.00001
  }
}
