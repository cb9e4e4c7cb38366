// Predicts the variance of one figure's total for any shares, and finds the shares that minimize
// it.

import ../sample { Figure, ListSample, Sample }
import ../shares { Shares }
import ./closed_entries { entries_allowing_for_closed }
import ./imagined { Imagined, imagine }
import ./pool { Part, Pool, PooledDomain }

// The search ends when a pass saves too little, or after this many. Any shares give valid totals,
// so stopping early only costs a little precision.
const most_passes = 1000

// A pass has to save this fraction of the starting variance.
const least_saving = 1e-9

// A pass takes time for each share, so for each it has to save this much more of what's left.
const least_saving_per_share = 1e-10

// A census has no curvature to divide by, so it's given this fraction of its domain's greatest.
const least_curvature = 1e-9

// Values that are all the same can show a variance of this fraction of their square.
const rounding_noise = 1e-12

pub type VarianceModel { lists: List<ListModel>, domains: List<PooledDomain> }

// `entries`, `eligible` and `total` are as in a pool, but include the imagined members. Only
// `total` changes, as the shares do.
data ListModel {
  variance_factor: F64,
  declining_factor: F64,
  entries: F64,
  eligible: F64,
  total: F64,
  imagined_squares: F64,
}

// Each list's variance as a multiple of the average over the `open` lists, which are those with
// entries left to draw. That average counts as one more answer, so that a list isn't starved of
// draws because its first few answers happened to be alike.
pub fn variances_for_planning(sample: Sample, figure: Figure, open: [Int]) -> List<F64> {
  pool = Pool.of(sample, figure)
  known = pool.entries_as_found()
  imagined = imagine(sample.lists, pool, known, :at_worst)
  var model = VarianceModel.new(sample.lists, pool, known, imagined)
  model.minimize()
  model.round_shares()
  variances = model.entry_variances()
  total = open.sum(list => variances[list])
  if total == 0.0 { return variances.map(_ => 1.0) }

  List.filled_by(variances.size, list => {
    relative = variances[list] / total * F64(open.size)
    measured = F64(sample.lists[list].measured())
    (measured * relative + 1.0) / (measured + 1.0)
  })
}

// Returns a model whose shares are the best for this figure.
pub fn VarianceModel.fit(sample: Sample, figure: Figure) -> VarianceModel {
  pool = Pool.of(sample, figure)
  known = entries_allowing_for_closed(sample.lists, pool)
  imagined = imagine(sample.lists, pool, known, :plausible)
  var model = VarianceModel.new(sample.lists, pool, known, imagined)
  model.minimize()
  model
}

// Starts with the pool's shares. `known[i]` is how many entries list i is taken to have, apart from
// the imagined ones.
fn VarianceModel.new(
  samples: [ListSample],
  take pool: Pool,
  known: [F64],
  imagined: [Imagined],
) -> VarianceModel {
  lists = List.filled_by(samples.size, at => ListModel {
    variance_factor: samples[at].variance_factor(samples[at].screened()),
    declining_factor: samples[at].declining_factor(),
    entries: known[at] + imagined[at].entries,
    eligible: pool.lists[at].eligible + imagined[at].eligible,
    total: pool.lists[at].total + imagined[at].total,
    imagined_squares: imagined[at].squares,
  })

  VarianceModel { lists, domains: pool.domains }
}

pub fn VarianceModel.shares(self) -> List<Shares> {
  @domains.map(domain => Shares.in_proportion(domain.parts.map(part => part.share)))
}

// A mere trace of a share would show a variance in a list that has none.
fn VarianceModel.round_shares(edit self) {
  for at, shares in @shares() {
    for slot, share in shares.parts { set_share(edit @domains[at], slot, F64(share), edit @lists) }
  }
}

// The variance is a convex quadratic in the shares, so it's at its least when no other division of
// any one overlap would lower it.
fn VarianceModel.minimize(edit self) {
  var start = 0.0
  for at, variance in @entry_variances() {
    start += (@lists[at].variance_factor + @lists[at].declining_factor) * variance
  }

  share_count = F64(@domains.sum(domain => domain.parts.size))
  coefficients = @lists.map(list => list.coefficients())
  var left = start, responses = List<Response>()
  for _ in 0..most_passes {
    var saved = 0.0
    for edit domain in @domains {
      responses.clear()
      for part in domain.parts {
        responses.push(response_of(domain, part, coefficients[part.list], @lists[part.list].total))
      }

      saved += divide(edit domain, edit responses, edit @lists)
    }

    left -= saved
    if saved <= start * least_saving + left * least_saving_per_share * share_count { return }
  }
}

// For each list, the variance among its entries' weighted values, in the model's own unit.
fn VarianceModel.entry_variances(self) -> List<F64> {
  var squares = @lists.map(list => list.imagined_squares)
  for domain in @domains {
    for part in domain.parts { squares[part.list] += part.share.powi(2) * part.squares }
  }

  List.filled_by(@lists.size, at => {
    list = @lists[at]
    if list.entries == 0.0 { return 0.0 }

    mean_square = squares[at] / list.entries
    variance = mean_square - (list.total / list.entries).powi(2)
    if variance <= rounding_noise * mean_square { 0.0 } else { variance }
  })
}

// Giving a list the share x of a domain, where it had none, adds slope × x + curvature × x² to the
// variance.
data Response { slope: F64, curvature: F64 }

fn response_of(
  domain: PooledDomain,
  part: Part,
  coefficients: (F64, F64),
  list_total: F64,
) -> Response {
  (of_squares, of_total) = coefficients
  Response {
    slope: -2.0 * of_total * domain.total * (list_total - part.share * domain.total),
    curvature: of_squares * part.squares - of_total * domain.total.powi(2),
  }
}

// Gives the domain the shares that are best while the other domains keep theirs, and returns what
// that saves.
fn divide(edit domain: PooledDomain, edit responses: [Response], edit lists: [ListModel]) -> F64 {
  var unit = 0.0, least_slope = F64.infinity()
  for response in responses {
    unit = max(unit, response.curvature)
    least_slope = min(least_slope, response.slope)
  }

  if unit == 0.0 { return 0.0 }

  // The best shares stay the same, and rounding can't swamp those of a domain with tiny values.
  for edit response in responses {
    response.slope = (response.slope - least_slope) / unit
    response.curvature = max(response.curvature / unit, least_curvature)
  }

  cost = marginal_cost(responses)
  var saved = 0.0
  for slot, response in responses {
    before = domain.parts[slot].share
    share = max(cost - response.slope, 0.0) / (2.0 * response.curvature)
    saved += (before - share) * (response.slope + response.curvature * (before + share))
    set_share(edit domain, slot, share, edit lists)
  }

  saved * unit
}

// At the best shares, a little more would add the same to the variance in every list that has any.
// This returns that rate. It's solved as if every list had a share, and then again without those
// whose slope alone is too steep, until no more drop out.
fn marginal_cost(responses: [Response]) -> F64 {
  var cost = 2.0  // The list with a slope of 0 would take the whole domain for this.
  loop {
    var share_per_cost = 0.0, wanted = 1.0
    for response in responses {
      if response.slope >= cost { continue }
      rate = 0.5 / response.curvature
      share_per_cost += rate
      wanted += rate * response.slope
    }

    lower = wanted / share_per_cost
    if not (lower < cost) { return cost }
    cost = lower
  }
}

fn set_share(edit domain: PooledDomain, slot: Size, share: F64, edit lists: [ListModel]) {
  edit part = domain.parts[slot]
  lists[part.list].total += (share - part.share) * domain.total
  part.share = share
}

// The list adds a × squares − b × total² to the variance, where `squares` sums the squares of its
// entries' weighted values. This returns a and b. Drawing varies among all of its entries, and
// declining among the eligible ones.
fn ListModel.coefficients(self) -> (F64, F64) {
  drawing = @variance_factor / @entries
  if @declining_factor == 0.0 or @eligible == 0.0 { return (drawing, drawing / @entries) }

  declining = @declining_factor / @eligible
  (drawing + declining, drawing / @entries + declining / @eligible)
}
