// Finds the shares that minimize a model's variance. It's a convex quadratic in the shares, so it's
// at its least when no other division of any one overlap would lower it.

import ./pool { Part, PooledDomain }
import ./variance_model { Coefficients, ListModel, VarianceModel, set_share }

// The search ends when a pass saves too little, or after this many. Any shares give valid totals,
// so stopping early only costs a little precision.
const most_passes = 1000

// A pass has to save this fraction of the starting variance.
const least_saving = 1e-9

// A pass takes time for each share, so for each it has to save this much more of what's left.
const least_saving_per_share = 1e-10

// A census has no curvature to divide by, so it's given this fraction of its domain's greatest.
const least_curvature = 1e-9

pub fn minimize(edit model: VarianceModel) {
  var start = 0.0
  for at, variance in model.entry_variances() {
    start += (model.lists[at].variance_factor + model.lists[at].declining_factor) * variance
  }

  share_count = F64(model.domains.sum(domain => domain.parts.size))
  coefficients = model.lists.map(list => list.coefficients())
  var left = start, responses = List<Response>()
  for _ in 0..most_passes {
    var saved = 0.0
    for edit domain in model.domains {
      responses.clear()
      for part in domain.parts {
        responses.push(
          response_of(domain, part, coefficients[part.list], model.lists[part.list].total)
        )
      }

      saved += divide(edit domain, edit responses, edit model.lists)
    }

    left -= saved
    if saved <= start * least_saving + left * least_saving_per_share * share_count { return }
  }
}

// Giving a list the share x of a domain, where it had none, adds slope × x + curvature × x² to the
// variance.
data Response { slope: F64, curvature: F64 }

fn response_of(
  domain: PooledDomain,
  part: Part,
  coefficients: Coefficients,
  list_total: F64,
) -> Response {
  Coefficients { of_squares, of_total } = coefficients
  Response {
    slope: -2.0 * of_total * domain.total * (list_total - part.share * domain.total),
    curvature: of_squares * part.squares - of_total * domain.total.powi(2),
  }
}

// Gives the domain the shares that are best while the other domains keep theirs, and returns what
// that saves.
fn divide(edit domain: PooledDomain, edit responses: [Response], edit lists: [ListModel]) -> F64 {
  var unit = 0.0, least_slope = F64.infinity()
  for response in responses {
    unit = max(unit, response.curvature)
    least_slope = min(least_slope, response.slope)
  }

  if unit == 0.0 { return 0.0 }

  // The best shares stay the same, and rounding can't swamp those of a domain with tiny values.
  for edit response in responses {
    response.slope = (response.slope - least_slope) / unit
    response.curvature = max(response.curvature / unit, least_curvature)
  }

  cost = marginal_cost(responses)
  var saved = 0.0
  for slot, response in responses {
    before = domain.parts[slot].share
    share = max(cost - response.slope, 0.0) / (2.0 * response.curvature)
    saved += (before - share) * (response.slope + response.curvature * (before + share))
    set_share(edit domain, slot, share, edit lists)
  }

  saved * unit
}

// At the best shares, a little more would add the same to the variance in every list that has any.
// This returns that rate. It's solved as if every list had a share, and then again without those
// whose slope alone is too steep, until no more drop out.
fn marginal_cost(responses: [Response]) -> F64 {
  var cost = 2.0  // The list with a slope of 0 would take the whole domain for this.
  loop {
    var share_per_cost = 0.0, wanted = 1.0
    for response in responses {
      if response.slope >= cost { continue }
      rate = 0.5 / response.curvature
      share_per_cost += rate
      wanted += rate * response.slope
    }

    lower = wanted / share_per_cost
    if not (lower < cost) { return cost }
    cost = lower
  }
}
