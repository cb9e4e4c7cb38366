// Predicts the variance of one figure's total for any shares, and finds the shares that minimize
// it.
//
// The model pools all that was seen of a domain, whichever list led to it. Minimizing each list's
// own sample variance would be simpler, but a list whose sample happened to miss an overlap would
// look certain that it's empty, get all of its share, and drag the total down.

import ./sample { Domain, Figure, ListSample, Sample }
import ./shares { Shares }
import ./weighting { shares_by_sampling_rate }

// The search ends when a pass saves too little, or after this many. Any shares give valid totals,
// so stopping early only costs a little precision.
const most_passes = 1000

// A pass has to save this fraction of the starting variance.
const least_saving = 1e-9

// A pass takes time for each share, so for each it has to save this much more of what's left.
const least_saving_per_share = 1e-10

// A census has no curvature to divide by, so it's given this fraction of its domain's greatest.
const least_curvature = 1e-9

// A small sample often misses the members that few other lists have. The list would then look
// uniform, and the shares would swing further than the evidence warrants. So the model gives each
// list up to this many imagined draws of such members. They steady the shares, and are never
// counted in a total.
const smoothing_draws = 1.0

type Unseen =
  // Shares are balanced against the imagined members. If those were too many or too unlike the
  // rest, they'd outweigh all the real variation, and the shares would swing for nothing.
  | plausible
  // A plan allows for whole draws of members that the list has to count alone.
  | at_worst

// An imagined member is in this many fewer lists than the average one, as simulated towns suggest.
// Less steadies the shares too little where lists overlap moderately, and more brings back the
// swings where they nearly coincide.
const fewer_lists = 1.6

// Values that are all the same can show a variance of this fraction of their square.
const rounding_noise = 1e-12

pub type VarianceModel { lists: List<ListModel>, domains: List<DomainModel> }

// `total` is the part of the figure that the current shares give to the list. `entries` is
// estimated like the domains are, although the true number is known, so that no variance comes out
// negative. `open` is those of them that haven't closed.
data ListModel {
  variance_factor: F64,
  declining_factor: F64,
  entries: F64,
  open: F64 = 0.0,
  total: F64 = 0.0,
  imagined_squares: F64 = 0.0,
}

// `missable` is how many undrawn entries there are for each answer, in its best sampled list.
data DomainModel { total: F64, parts: List<Part>, missable: F64 }

// One list's share of a domain, the domain's entries in that list, and the sum of their squared
// values.
data Part { list: Size, share: F64, entries: F64 = 0.0, squares: F64 = 0.0 }

// Each list's variance as a multiple of the average over the `open` lists, which are those with
// entries left to draw. That average counts as one more answer, so that a list isn't starved of
// draws because its first few answers happened to be alike.
pub fn variances_for_planning(sample: Sample, figure: Figure, open: [Int]) -> List<F64> {
  var model = VarianceModel.fit_with(sample, figure, :at_worst)
  model.round_shares()
  variances = model.entry_variances()
  total = open.sum(list => variances[list])
  if total == 0.0 { return variances.map(_ => 1.0) }

  List.filled_by(variances.size, list => {
    relative = variances[list] / total * F64(open.size)
    measured = F64(sample.lists[list].measured())
    (measured * relative + 1.0) / (measured + 1.0)
  })
}

// Returns a model whose shares are the best for this figure.
pub fn VarianceModel.fit(sample: Sample, figure: Figure) -> VarianceModel {
  VarianceModel.fit_with(sample, figure, :plausible)
}

fn VarianceModel.fit_with(sample: Sample, figure: Figure, unseen: Unseen) -> VarianceModel {
  var model = VarianceModel.new(sample, figure)
  if unseen is :plausible { model.allow_for_closed(sample.lists) }
  model.smooth(sample.lists, unseen)
  model.minimize()
  model
}

// Starts with shares that go by sampling rate.
fn VarianceModel.new(sample: Sample, figure: Figure) -> VarianceModel {
  var lists = sample.lists.map(list => ListModel {
    variance_factor: list.variance_factor(list.screened()),
    declining_factor: list.declining_factor(),
    entries: F64(list.ineligible) * list.entries_per(list.screened()),
  })

  var domains = List<DomainModel>()
  unit = working_unit(sample, figure)
  for at, shares in shares_by_sampling_rate(sample) {
    domain = pool(sample, sample.domains[at], shares, figure, unit)
    for part in domain.parts {
      lists[part.list].entries += part.entries
      lists[part.list].open += part.entries
      lists[part.list].total += part.share * domain.total
    }

    domains.push(domain)
  }

  VarianceModel { lists, domains }
}

// Values are measured against the largest, so that their squares neither overflow nor vanish.
fn working_unit(sample: Sample, figure: Figure) -> F64 {
  var largest = 0.0
  for domain in sample.domains {
    for profiles in domain.reached {
      for profile in profiles {
        largest = max(largest, figure.value_in(profile.values).abs())
      }
    }
  }

  if largest > 0.0 { largest } else { 1.0 }
}

fn pool(sample: Sample, domain: Domain, shares: Shares, figure: Figure, unit: F64) -> DomainModel {
  var total = 0.0
  var parts = List.filled_by(domain.lists.size, slot => Part {
    list: domain.lists[slot],
    share: F64(shares.parts[slot]),
  })

  for slot, list in domain.lists {
    weight = parts[slot].share * sample.lists[list].expansion()
    for profile in domain.reached[slot] {
      members = weight / F64(profile.entries_in(list))
      value = figure.value_in(profile.values) / unit
      total += members * value
      for edit part in parts {
        entries = F64(profile.entries_in(part.list))
        part.entries += members * entries
        part.squares += members * value.powi(2) / entries
      }
    }
  }

  missable = domain.lists.map(list => sample.lists[list].expansion() - 1.0).min()
    else panic("a domain has a list")
  DomainModel { total, parts, missable }
}

// A list whose few draws missed its closed entries would look uniform, and get the most share just
// when its estimate is too high. So the entries that the members found don't account for are taken
// to have closed, at a rate between that of the list's own draws and that of all the lists' draws.
fn VarianceModel.allow_for_closed(edit self, samples: [ListSample]) {
  overall =
    F64(samples.sum(sample => sample.ineligible)) / F64(samples.sum(sample => sample.screened()))
  for at, sample in samples {
    if sample.is_census() { continue }
    edit list = @lists[at]
    size = F64(sample.size)
    own = F64(sample.ineligible) / F64(sample.screened())
    closed = (size - list.open).clamp(size * min(own, overall), size * max(own, overall))
    list.entries = list.open + closed
  }
}

// Adds the imagined members. Their values are like those of the list's other members, each counted
// by the list's share of it. Otherwise huge members that another list has in hand would make them
// huge too, and the shares would swing to balance members that aren't there.
fn VarianceModel.smooth(edit self, samples: [ListSample], unseen: Unseen) {
  var listed = List.filled(@lists.size, Tally {}), owned = List.filled(@lists.size, Tally {})
  for domain in @domains {
    for part in domain.parts {
      listed[part.list].add(domain, part, 1.0)
      owned[part.list].add(domain, part, part.share)
    }
  }

  for at, sample in samples {
    if sample.is_census() { continue }
    edit list = @lists[at]
    (imagined, share) = unseen.imagine(sample, list.entries, listed[at])

    // A list may have no share of any member that was seen, and may even have no members.
    examples = if owned[at].entries > 0.0 { owned[at] } else { listed[at] }
    if examples.entries > 0.0 {
      eligible = imagined * listed[at].entries / list.entries
      list.open += eligible
      list.total += share * eligible * examples.total / examples.entries
      list.imagined_squares = share.powi(2) * eligible * examples.squares / examples.entries
    }

    list.entries += imagined
  }
}

// Returns how many entries to imagine in a list, and its share of each. `known` is how many entries
// the model has for it so far.
fn Unseen.imagine(self, sample: ListSample, known: F64, listed: Tally) -> (F64, F64) {
  most = smoothing_draws * (sample.expansion() - 1.0)
  if self is :at_worst or listed.entries == 0.0 { return (most, 1.0) }

  // Other lists' draws may account for nearly all of this one. That leaves room for the entries
  // that they don't, or for as many as the best of those samples could miss.
  missable = smoothing_draws * listed.missable / listed.entries
  room = max(F64(sample.size) - known, missable)

  // A member is split evenly among its lists.
  lists = max(listed.lists / listed.entries - fewer_lists, 1.0)
  (min(most, room), 1.0 / lists)
}

// Sums over some of a list's entries. `lists` adds up how many lists each one's member is in.
data Tally {
  entries: F64 = 0.0,
  total: F64 = 0.0,
  squares: F64 = 0.0,
  lists: F64 = 0.0,
  missable: F64 = 0.0,
}

fn Tally.add(edit self, domain: DomainModel, part: Part, weight: F64) {
  @entries += weight * part.entries
  @total += weight * domain.total
  @squares += weight * part.squares
  @lists += weight * part.entries * F64(domain.parts.size)
  @missable += weight * part.entries * domain.missable
}

pub fn VarianceModel.shares(self) -> List<Shares> {
  @domains.map(domain => Shares.in_proportion(domain.parts.map(part => part.share)))
}

// A mere trace of a share would show a variance in a list that has none.
fn VarianceModel.round_shares(edit self) {
  for at, shares in @shares() {
    for slot, share in shares.parts { @domains[at].set_share(slot, F64(share), edit @lists) }
  }
}

// The variance is a convex quadratic in the shares, so it's at its least when no other division of
// any one overlap would lower it.
fn VarianceModel.minimize(edit self) {
  var start = 0.0
  for at, variance in @entry_variances() {
    start += (@lists[at].variance_factor + @lists[at].declining_factor) * variance
  }

  share_count = F64(@domains.sum(domain => domain.parts.size))
  coefficients = @lists.map(list => list.coefficients())
  var left = start, responses = List<Response>()
  for _ in 0..most_passes {
    var saved = 0.0
    for edit domain in @domains {
      responses.clear()
      for part in domain.parts {
        responses.push(domain.response(part, coefficients[part.list], @lists[part.list].total))
      }

      saved += domain.divide(edit responses, edit @lists)
    }

    left -= saved
    if saved <= start * least_saving + left * least_saving_per_share * share_count { return }
  }
}

// For each list, the variance among its entries' weighted values, in the model's own unit.
fn VarianceModel.entry_variances(self) -> List<F64> {
  var squares = @lists.map(list => list.imagined_squares)
  for domain in @domains {
    for part in domain.parts { squares[part.list] += part.share.powi(2) * part.squares }
  }

  List.filled_by(@lists.size, at => {
    list = @lists[at]
    if list.entries == 0.0 { return 0.0 }

    mean_square = squares[at] / list.entries
    variance = mean_square - (list.total / list.entries).powi(2)
    if variance <= rounding_noise * mean_square { 0.0 } else { variance }
  })
}

// Giving a list the share x of a domain, where it had none, adds slope × x + curvature × x² to the
// variance.
data Response { slope: F64, curvature: F64 }

fn DomainModel.response(self, part: Part, coefficients: (F64, F64), list_total: F64) -> Response {
  (of_squares, of_total) = coefficients
  Response {
    slope: -2.0 * of_total * @total * (list_total - part.share * @total),
    curvature: of_squares * part.squares - of_total * @total.powi(2),
  }
}

// Gives the domain the shares that are best while the other domains keep theirs, and returns what
// that saves.
fn DomainModel.divide(edit self, edit responses: [Response], edit lists: [ListModel]) -> F64 {
  var unit = 0.0, least_slope = F64.infinity()
  for response in responses {
    unit = max(unit, response.curvature)
    least_slope = min(least_slope, response.slope)
  }

  if unit == 0.0 { return 0.0 }

  // The best shares stay the same, and rounding can't swamp those of a domain with tiny values.
  for edit response in responses {
    response.slope = (response.slope - least_slope) / unit
    response.curvature = max(response.curvature / unit, least_curvature)
  }

  cost = marginal_cost(responses)
  var saved = 0.0
  for slot, response in responses {
    before = @parts[slot].share
    share = max(cost - response.slope, 0.0) / (2.0 * response.curvature)
    saved += (before - share) * (response.slope + response.curvature * (before + share))
    @set_share(slot, share, edit lists)
  }

  saved * unit
}

// At the best shares, a little more would add the same to the variance in every list that has any.
// This returns that rate. It's solved as if every list had a share, and then again without those
// whose slope alone is too steep, until no more drop out.
fn marginal_cost(responses: [Response]) -> F64 {
  var cost = 2.0  // The list with a slope of 0 would take the whole domain for this.
  loop {
    var share_per_cost = 0.0, wanted = 1.0
    for response in responses {
      if response.slope >= cost { continue }
      rate = 0.5 / response.curvature
      share_per_cost += rate
      wanted += rate * response.slope
    }

    lower = wanted / share_per_cost
    if not (lower < cost) { return cost }
    cost = lower
  }
}

fn DomainModel.set_share(edit self, slot: Size, share: F64, edit lists: [ListModel]) {
  edit part = @parts[slot]
  lists[part.list].total += (share - part.share) * @total
  part.share = share
}

// The list adds a × squares − b × total² to the variance, where `squares` sums the squares of its
// entries' weighted values. This returns a and b. Drawing varies among all of its entries, and
// declining among the open ones.
fn ListModel.coefficients(self) -> (F64, F64) {
  drawing = @variance_factor / @entries
  if @declining_factor == 0.0 or @open == 0.0 { return (drawing, drawing / @entries) }

  declining = @declining_factor / @open
  (drawing + declining, drawing / @entries + declining / @open)
}
