// Predicts the variance of one figure's total for any shares, and finds the shares that minimize
// it.
//
// The model pools all that was seen of a domain, whichever list led to it. Minimizing each list's
// own sample variance would be simpler, but a list whose sample happened to miss an overlap would
// look certain that it's empty, get all of its share, and drag the total down.

import ./sample { Domain, Figure, ListSample, Sample }
import ./shares { Share, Shares }
import ./weighting { shares_by_sampling_rate }

// The search ends when a pass saves less than this fraction of the starting variance, or after this
// many passes. Any shares give valid totals, so stopping early only costs a little precision.
const least_saving = 1e-9
const most_passes = 1000

// A small sample often misses the members that few other lists have. The list would then look
// uniform, and the shares would swing further than the evidence warrants. So the model gives each
// list up to this many imagined draws of such members. They steady the shares, and are never
// counted in a total.
const smoothing_draws = 1.0

type Unseen =
  // Shares are balanced against the imagined members. If those were too many or too unlike the
  // rest, they'd outweigh all the real variation, and the shares would swing for nothing.
  | plausible
  // A plan allows for whole draws of members that the list has to count alone.
  | at_worst

// An imagined member is in this many fewer lists than the average one, as simulated towns suggest.
// Less steadies the shares too little where lists overlap moderately, and more brings back the
// swings where they nearly coincide.
const fewer_lists = 1.6

// Values that are all the same can show a variance of this fraction of their square.
const rounding_noise = 1e-12

pub type VarianceModel { lists: List<ListModel>, domains: List<DomainModel> }

// `total` is the part of the figure that the current shares give to the list. `entries` is
// estimated like the domains are, although the true number is known, so that no variance comes out
// negative. `open` is those of them that haven't closed.
data ListModel {
  variance_factor: F64,
  declining_factor: F64,
  entries: F64,
  open: F64 = 0.0,
  total: F64 = 0.0,
  imagined_squares: F64 = 0.0,
}

// `missable` is how many undrawn entries there are for each answer, in its best sampled list.
data DomainModel { total: F64, parts: List<Part>, shares: Shares, missable: F64 }

// A domain's entries in one of its lists, and the sum of their squared values.
data Part { list: Size, entries: F64 = 0.0, squares: F64 = 0.0 }

// Each list's variance as a multiple of the average over the `open` lists, which are those with
// entries left to draw. That average counts as one more answer, so that a list isn't starved of
// draws because its first few answers happened to be alike.
pub fn variances_for_planning(sample: Sample, figure: Figure, open: [Int]) -> List<F64> {
  variances = VarianceModel.fit_with(sample, figure, :at_worst).entry_variances()
  total = open.sum(list => variances[list])
  if total == 0.0 { return variances.map(_ => 1.0) }

  List.filled_by(variances.size, list => {
    relative = variances[list] / total * F64(open.size)
    answered = F64(sample.lists[list].answered)
    (answered * relative + 1.0) / (answered + 1.0)
  })
}

// Returns a model whose shares are the best for this figure.
pub fn VarianceModel.fit(sample: Sample, figure: Figure) -> VarianceModel {
  VarianceModel.fit_with(sample, figure, :plausible)
}

fn VarianceModel.fit_with(sample: Sample, figure: Figure, unseen: Unseen) -> VarianceModel {
  var model = VarianceModel.new(sample, figure)
  model.smooth(sample.lists, unseen)
  model.minimize()
  model
}

// Starts with shares that go by sampling rate.
fn VarianceModel.new(sample: Sample, figure: Figure) -> VarianceModel {
  var lists = sample.lists.map(list => ListModel {
    variance_factor: list.variance_factor(list.screened()),
    declining_factor: list.declining_factor(),
    entries: F64(list.ineligible) * list.entries_per(list.screened()),
  })

  var domains = List<DomainModel>()
  unit = working_unit(sample, figure)
  for at, shares in shares_by_sampling_rate(sample) {
    domain = pool(sample, sample.domains[at], shares, figure, unit)
    for slot, part in domain.parts {
      lists[part.list].entries += part.entries
      lists[part.list].open += part.entries
      lists[part.list].total += F64(shares.parts[slot]) * domain.total
    }

    domains.push(domain)
  }

  VarianceModel { lists, domains }
}

// Values are measured against the largest, so that their squares neither overflow nor vanish.
fn working_unit(sample: Sample, figure: Figure) -> F64 {
  var largest = 0.0
  for domain in sample.domains {
    for profiles in domain.reached {
      for profile in profiles { largest = max(largest, figure.value_in(profile).abs()) }
    }
  }

  if largest > 0.0 { largest } else { 1.0 }
}

fn pool(sample: Sample, domain: Domain, shares: Shares, figure: Figure, unit: F64) -> DomainModel {
  var total = 0.0, parts = domain.lists.map(list => Part { list })
  for slot, list in domain.lists {
    weight = F64(shares.parts[slot]) * sample.lists[list].expansion()
    for profile in domain.reached[slot] {
      members = weight / F64(profile.entries_in(list))
      value = figure.value_in(profile) / unit
      total += members * value
      for edit part in parts {
        entries = F64(profile.entries_in(part.list))
        part.entries += members * entries
        part.squares += members * value.powi(2) / entries
      }
    }
  }

  missable = domain.lists.map(list => sample.lists[list].expansion() - 1.0).min()
    else panic("a domain has a list")
  DomainModel { total, parts, shares, missable }
}

// Adds the imagined members. Their values are like those of the list's other members, each counted
// by the list's share of it. Otherwise huge members that another list has in hand would make them
// huge too, and the shares would swing to balance members that aren't there.
fn VarianceModel.smooth(edit self, samples: [ListSample], unseen: Unseen) {
  var listed = List.filled(@lists.size, Tally {}), owned = List.filled(@lists.size, Tally {})
  for domain in @domains {
    for slot, part in domain.parts {
      listed[part.list].add(domain, part, 1.0)
      owned[part.list].add(domain, part, F64(domain.shares.parts[slot]))
    }
  }

  for at, sample in samples {
    if sample.is_census() { continue }
    edit list = @lists[at]
    (imagined, share) = unseen.imagine(sample, list.entries, listed[at])

    // A list may have no share of any member that was seen, and may even have no members.
    examples = if owned[at].entries > 0.0 { owned[at] } else { listed[at] }
    if examples.entries > 0.0 {
      eligible = imagined * listed[at].entries / list.entries
      list.open += eligible
      list.total += share * eligible * examples.total / examples.entries
      list.imagined_squares = share.powi(2) * eligible * examples.squares / examples.entries
    }

    list.entries += imagined
  }
}

// Returns how many entries to imagine in a list, and its share of each. `known` is how many entries
// the model has for it so far.
fn Unseen.imagine(self, sample: ListSample, known: F64, listed: Tally) -> (F64, F64) {
  most = smoothing_draws * (sample.expansion() - 1.0)
  if self is :at_worst or listed.entries == 0.0 { return (most, 1.0) }

  // Other lists' draws may account for nearly all of this one. That leaves room for the entries
  // that they don't, or for as many as the best of those samples could miss.
  missable = smoothing_draws * listed.missable / listed.entries
  room = max(F64(sample.size) - known, missable)

  // A member is split evenly among its lists.
  lists = max(listed.lists / listed.entries - fewer_lists, 1.0)
  (min(most, room), 1.0 / lists)
}

// Sums over some of a list's entries. `lists` adds up how many lists each one's member is in.
data Tally {
  entries: F64 = 0.0,
  total: F64 = 0.0,
  squares: F64 = 0.0,
  lists: F64 = 0.0,
  missable: F64 = 0.0,
}

fn Tally.add(edit self, domain: DomainModel, part: Part, weight: F64) {
  @entries += weight * part.entries
  @total += weight * domain.total
  @squares += weight * part.squares
  @lists += weight * part.entries * F64(domain.parts.size)
  @missable += weight * part.entries * domain.missable
}

pub fn VarianceModel.shares(self) -> List<Shares> { @domains.map(domain => domain.shares) }

// The variance is a convex quadratic in the shares, so it's at its least when no transfer between
// two lists of one overlap would lower it.
fn VarianceModel.minimize(edit self) {
  var start = 0.0
  for at, variance in @entry_variances() {
    start += (@lists[at].variance_factor + @lists[at].declining_factor) * variance
  }

  for _ in 0..most_passes {
    var saved = 0.0
    for edit domain in @domains {
      for from in 0..domain.parts.size {
        for to in 0..domain.parts.size {
          if from != to { saved += domain.transfer(from, to, edit @lists) }
        }
      }
    }

    if saved <= start * least_saving { return }
  }
}

// For each list, the variance among its entries' weighted values, in the model's own unit.
fn VarianceModel.entry_variances(self) -> List<F64> {
  var squares = @lists.map(list => list.imagined_squares)
  for domain in @domains {
    for slot, part in domain.parts {
      squares[part.list] += F64(domain.shares.parts[slot]).powi(2) * part.squares
    }
  }

  List.filled_by(@lists.size, at => {
    list = @lists[at]
    if list.entries == 0.0 { return 0.0 }

    mean_square = squares[at] / list.entries
    variance = mean_square - (list.total / list.entries).powi(2)
    if variance <= rounding_noise * mean_square { 0.0 } else { variance }
  })
}

// Moves as much of one list's share to another as lowers the variance, and returns what that saves.
fn DomainModel.transfer(edit self, from: Size, to: Size, edit lists: [ListModel]) -> F64 {
  (from_slope, from_curvature) = @response(from, lists)
  (to_slope, to_curvature) = @response(to, lists)
  fall = from_slope - to_slope
  curvature = from_curvature + to_curvature
  if fall <= 0.0 or curvature <= 0.0 { return 0.0 }

  best = min(fall / (2.0 * curvature), F64(@shares.parts[from]))
  amount = Share.from_float(best, :half_even) else panic("a share is from 0 to 1")
  @shares.transfer(from, to, amount)

  moved = F64(amount)
  lists[@parts[from].list].total -= moved * @total
  lists[@parts[to].list].total += moved * @total
  moved * (fall - curvature * moved)
}

// Adding x to one list's share adds slope * x + curvature * x² to the variance.
fn DomainModel.response(self, slot: Size, lists: [ListModel]) -> (F64, F64) {
  part = @parts[slot]
  list = lists[part.list]
  (of_squares, of_total) = list.coefficients()
  slope =
    2.0 * (of_squares * F64(@shares.parts[slot]) * part.squares - of_total * @total * list.total)
  (slope, of_squares * part.squares - of_total * @total.powi(2))
}

// The list adds a × squares − b × total² to the variance, where `squares` sums the squares of its
// entries' weighted values. This returns a and b. Drawing varies among all of its entries, and
// declining among the open ones.
fn ListModel.coefficients(self) -> (F64, F64) {
  drawing = @variance_factor / @entries
  if @declining_factor == 0.0 or @open == 0.0 { return (drawing, drawing / @entries) }

  declining = @declining_factor / @open
  (drawing + declining, drawing / @entries + declining / @open)
}
