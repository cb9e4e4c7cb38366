// Surveys one town again and again, and measures how far the totals fall from the truth.
import multiframe { Estimate, Totals, Weighting }
import random
import ./towns { Club, close_every, new_survey, run_round }

pub type Figure = count | people

pub fn Figure.tuned(self) -> Weighting {
  match self {
    :count => :best_for_count
    :people => :best_for("people")
  }
}

// A club that has closed counts as nobody.
pub fn Figure.truth(self, clubs: [Club]) -> F64 {
  sizes = clubs.filter_map(club => club.people)
  match self {
    :count => F64(sizes.size)
    :people => sizes.sum()
  }
}

pub fn Figure.estimate_in(self, totals: Totals) -> Estimate {
  match self {
    :count => totals.members
    :people => totals.measures["people"]
  }
}

// Every survey's totals by each of the weightings, which all had the same samples.
pub type Trial { clubs: List<Club>, weightings: List<Weighting>, found: List<List<Totals>> }

// `declining` is the chance that a club declines at all of its draws in a survey.
pub fn repeat_survey(
  clubs: [Club],
  plan: [Int],
  weightings: [Weighting],
  repeats: Int,
  declining: F64 = 0.0,
) -> Trial {
  fresh = new_survey(clubs, "abcdefgh".first_bytes(plan.size), plan.sum())
  var rng = random.new(2), found = weightings.map(_ => List<Totals>())
  for _ in 0..repeats {
    var survey = copy fresh, decline = List<Int>()
    if declining > 0.0 {
      decline = List.filled_by(clubs.size, at => at).filter(_ => rng.chance(declining))
    }

    run_round(edit survey, clubs, plan, List.filled_by(plan.sum(), _ => rng.float()), decline)
    for at, weighting in weightings { found[at].push(survey.estimate(weighting).total) }
  }

  Trial { clubs, weightings, found }
}

pub fn Trial.totals(self, weighting: Weighting) -> [Totals] {
  @found[@weightings.find(weighting) else panic("the trial had this weighting")]
}

// Each survey's error, as a fraction of the truth.
fn Trial.errors(self, figure: Figure, weighting: Weighting) -> List<F64> {
  truth = figure.truth(@clubs)
  @totals(weighting).map(totals => figure.estimate_in(totals).value / truth - 1.0)
}

// The average error, as a fraction of the truth.
pub fn Trial.bias(self, figure: Figure, weighting: Weighting) -> F64 {
  mean(@errors(figure, weighting))
}

// The root mean square error with this weighting, as a multiple of that with the baseline.
pub fn Trial.error_ratio(
  self,
  figure: Figure,
  weighting: Weighting,
  baseline: Weighting = :even,
) -> F64 {
  (mean_square(@errors(figure, weighting)) / mean_square(@errors(figure, baseline))).sqrt()
}

// A trial of an even split, and of shares that are tuned for each of the figures.
pub fn try_tuning(
  figures: [Figure],
  clubs: [Club],
  plan: [Int],
  repeats: Int,
  declining: F64 = 0.0,
) -> Trial {
  weightings = [Weighting.even][..] + figures.map(figure => figure.tuned())
  repeat_survey(clubs, plan, weightings, repeats, declining)
}

// The error ratio of the shares that are tuned for this figure.
pub fn Trial.tuned_ratio(self, figure: Figure) -> F64 { @error_ratio(figure, figure.tuned()) }

pub fn mean(numbers: [F64]) -> F64 { numbers.sum() / F64(numbers.size) }
fn mean_square(errors: [F64]) -> F64 { mean(errors.map(error => error * error)) }

test "a census has no error, though half of the clubs have closed" {
  clubs = close_every(2, List.filled(4, Club { lists: "a", people: 3.0 }))
  expect repeat_survey(clubs, [4], [:even], 1).bias(each(Figure.all), :even) == 0.0
}
