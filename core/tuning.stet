// Learns from the answers: which shares suit a figure, and which lists vary most in it.

import ./sample { Figure, Sample }
import ./shares { Shares }
import ./tuning/closed_entries { entries_allowing_for_closed }
import ./tuning/imagined { Outlook, imagine }
import ./tuning/pool { Pool }
import ./tuning/share_search { minimize }
import ./tuning/variance_model { VarianceModel }

// The shares that are best for this figure.
pub fn tuned_shares(sample: Sample, figure: Figure) -> List<Shares> {
  pool = Pool.of(sample, figure)
  known = entries_allowing_for_closed(sample.lists, pool)
  best_model(sample, pool, known, :plausible).shares()
}

// Each list's variance as a multiple of the average over the `drawable` lists, which are those with
// entries left. That average counts as one more answer, so that a list isn't starved of draws
// because its first few answers happened to be alike.
pub fn variances_for_planning(sample: Sample, figure: Figure, drawable: [Int]) -> List<F64> {
  pool = Pool.of(sample, figure)
  known = pool.entries_as_found()
  var model = best_model(sample, pool, known, :at_worst)

  // A mere trace of a share would show a variance in a list that has none.
  model.round_shares()
  variances = model.entry_variances()
  total = drawable.sum(list => variances[list])
  if total == 0.0 { return variances.map(_ => 1.0) }

  List.filled_by(variances.size, list => {
    relative = variances[list] / total * F64(drawable.size)
    measured = F64(sample.lists[list].measured())
    (measured * relative + 1.0) / (measured + 1.0)
  })
}

// Adds imagined members to the `known` entries of each list, and finds the best shares.
fn best_model(sample: Sample, take pool: Pool, known: [F64], outlook: Outlook) -> VarianceModel {
  imagined = imagine(sample.lists, pool, known, outlook)
  var model = VarianceModel.new(sample.lists, pool, known, imagined)
  minimize(edit model)
  model
}
