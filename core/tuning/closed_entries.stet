// Tuning's rule for closed entries. A list whose few draws missed its closed entries would look
// uniform, and get the most share just when its estimate is too high.

import ../sample { ListSample }
import ./pool { Pool }

// Each list's entries, if those that the members found don't account for have closed, at a rate
// between that of the list's own draws and that of all the lists' draws.
pub fn entries_allowing_for_closed(samples: [ListSample], pool: Pool) -> List<F64> {
  overall =
    F64(samples.sum(sample => sample.ineligible)) / F64(samples.sum(sample => sample.screened()))
  List.filled_by(samples.size, at => {
    sample = samples[at]
    list = pool.lists[at]
    if sample.is_census() { return list.entries }

    size = F64(sample.size)
    own = F64(sample.ineligible) / F64(sample.screened())
    closed = (size - list.eligible).clamp(size * min(own, overall), size * max(own, overall))
    list.eligible + closed
  })
}
