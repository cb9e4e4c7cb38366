// Turns finished fieldwork into totals.

part of multiframe

// Combines the findings. Every draw has to be recorded first, and every conflict settled.
pub fn Survey.estimate(self, weighting: Weighting) -> Findings fails Problem {
  // No total rests on a missing report, or on reports that can't all be true.
  claim if succeeds { @is_finished() }

  // Nothing else stands in the way of totals, but a mistaken measure or an overflow.
  spec is_mistaken = weighting is :best_for(measure) and not @measures.has(measure)
  claim if @is_finished() and not is_mistaken { succeeds or fails :values_too_large(_) }
  claim if @is_finished() and is_mistaken { fails :unknown_measure(_) }

  // The shares that are reported are the ones that the totals were weighted by.
  claim if succeeds {
    sample = @finished_sample()
    names = @sources.map(source => source.name)
    reports_true_shares(result, @weigh(sample, weighting), sample.lists, names, @measures)
  }

  finished = @finished_sample()
  weighted = @weigh(finished, weighting)
  summarize(@sources.map(source => source.name), @measures, finished.lists, weighted)
}

fn Survey.weigh(self, finished: Sample, weighting: Weighting) -> List<WeightedDomain>
    fails Problem {
  chosen = @shares_for(finished, weighting)
  List.filled_by(chosen.size, at => WeightedDomain {
    domain: finished.domains[at],
    shares: chosen[at],
  })
}

fn Survey.shares_for(self, finished: Sample, weighting: Weighting) -> List<Shares> fails Problem {
  match weighting {
    :best_for_count => tuned_shares(finished, :members)
    :best_for(measure) => tuned_shares(finished, @figure_named(measure))
    :by_sampling_rate => shares_by_sampling_rate(finished)
    :even => even_shares(finished)
  }
}

fn Survey.figure_named(self, measure: Str) -> Figure fails Problem {
  claim if succeeds { result is :measure(at) and @measures.get(at) == measure }

  :measure(@measures.find(measure) else fail :unknown_measure(measure))
}

fn Survey.finished_sample(self) -> Sample fails Problem {
  claim succeeds == @is_finished()

  unsettled = @conflicts()
  if not unsettled.is_empty() { fail :unsettled(unsettled) }
  waiting = @ledger.rows.count(row => row.status is :waiting)
  if waiting > 0 { fail :draws_waiting(waiting) }

  var lists = List<ListSample>()
  for list, source in @sources {
    sample = @sample_of(list)
    if sample.size > 0 and not sample.has_stand_in() { fail :no_answers(source.name) }
    lists.push(sample)
  }

  Sample { lists, domains: group_by_domain(@ledger.rows, @profiles) }
}

// Whether every draw is recorded, no reports conflict, and each list with entries has an answer.
spec fn Survey.is_finished(self) -> Bool {
  @ledger.rows.all(row => row.status is not :waiting)
    and @is_consistent()
    and every list, source in @sources { source.urn.entries.is_empty() or @has_answer(list) }
}
