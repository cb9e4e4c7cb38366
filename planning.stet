// Says how many entries to draw from each list, for an amount of money.

part of multiframe

// Divides an amount among the lists by their sizes and costs, and returns how many more entries to
// draw from each, in the order that the lists were given.
pub fn Survey.plan(self, amount: Int) -> List<Int> fails Problem {
  claim if succeeds {
    make_full_use_of(@sources, result, amount) and amount <= @remaining()
  }

  // The money is never all spent on some lists while another, which totals need, has no draw.
  claim if succeeds {
    every list, source in @sources {
      source.urn.left() == 0 or @has_or_awaits_answer(list) or result[list] >= 1
    }
  }

  // An amount that would buy a draw from every list is always enough.
  claim if @sources.sum(source => source.cost) <= amount <= @remaining() { succeeds }

  @divide(amount, @sources.map(_ => 1.0))
}

// Like `plan`, but also favors the lists whose answers have varied most, for this measure's total
// or else for the number of members. The survey has to be ready for `estimate`.
pub fn Survey.plan_from_findings(self, amount: Int, measure: Str? = none) -> List<Int>
    fails Problem {
  claim if succeeds {
    make_full_use_of(@sources, result, amount) and amount <= @remaining()
  }

  // Finished fieldwork has a first draw from every list, so any amount that remains is enough.
  spec is_mistaken = measure is some(name) and not @measures.has(name)
  claim succeeds == (@is_finished() and not is_mistaken and 0 <= amount <= @remaining())

  figure = if measure is some(name) { @figure_named(name) } else { Figure.members }
  drawable =
    List.filled_by(@sources.size, list => list).filter(list => @sources[list].urn.left() > 0)
  @divide(amount, variances_for_planning(@finished_sample(), figure, drawable))
}

fn Survey.divide(self, amount: Int, variances: [F64]) -> List<Int> fails Problem {
  claim if succeeds {
    make_full_use_of(@sources, result, amount) and amount <= @remaining()
  }

  claim if @has_first_draws_in_hand() { succeeds == (0 <= amount <= @remaining()) }

  @check_affordable(money(amount))
  var strata = List<Stratum>()
  for list, source in @sources {
    invariant strata.size == list and every at, stratum in strata {
      stratum.left == @sources[at].urn.left()
        and stratum.cost == @sources[at].cost
        and (stratum.taken > 0) == @has_or_awaits_answer(at)
    }

    strata.push(Stratum {
      size: source.urn.entries.size,
      taken: @draws_in_hand(list),
      left: source.urn.left(),
      cost: source.cost,
      variance: variances[list],
    })
  }

  needed = least_amount(strata)
  if amount < needed { fail :amount_too_small(needed) }
  allocate(strata, amount)
}

// What a plan takes a list's sample so far to be. A list with no stand-in has to start again,
// however many of its entries were found to have closed.
fn Survey.draws_in_hand(self, list: Size) -> Size {
  claim (result > 0) == @has_or_awaits_answer(list)

  sample = @sample_of(list)
  recorded = if sample.has_stand_in() { sample.measured() } else { 0 }
  recorded + @count_standing(list, :waiting)
}

// Whether the draws can be made for this amount, and leave too little of it to buy one more.
spec fn make_full_use_of(sources: [Source], counts: [Int], amount: Int) -> Bool {
  unspent = amount - price_of(sources, counts)
  are_available(sources, counts)
    and unspent >= 0
    and every list, source in sources { counts[list] == source.urn.left() or source.cost > unspent }
}

spec fn Survey.has_first_draws_in_hand(self) -> Bool {
  every list, source in @sources { source.urn.left() == 0 or @has_or_awaits_answer(list) }
}

spec fn Survey.has_or_awaits_answer(self, list: Int) -> Bool {
  @has_answer(list) or @ledger.rows.any(row => row.list == list and row.status is :waiting)
}
