// Draws entries with the caller's random numbers, and charges for them.

part of multiframe

// Draws `counts[i]` more entries from list i, and charges for them. Each draw uses the next of the
// random numbers, which should be independent and uniform, at least 0 and below 1.
pub fn Survey.draw(edit self, counts: [Int], random_numbers: [F64]) -> List<Draw> fails Problem {
  claim if succeeds { @spent() <= @budget }
  claim if succeeds { @spent() == old @spent() + price_of(old @sources, counts) }

  // The caller is given exactly the new draws, and each list gives as many as were asked for.
  spec first_id = (old @ledger.rows).size
  claim if succeeds { @ledger.rows.size == first_id + result.size }
  claim if succeeds {
    every at, draw in result { draw.id == first_id + at and @awaits(draw) }
  }

  claim if succeeds {
    every list, count in counts { @times_drawn(list) == (old self).times_drawn(list) + count }
  }

  claim identical(@profiles, old @profiles) and (old @ledger.rows).is_prefix_of(@ledger.rows)

  // Every round that's possible and affordable is drawn.
  claim succeeds
    == (are_available(old @sources, counts)
      and price_of(old @sources, counts) <= old @remaining()
      and counts.sum() <= random_numbers.size
      and every at in 0..counts.sum() { 0.0 <= random_numbers[at] < 1.0 })

  @check_affordable(@cost_of(counts))
  needed = counts.sum()
  if random_numbers.size < needed { fail :too_few_random_numbers(needed) }
  if random_numbers[..needed].find_where(number => not is_random_number(number)) is some(at) {
    fail :bad_random_number(at)
  }

  var draws = List<Draw>()
  for list, count in counts {
    invariant keeps_lists(old @sources, @sources)
    invariant @spent() == old @spent() + price_of(old @sources, counts[..list])

    // The draws so far are the rows that were added.
    invariant @ledger.rows.size == first_id + draws.size
      and (old @ledger.rows).is_prefix_of(@ledger.rows)
      and every at, draw in draws { draw.id == first_id + at and @awaits(draw) }

    // The prover can find this and its twin below, but only by a long search.
    invariant every other, wanted in counts {
      @times_drawn(other) == (old self).times_drawn(other) + if other < list { wanted } else { 0 }
    }

    // The budget covers the whole round, and so any one draw in it.
    prove count == 0 or @sources[list].cost <= @budget by {
      one_draw_is_within_price(old @sources, counts, list)
    }

    spec before_list = self
    for done in 0..count {
      invariant keeps_lists(old @sources, @sources)
      invariant @spent()
        == old @spent() + price_of(old @sources, counts[..list]) + done * @sources[list].cost

      // That holds after each draw too.
      invariant @ledger.rows.size == first_id + draws.size
        and (old @ledger.rows).is_prefix_of(@ledger.rows)
        and every at, draw in draws { draw.id == first_id + at and @awaits(draw) }

      // Only this list's count grows.
      invariant every other in 0..counts.size {
        @times_drawn(other) == before_list.times_drawn(other) + if other == list { done } else { 0 }
      }

      entry = @sources[list].urn.draw(random_numbers[draws.size])

      // The urn has given every entry that's in the ledger, and never gives one again.
      spec added = Row { list, entry, cost: @sources[list].cost, status: :waiting }
      proof distinct_push(@ledger.rows, added, row => (row.list, row.entry))
      id = @ledger.add(list, entry, @sources[list].cost)
      prove @ledger.rows[id].cost <= @budget
      draws.push(@draw_with_id(id))
    }
  }

  draws
}

proof fn one_draw_is_within_price(sources: [Source], counts: [Int], list: Int) {
  require are_available(sources, counts), 0 <= list < counts.size

  claim counts[list] == 0 or sources[list].cost <= price_of(sources, counts)
}

// The draws whose outcome hasn't been recorded.
pub fn Survey.waiting(self) -> List<Draw> {
  claim every draw in result { @awaits(draw) }
  claim result.size == @ledger.rows.count(row => row.status is :waiting)

  var draws = List<Draw>()
  for id, row in @ledger.rows {
    if row.status is :waiting { draws.push(@draw_with_id(id)) }
  }

  draws
}

// Whether this draw was made, and its outcome hasn't been recorded.
spec fn Survey.awaits(self, draw: Draw) -> Bool {
  row = @ledger.rows.get(draw.id) else return false
  row.status is :waiting and draw.list == @sources[row.list].name and draw.entry == row.entry
}

fn Survey.cost_of(self, counts: [Int]) -> Int fails Problem {
  claim succeeds == are_available(@sources, counts)
  claim if succeeds { result == price_of(@sources, counts) }

  if counts.size != @sources.size { fail :wrong_number_of_counts(@sources.size) }

  var total = 0
  for list, source in @sources {
    invariant total == price_of(@sources, counts[..list])

    left = source.urn.left()
    if not (0 <= counts[list] <= left) { fail :count_out_of_range(source.name, left) }
    total += counts[list] * source.cost
  }

  total
}

// Whether there's a count for each list, and the list has that many entries left.
spec fn are_available(sources: [Source], counts: [Int]) -> Bool {
  counts.size == sources.size
    and every list, source in sources { 0 <= counts[list] <= source.urn.left() }
}

// What it costs to draw `counts[i]` entries from each list i.
spec fn price_of(sources: [Source], counts: [Int]) -> Int {
  range_list(0, counts.size)
    .sum(list => (counts.get(list) else 0) * (sources.get(list)?.cost else 0))
}

fn Survey.draw_with_id(self, id: Size) -> Draw {
  row = @ledger.rows[id]
  Draw { id, list: @sources[row.list].name, entry: row.entry }
}
