// Samples from overlapping lists whose shared members are only discovered on contact, and combines
// the findings so that nobody is counted double.

pub module

import ./core/allocation { Stratum, allocate, least_amount }
import ./core/ledger { Ledger, Money }
import ./core/problem
import ./core/urn { Urn, is_random_number }

pub type Problem = problem.Problem

// A list to draw from. An entry is whatever you need to make contact, and is never compared with
// another list's. `cost` is the price of one contact, in the budget's unit, such as cents.
pub data SourceList { name: Text, entries: List<Text>, cost: Int }

// An entry to contact. Ids count up from 0.
pub data Draw { id: Int, list: Text, entry: Text }

pub type Survey { budget: Money, sources: List<Source>, ledger: Ledger }

type Source { name: Text, cost: Money, urn: Urn }

pub fn Survey.new(lists: [SourceList], budget: Int) -> Survey fails Problem {
  if first_repeat(lists.map(list => list.name)) is some(name) { fail :repeated_list(name) }

  var sources = List<Source>(), census_cost = 0
  for list in lists {
    if first_repeat(list.entries) is some(entry) { fail :repeated_entry(list.name, entry) }
    cost = money(list.cost)

    // No later sum of costs can overflow, since it's a part of this one.
    list_cost = cost.checked_mul(list.entries.size) else fail :costs_too_large
    census_cost = census_cost.checked_add(list_cost) else fail :costs_too_large
    sources.push(Source { name: list.name, cost, urn: Urn.new(list.entries) })
  }

  Survey { budget: money(budget), sources, ledger: Ledger.new() }
}

// What has been charged so far. A draw is charged as soon as it's made.
pub fn Survey.spent(self) -> Int { @ledger.spent }

pub fn Survey.remaining(self) -> Int { @budget - @spent() }

// Divides an amount among the lists by their sizes and costs, and returns how many more entries to
// draw from each, in the order that the lists were given.
pub fn Survey.plan(self, amount: Int) -> List<Int> fails Problem {
  @check_affordable(money(amount))
  strata = @sources.map(source => Stratum {
    size: source.urn.entries.size,
    taken: source.urn.drawn,
    left: source.urn.left(),
    cost: source.cost,
    variance: 1.0,
  })

  needed = least_amount(strata)
  if amount < needed { fail :amount_too_small(needed) }
  allocate(strata, amount)
}

// Draws `counts[i]` more entries from list i, and charges for them. Each draw uses the next of the
// random numbers, which should be independent and uniform, at least 0 and below 1.
pub fn Survey.draw(edit self, counts: [Int], random_numbers: [F64]) -> List<Draw> fails Problem {
  @check_affordable(@cost_of(counts))
  needed = counts.sum()
  if random_numbers.size < needed { fail :too_few_random_numbers(needed) }
  if random_numbers[..needed].find_where(number => not is_random_number(number)) is some(at) {
    fail :bad_random_number(at)
  }

  var draws = List<Draw>()
  for list, count in counts {
    for _ in 0..count {
      entry = @sources[list].urn.draw(random_numbers[draws.size])
      id = @ledger.add(list, entry, @sources[list].cost)
      draws.push(@draw_with_id(id))
    }
  }

  draws
}

fn Survey.cost_of(self, counts: [Int]) -> Int fails Problem {
  if counts.size != @sources.size { fail :wrong_number_of_counts(@sources.size) }

  var total = 0
  for list, source in @sources {
    left = source.urn.left()
    if not (0 <= counts[list] <= left) { fail :count_out_of_range(source.name, left) }
    total += counts[list] * source.cost
  }

  total
}

fn Survey.check_affordable(self, amount: Int) fails Problem {
  if amount > @remaining() { fail :over_budget(amount, @remaining()) }
}

fn Survey.draw_with_id(self, id: Size) -> Draw {
  row = @ledger.rows[id]
  Draw { id, list: @sources[row.list].name, entry: row.entry }
}

fn money(amount: Int) -> Money fails Problem { Money.of(amount) else fail :negative_amount(amount) }

fn first_repeat(names: [Text]) -> Text? {
  var seen = Set<Str>()
  for name in names {
    if seen.has(name) { return name }
    seen.add(name)
  }

  none
}
