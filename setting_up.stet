// Makes a survey from the caller's lists, budget and measures.

part of multiframe

// `measures` names the numbers that each member is asked for. Members are counted in any case.
pub fn Survey.new(lists: [SourceList], budget: Int, measures: [Text] = []) -> Survey fails Problem {
  claim if succeeds { result.remaining() == budget and result.spent() == 0 }
  claim if succeeds {
    result.sources.size == lists.size and result.measures == measures
  }

  claim if succeeds {
    every at, source in result.sources { source.is_untouched_copy_of(lists[at]) }
  }

  // Only a repeated name, a negative amount or a cost that can't be added up is refused.
  claim succeeds
    == (budget >= 0
      and measures.all_distinct(measure => measure)
      and lists.all_distinct(list => list.name)
      and lists.all(list => list.cost >= 0 and list.entries.all_distinct(entry => entry))
      and lists.sum(list => list.cost * list.entries.size) <= Int.max_value())

  if first_repeat(measures) is some(name) { fail :repeated_measure(name) }
  if first_repeat(lists.map(list => list.name)) is some(name) { fail :repeated_list(name) }

  var sources = List<Source>(), census_cost = 0
  for list in lists {
    if first_repeat(list.entries) is some(entry) { fail :repeated_entry(list.name, entry) }
    cost = money(list.cost)

    // No later sum of costs can overflow, since it's a part of this one.
    list_cost = cost.checked_mul(list.entries.size) else fail :costs_too_large
    census_cost = census_cost.checked_add(list_cost) else fail :costs_too_large
    sources.push(Source { name: list.name, cost, urn: Urn.new(list.entries) })
  }

  Survey { budget: money(budget), measures, sources, ledger: Ledger.new(), profiles: Map() }
}

spec fn Source.is_untouched_copy_of(self, list: SourceList) -> Bool {
  @name == list.name and @cost == list.cost and @urn.entries == list.entries and @urn.drawn == 0
}

fn first_repeat(names: [Text]) -> Text? {
  claim (result is none) == names.all_distinct(name => name)

  var seen = Set<Str>()
  for at, name in names {
    invariant every other: Text { seen.has(other) == names[..at].has(other) }

    if seen.has(name) { return name }
    seen.add(name)
  }

  none
}
