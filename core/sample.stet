// Finished fieldwork, arranged for estimating. A domain is the members that are in exactly the same
// lists, so each member is in one domain.

import ./ledger { Row }
import ./profiles { Profiles }

pub data Sample { lists: List<ListSample>, domains: List<Domain> }

pub data ListSample { size: Size, answered: Size }

// `observations[i]` holds the draws from `lists[i]`, and `seen` counts the members that they
// reached.
pub data Domain { lists: List<Size>, observations: List<List<Observation>>, seen: Size }

// A draw that reached a member, which has this many entries in the list that it was drawn from.
pub data Observation { entries: Size, values: List<F64> }

// What's being added up.
pub type Figure = members | measure(Size)

// A member's value is spread over its entries in a list, since each is a chance of being drawn.
pub fn Observation.value(self, figure: Figure) -> F64 {
  of_member = match figure {
    :members => 1.0
    :measure(at) => @values[at]
  }

  of_member / F64(@entries)
}

// Whether every entry has answered, so that the list has no sampling error.
pub fn ListSample.is_census(self) -> Bool { @answered == @size }

// How many entries each answer stands for.
pub fn ListSample.expansion(self) -> F64 { F64(@size) / F64(@answered) }

// The variance of the list's estimated total, for each unit of variance among its entries.
pub fn ListSample.variance_factor(self) -> F64 { F64(@size - @answered) * @expansion() }

// Returns the domains that were seen, those with the fewest lists first. The reports must have no
// conflicts.
pub fn group_by_domain(rows: [Row], profiles: Profiles) -> List<Domain> {
  var domains = Map<List<Size>, Domain>()
  for row in rows {
    member = row.member() else continue
    some([profile]) = profiles.get(member) else panic("a settled member has one profile")
    var lists = copy profile.lists
    lists.dedup()
    slot = lists.find(row.list) else panic("a settled member is in each list that led to it")

    edit domain = domains.get_or_insert_by(lists, () => unseen_domain(lists))
    observation = Observation { entries: profile.entries_in(row.list), values: profile.values }
    domain.observations[slot].push(observation)
    if row.status is :contact(_) { domain.seen += 1 }
  }

  var found = domains.values()
  found.sort_by(domain => (domain.lists.size, domain.lists[..]))
  found
}

fn unseen_domain(lists: [Size]) -> Domain {
  Domain { lists, observations: lists.map(_ => List<Observation>()), seen: 0 }
}
