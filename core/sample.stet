// Finished fieldwork, arranged for estimating. A domain is the members that are in exactly the same
// lists, so each member is in one domain.

import ./ledger { Row }
import ./profiles { Profile, Profiles }

pub data Sample { lists: List<ListSample>, domains: List<Domain> }

// A list's size, and how many of its draws have each of these standings, just as `ListState` counts
// them. README.md's formulas call them N, a, d and c.
pub data ListSample { size: Size, answered: Size, declined: Size = 0, ineligible: Size = 0 }

// `reached[i]` has a profile for each draw from `lists[i]`. `seen` counts each member only once.
pub data Domain { lists: List<Size>, reached: List<List<Profile>>, seen: Size }

// What's being added up.
pub type Figure = members | measure(Size)

pub fn Figure.value_in(self, values: [F64]) -> F64 {
  match self {
    :members => 1.0
    :measure(at) => values[at]
  }
}

// The draws that showed whether their entry is a member's: a + d + c.
pub fn ListSample.screened(self) -> Int { @answered + @declined + @ineligible }

// The draws that led to a member: a + d.
pub fn ListSample.eligible(self) -> Int { @answered + @declined }

// The draws whose values are known, since an ineligible entry's are 0: a + c, or README.md's n.
pub fn ListSample.measured(self) -> Int { @answered + @ineligible }

// Whether every entry's values are known, so that the list has no sampling error.
pub fn ListSample.is_census(self) -> Bool { @measured() == @size }

// The draws that stand in for the entries whose values aren't known. Once a member has declined,
// only the answered ones can, since a closed entry says nothing of what members are like.
pub fn ListSample.stand_ins(self) -> Int {
  if @declined == 0 { @measured() } else { @answered }
}

// Whether the list has what a total needs from it.
pub fn ListSample.has_stand_in(self) -> Bool { @stand_ins() >= 1 }

// One draw that stands in for several entries can't show how much they vary.
pub fn ListSample.has_standard_error(self) -> Bool { @is_census() or @stand_ins() >= 2 }

// How many entries each of this many draws stands for, if they're a simple random sample.
pub fn ListSample.entries_per(self, draws: Int) -> F64 {
  if draws == @size { 1.0 } else { F64(@size) / F64(draws) }
}

// How many entries each stand-in stands for: N / (a + d + c) × (a + d) / a.
pub fn ListSample.expansion(self) -> F64 {
  // The second factor is 1 here, but would be 0 / 0 if every draw found a closed entry.
  if @declined == 0 { return @entries_per(@screened()) }
  F64(@size) * F64(@eligible()) / (F64(@screened()) * F64(@answered))
}

// The variance of a total from a simple random sample of this many draws, for each unit of variance
// among the list's entries.
pub fn ListSample.variance_factor(self, draws: Int) -> F64 {
  F64(@size - draws) * @entries_per(draws)
}

// What it adds to a total's variance that some members declined, for each unit of variance among
// the eligible entries.
pub fn ListSample.declining_factor(self) -> F64 {
  @entries_per(@screened()) * @expansion() * F64(@declined)
}

// Returns the domains that were seen, those with the fewest lists first. The reports must have no
// conflicts.
pub fn group_by_domain(rows: [Row], profiles: Profiles) -> List<Domain> {
  var domains = Map<List<Size>, Domain>()
  for row in rows {
    member = row.member() else continue
    versions = profiles.get(member) else continue  // It has only declined.
    [profile] = versions else panic("a settled member has one profile")
    var lists = copy profile.lists
    lists.dedup()
    slot = lists.find(row.list) else panic("a settled member is in each list that led to it")

    edit domain = domains.get_or_insert_by(lists, () => unseen_domain(lists))
    domain.reached[slot].push(profile)
    if row.status is :contact(_) { domain.seen += 1 }
  }

  var found = domains.values()
  found.sort_by(domain => (domain.lists.size, domain.lists[..]))
  found
}

pub fn unseen_domain(lists: [Size]) -> Domain {
  Domain { lists, reached: lists.map(_ => List<Profile>()), seen: 0 }
}
