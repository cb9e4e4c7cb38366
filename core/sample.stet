// Finished fieldwork, arranged for estimating. A domain is the members that are in exactly the same
// lists, so each member is in one domain.

import ./ledger { Row }
import ./profiles { Profile, Profiles }

pub data Sample { lists: List<ListSample>, domains: List<Domain> }

// `answered` includes the entries that were found to be ineligible, and leaves out the `declined`,
// whose members exist but have no report.
pub data ListSample { size: Size, answered: Size, ineligible: Size = 0, declined: Size = 0 }

// `reached[i]` has a profile for each draw from `lists[i]`. `seen` counts each member only once.
pub data Domain { lists: List<Size>, reached: List<List<Profile>>, seen: Size }

// What's being added up.
pub type Figure = members | measure(Size)

pub fn Figure.value_in(self, values: [F64]) -> F64 {
  match self {
    :members => 1.0
    :measure(at) => values[at]
  }
}

// Whether every entry has answered, so that the list has no sampling error.
pub fn ListSample.is_census(self) -> Bool { @answered == @size }

// The draws that showed whether their entry is a member's.
pub fn ListSample.screened(self) -> Int { @answered + @declined }

// The draws that led to a member with a report.
pub fn ListSample.reported(self) -> Int { @answered - @ineligible }

// Closed entries can't stand in for members that declined, so they only count beside a report.
pub fn ListSample.usable_answers(self) -> Size {
  if @declined > 0 and @reported() == 0 { 0 } else { @answered }
}

// A list with one answer to stand for several entries can't show how much they vary.
pub fn ListSample.has_standard_error(self) -> Bool {
  @is_census() or (if @declined > 0 { @reported() } else { @answered }) >= 2
}

// How many entries each of this many draws stands for, if they're a simple random sample.
pub fn ListSample.entries_per(self, draws: Int) -> F64 {
  if draws == @size { 1.0 } else { F64(@size) / F64(draws) }
}

// How many entries each report stands for, including its part of the members that declined.
pub fn ListSample.expansion(self) -> F64 {
  if @declined == 0 { return @entries_per(@answered) }
  F64(@size) * F64(@reported() + @declined) / (F64(@screened()) * F64(@reported()))
}

// The variance of a total from a simple random sample of this many draws, for each unit of variance
// among the list's entries.
pub fn ListSample.variance_factor(self, draws: Int) -> F64 {
  F64(@size - draws) * @entries_per(draws)
}

// What it adds to a total's variance that some members declined, for each unit of variance among
// the entries that haven't closed.
pub fn ListSample.declining_factor(self) -> F64 {
  if @declined == 0 { 0.0 } else { @entries_per(@screened()) * @expansion() * F64(@declined) }
}

// Returns the domains that were seen, those with the fewest lists first. The reports must have no
// conflicts.
pub fn group_by_domain(rows: [Row], profiles: Profiles) -> List<Domain> {
  var domains = Map<List<Size>, Domain>()
  for row in rows {
    member = row.member() else continue
    versions = profiles.get(member) else continue  // It has only declined.
    [profile] = versions else panic("a settled member has one profile")
    var lists = copy profile.lists
    lists.dedup()
    slot = lists.find(row.list) else panic("a settled member is in each list that led to it")

    edit domain = domains.get_or_insert_by(lists, () => unseen_domain(lists))
    domain.reached[slot].push(profile)
    if row.status is :contact(_) { domain.seen += 1 }
  }

  var found = domains.values()
  found.sort_by(domain => (domain.lists.size, domain.lists[..]))
  found
}

pub fn unseen_domain(lists: [Size]) -> Domain {
  Domain { lists, reached: lists.map(_ => List<Profile>()), seen: 0 }
}
