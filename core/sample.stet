// Finished fieldwork, arranged for estimating. A domain is the members that are in exactly the same
// lists, so each member is in one domain.

import ./ledger { Row }
import ./profiles { Profile, Profiles }

pub data Sample { lists: List<ListSample>, domains: List<Domain> }

// `answered` includes the entries that were found to be ineligible.
pub data ListSample { size: Size, answered: Size, ineligible: Size = 0 }

// `reached[i]` has a profile for each draw from `lists[i]`. `seen` counts each member only once.
pub data Domain { lists: List<Size>, reached: List<List<Profile>>, seen: Size }

// What's being added up.
pub type Figure = members | measure(Size)

pub fn Figure.value_in(self, profile: Profile) -> F64 {
  match self {
    :members => 1.0
    :measure(at) => profile.values[at]
  }
}

// Whether every entry has answered, so that the list has no sampling error.
pub fn ListSample.is_census(self) -> Bool { @answered == @size }

// How many entries each answer stands for.
pub fn ListSample.expansion(self) -> F64 {
  if @is_census() { 1.0 } else { F64(@size) / F64(@answered) }
}

// The variance of the list's estimated total, for each unit of variance among its entries.
pub fn ListSample.variance_factor(self) -> F64 { F64(@size - @answered) * @expansion() }

// Returns the domains that were seen, those with the fewest lists first. The reports must have no
// conflicts.
pub fn group_by_domain(rows: [Row], profiles: Profiles) -> List<Domain> {
  var domains = Map<List<Size>, Domain>()
  for row in rows {
    member = row.member() else continue
    versions = profiles.get(member) else continue  // It has only declined.
    [profile] = versions else panic("a settled member has one profile")
    var lists = copy profile.lists
    lists.dedup()
    slot = lists.find(row.list) else panic("a settled member is in each list that led to it")

    edit domain = domains.get_or_insert_by(lists, () => unseen_domain(lists))
    domain.reached[slot].push(profile)
    if row.status is :contact(_) { domain.seen += 1 }
  }

  var found = domains.values()
  found.sort_by(domain => (domain.lists.size, domain.lists[..]))
  found
}

fn unseen_domain(lists: [Size]) -> Domain {
  Domain { lists, reached: lists.map(_ => List<Profile>()), seen: 0 }
}
