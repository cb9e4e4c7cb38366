// Finds the reports that can't all be true. Conflicts are worked out from the reports and the draws
// each time, so the only way to clear one is to remove its cause.

import ./ledger { Row }
import ./profiles { Profile, Profiles }

pub type Conflict =
  // The member's reports disagree about its lists or its values.
  | reports_differ(Text)
  // The member was drawn from the list more often than its report names that list.
  | entry_denied(Text, Text)
  // These members claim more entries in the list than it has left unidentified.
  | too_many_claims(Text, List<Text>)

pub Conflict is Shown {
  fn text(self) -> Text {
    match self {
      :reports_differ(member) => "the reports from {member} disagree"
      :entry_denied(member, list) => "{member} leaves out an entry in {list} that led to it"
      :too_many_claims(list, members) => "{list} has too few entries left for {members.join(", ")}"
    }
  }
}

// The members to ask again.
pub fn Conflict.members(self) -> List<Text> {
  match self {
    :reports_differ(member) | :entry_denied(member, _) => [member]
    :too_many_claims(_, members) => members
  }
}

pub fn differing_reports(profiles: Profiles) -> List<Conflict> {
  claim result.is_empty() == reports_agree(profiles)

  var conflicts = List<Conflict>()
  for member, versions in profiles {
    if versions.size > 1 { conflicts.push(:reports_differ(member)) }
  }

  conflicts
}

// Compares the reports with what was drawn from one list. A member whose reports differ is left
// until it has been settled.
pub fn list_conflicts(
  list: Size,
  name: Str,
  size: Size,
  rows: [Row],
  profiles: Profiles,
) -> List<Conflict> {
  claim result.is_empty()
    == (no_entry_is_denied(list, rows, profiles) and has_room(list, size, rows, profiles))

  times_drawn = count_draws(list, rows)
  var conflicts = List<Conflict>(), claimants = List<Text>(), unmatched_claims = 0
  spec all = profiles.entry_list()
  for member, versions in profiles {
    invariant conflicts.is_empty() == every other, reports in profiles {
      _rest.has(other) or owns_its_draws(other, reports, list, rows)
    }

    invariant unmatched_claims == all[..all.size - _rest.size()].sum(
      entry => undrawn_entries(entry.key, entry.value, list, rows)
    )

    [profile] = versions else continue
    claimed = profile.entries_in(list)
    drawn = times_drawn.get(member) else 0
    if claimed < drawn { conflicts.push(:entry_denied(member, name)) }
    if claimed > drawn {
      claimants.push(member)
      unmatched_claims += claimed - drawn
    }
  }

  identified = rows.count(row => row.list == list and row.status.is_finding())
  if unmatched_claims > size - identified { conflicts.push(:too_many_claims(name, claimants)) }
  conflicts
}

fn count_draws(list: Size, rows: [Row]) -> Map<Text, Int> {
  claim every member: Text { (result.get(member) else 0) == draws_of(member, list, rows) }

  var counts = Map<Text, Int>()
  for row in rows {
    if row.list == list and row.member() is some(member) { counts.increment(member) }
  }

  counts
}

spec fn draws_of(member: Text, list: Int, rows: [Row]) -> Int {
  rows.count(row => row.list == list and row.member() == member)
}

pub spec fn reports_agree(profiles: Profiles) -> Bool {
  every _, versions in profiles { versions.size <= 1 }
}

pub spec fn no_entry_is_denied(list: Int, rows: [Row], profiles: Profiles) -> Bool {
  every member, versions in profiles { owns_its_draws(member, versions, list, rows) }
}

spec fn owns_its_draws(member: Text, versions: [Profile], list: Int, rows: [Row]) -> Bool {
  [profile] = versions else return true
  profile.lists.count(named => named == list) >= draws_of(member, list, rows)
}

// Whether the list's unidentified entries are enough for those that members claim, beyond the ones
// that led to them. A drawn entry is only free while nothing is known of whose it is.
pub spec fn has_room(list: Int, size: Int, rows: [Row], profiles: Profiles) -> Bool {
  identified = rows.count(row => row.list == list and row.status is not :waiting | :no_answer)
  claimed = profiles.entry_list().sum(entry => undrawn_entries(entry.key, entry.value, list, rows))
  identified + claimed <= size
}

spec fn undrawn_entries(member: Text, versions: [Profile], list: Int, rows: [Row]) -> Int {
  [profile] = versions else return 0
  max(profile.lists.count(named => named == list) - draws_of(member, list, rows), 0)
}
