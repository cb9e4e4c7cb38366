// What the members have reported about themselves.

// `lists` is sorted, and has a list's position once for each entry that the member has in it.
pub data Profile { lists: List<Size>, values: List<F64> }

pub fn Profile.entries_in(self, list: Size) -> Size { @lists.count(each => each == list) }

// Each member's different accounts of itself. Reports that agree are kept as one.
pub type Profiles = Map<Text, List<Profile>>

pub spec fn has_report(profiles: Profiles, member: Text, profile: Profile) -> Bool {
  profiles.get(member) is some(versions) and versions.has(profile)
}

// Whether every member's reports are still there, ahead of any new ones.
pub spec fn keeps_reports(before: Profiles, after: Profiles) -> Bool {
  every member, versions in before {
    after.get(member) is some(now) and versions.is_prefix_of(now)
  }
}

// Whether every member but this one has the reports that it had.
pub spec fn keeps_others(before: Profiles, after: Profiles, member: Text) -> Bool {
  every other: Text {
    other == member or identical(after.get(other), before.get(other))
  }
}

// Whether the lists are known ones, in order, so that two profiles that say the same are equal.
pub spec fn Profile.is_normal(self, list_count: Int) -> Bool {
  @lists.is_sorted() and every list in @lists { list < list_count }
}

pub spec fn are_all_different(versions: [Profile], list_count: Int) -> Bool {
  every at, profile in versions {
    profile.is_normal(list_count) and every earlier in 0..at { versions[earlier] != profile }
  }
}
