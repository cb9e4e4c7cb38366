// Finds a report among many without a search, so that restoring and taking in stay quick even if
// one member has given thousands that differ. A Set can't do that, since it can't hold floats.

import ./profiles { Profile }

pub type ProfileSet { by_key: Map<ProfileKey, List<Profile>> }

data ProfileKey { lists: List<Size>, values: List<u64> }

// 0.0 and -0.0 are equal, though their bits aren't.
fn bits_of(value: F64) -> u64 {
  if value == 0.0 { 0 } else { value.bits() }
}

fn key_of(profile: Profile) -> ProfileKey {
  claim result.lists == profile.lists and result.values == profile.values.map(bits_of)

  ProfileKey { lists: profile.lists, values: profile.values.map(bits_of) }
}

pub spec fn ProfileSet.holds(self, profile: Profile) -> Bool {
  any key, profiles in @by_key {
    key.lists == profile.lists
      and key.values == profile.values.map(bits_of)
      and profiles.has(profile)
  }
}

pub fn ProfileSet.of(profiles: [Profile]) -> ProfileSet {
  claim every profile: Profile { result.holds(profile) == profiles.has(profile) }

  var set = ProfileSet { by_key: Map() }
  for at, profile in profiles {
    invariant every other: Profile { set.holds(other) == profiles[..at].has(other) }

    set.add(profile)
  }

  set
}

pub fn ProfileSet.has(self, profile: Profile) -> Bool {
  claim result == @holds(profile)

  @by_key.get(key_of(profile)) is some(profiles) and profiles.has(profile)
}

pub fn ProfileSet.add(edit self, profile: Profile) {
  claim every other: Profile {
    @holds(other) == ((old self).holds(other) or other == profile)
  }

  @by_key.get_or_insert(key_of(profile), []).push(profile)
}
