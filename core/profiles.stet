// What the members have reported about themselves.

// `lists` is sorted, and has a list's position once for each entry that the member has in it.
pub data Profile { lists: List<Size>, values: List<F64> }

// Each member's different accounts of itself. Reports that agree are kept as one.
pub type Profiles = Map<Text, List<Profile>>
