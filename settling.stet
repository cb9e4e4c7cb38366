// Shows the caller the reports that contradict each other, and takes their decision.

part of multiframe

// The contradictions that have to be settled before there can be totals.
pub fn Survey.conflicts(self) -> List<Conflict> {
  claim result.is_empty() == @is_consistent()

  var found = differing_reports(@profiles)
  for list, source in @sources {
    found += list_conflicts(list, source.name, source.urn.entries.size, @ledger.rows, @profiles)
  }

  found
}

// Whether all of the reports could be true.
spec fn Survey.is_consistent(self) -> Bool {
  reports_agree(@profiles) and every list in 0..@sources.size { @fits_reports(list) }
}

spec fn Survey.fits_reports(self, list: Int) -> Bool {
  source = @sources.get(list) else return false
  no_entry_is_denied(list, @ledger.rows, @profiles)
    and has_room(list, source.urn.entries.size, @ledger.rows, @profiles)
}

// A member's standing reports, oldest first. There's more than one only if they disagree.
pub fn Survey.reports(self, member: Str) -> List<Report> {
  versions = @profiles.get(member) else return []
  versions.map(profile => Report {
    member,
    lists: @names_of(profile.lists),
    values: profile.values,
  })
}

fn Survey.names_of(self, lists: [Size]) -> List<Text> { lists.map(list => @sources[list].name) }

// Replaces a member's reports with the one that you've decided is right. If that still contradicts
// the draws, the member is still flagged.
pub fn Survey.settle(edit self, report: Report) fails Problem {
  claim succeeds == ((old @profiles).has(report.member) and @is_well_formed(report))
  claim if succeeds {
    @profiles[report.member] is [profile] and @is_stored_as(report, profile)
  }

  claim keeps_others(old @profiles, @profiles, report.member)
  claim identical(@ledger, old @ledger)

  if not @ledger.knows(report.member) { fail :unknown_member(report.member) }
  if not @profiles.has(report.member) { fail :no_report(report.member) }
  @profiles[report.member] = [@profile_from(report)]
}
