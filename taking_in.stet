// Adds an interviewer's work to a survey that may have moved on since they were given their copy.

part of multiframe

// Takes in what was recorded in `returned` since `start`, which is the copy that the interviewer
// began from or last sent. Nothing that the start already had is taken.
pub fn Survey.take_in(edit self, start: Survey, returned: Survey) fails Problem {
  // It never costs me money, a finding or a report.
  claim @spent() <= old @spent()
  claim @ledger.rows.size == (old @ledger.rows).size
  claim every id, row in old @ledger.rows { not row.status.is_finding() or @ledger.rows[id] == row }
  claim keeps_reports(old @profiles, @profiles)

  claim if succeeds {
    every id, row in old @ledger.rows {
      keeps_higher(row.status, (old self).their_work(start, returned, id), @ledger.rows[id].status)
    }
  }

  // It gains just the reports that the start lacks, from members that weren't left out.
  claim if succeeds {
    every member: Text {
      every profile: Profile {
        has_report(@profiles, member, profile)
          == (has_report(old @profiles, member, profile)
            or (is_new_report(start, returned, member, profile)
              and not (old self).has_dropped(start, member)))
      }
    }
  }

  // Nothing else is refused, and a contradiction isn't.
  claim succeeds
    == ((old self).is_copied_by(start)
      and (old self).is_copied_by(returned)
      and keeps_draws(start.ledger.rows, old @ledger.rows)
      and returned.only_adds_to(start)
      and every id, row in old @ledger.rows {
        not are_at_odds(row.status, (old self).their_work(start, returned, id))
      })

  if not (@has_setup_of(start) and @has_setup_of(returned)) { fail :other_survey }
  if not are_first_draws(start.ledger.rows, @ledger.rows) { fail :start_has_other_draws }
  returned.check_follows(start)

  work = @new_statuses(start, returned)
  disputed = @ledger.disputed_by(work)
  if not disputed.is_empty() { fail :findings_differ(disputed) }

  @ledger.take_in(work)
  @take_in_reports(start, returned)
}

spec fn Survey.is_copied_by(self, other: Survey) -> Bool {
  other.measures == @measures and keeps_lists(@sources, other.sources)
}

// Whether this has just the start's draws, and all of its findings and reports.
spec fn Survey.only_adds_to(self, start: Survey) -> Bool {
  @ledger.rows.size == start.ledger.rows.size
    and keeps_draws(start.ledger.rows, @ledger.rows)
    and every id, row in start.ledger.rows {
      not row.status.is_finding() or row.status.is_same_outcome(@ledger.rows[id].status)
    }
    and every member, versions in start.profiles {
      every profile in versions { has_report(@profiles, member, profile) }
    }
}

spec fn is_new_report(start: Survey, returned: Survey, member: Text, profile: Profile) -> Bool {
  has_report(returned.profiles, member, profile) and not has_report(start.profiles, member, profile)
}

// Whether the start knows the member, and I no longer do.
spec fn Survey.has_dropped(self, start: Survey, member: Text) -> Bool {
  start.ledger.has_identified(member) and not @ledger.has_identified(member)
}

spec fn Survey.their_work(self, start: Survey, returned: Survey, id: Int) -> Status {
  before = start.ledger.rows.get(id) else return :waiting
  after = returned.ledger.rows.get(id) else return :waiting
  if after.member() is some(member) and @has_dropped(start, member) { return :waiting }
  if after.status.is_same_outcome(before.status) { :waiting } else { after.status }
}

// Once the outcomes are in, the only members that I don't know are those that were left out.
fn Survey.take_in_reports(edit self, start: Survey, returned: Survey) {
  proved require returned.sources.size == @sources.size

  claim identical(self, Survey { ..old self, profiles: @profiles })
  claim keeps_reports(old @profiles, @profiles)
  claim every member: Text {
    every profile: Profile {
      has_report(@profiles, member, profile)
        == (has_report(old @profiles, member, profile)
          or (is_new_report(start, returned, member, profile) and @ledger.has_identified(member)))
    }
  }

  for member, versions in returned.profiles {
    invariant keeps_reports(old @profiles, @profiles)
    invariant every other: Text {
      every profile: Profile {
        has_report(@profiles, other, profile)
          == (has_report(old @profiles, other, profile)
            or (not _rest.has(other)
              and is_new_report(start, returned, other, profile)
              and @ledger.has_identified(other)))
      }
    }

    if @ledger.knows(member) {
      @add_reports(member, versions, start.profiles.get(member) else [])
    }
  }
}

// Records each of a member's `versions` that isn't among those that were `sent` before.
fn Survey.add_reports(edit self, member: Text, versions: [Profile], sent: [Profile]) {
  proved require @ledger.has_identified(member)
  proved require every profile in versions { profile.is_normal(@sources.size) }

  claim identical(self, Survey { ..old self, profiles: @profiles })
  claim keeps_reports(old @profiles, @profiles) and keeps_others(old @profiles, @profiles, member)
  claim every profile: Profile {
    has_report(@profiles, member, profile)
      == (has_report(old @profiles, member, profile)
        or (versions.has(profile) and not sent.has(profile)))
  }

  var seen = ProfileSet.of(sent + (@profiles.get(member) else []))
  for at, next in versions {
    invariant every profile: Profile {
      seen.holds(profile) == (sent.has(profile) or has_report(@profiles, member, profile))
    }

    invariant identical(self, Survey { ..old self, profiles: @profiles })
    invariant keeps_reports(old @profiles, @profiles)
      and keeps_others(old @profiles, @profiles, member)
    invariant every profile: Profile {
      has_report(@profiles, member, profile)
        == (has_report(old @profiles, member, profile)
          or (versions[..at].has(profile) and not sent.has(profile)))
    }

    if seen.has(next) { continue }
    seen.add(next)
    @profiles.get_or_insert(member, []).push(next)
  }
}

// Budgets aren't compared, since either may have changed while the interviewer was out.
fn Survey.has_setup_of(self, other: Survey) -> Bool {
  claim result == @is_copied_by(other)

  @measures == other.measures
    and @sources.size == other.sources.size
    and every list, source in @sources { source.is_same_list(other.sources[list]) }
}

// Drawing reorders a list's entries, so their order doesn't count.
fn Source.is_same_list(self, other: Source) -> Bool {
  claim result
    == (@name == other.name
      and @cost == other.cost
      and is_permutation(other.urn.entries, @urn.entries))

  @name == other.name
    and @cost == other.cost
    and @urn.entries.sorted() == other.urn.entries.sorted()
}

// An interviewer may only add to their start, since a draw or a correction couldn't be taken in.
fn Survey.check_follows(self, start: Survey) fails Problem {
  proved require keeps_lists(start.sources, @sources)

  claim succeeds == @only_adds_to(start)

  if @ledger.rows.size != start.ledger.rows.size
      or not are_first_draws(start.ledger.rows, @ledger.rows) {
    fail :return_has_other_draws
  }

  for id, row in start.ledger.rows {
    if row.status.is_finding() and not row.status.is_same_outcome(@ledger.rows[id].status) {
      fail :finding_changed(id)
    }
  }

  for member, versions in start.profiles {
    kept = ProfileSet.of(@profiles.get(member) else [])
    if not versions.all(profile => kept.has(profile)) { fail :report_changed(member) }
  }
}

// The return's status for each draw that's the interviewer's work, and `waiting` for the others.
// Work on a member that has been reopened since the start is left out.
fn Survey.new_statuses(self, start: Survey, returned: Survey) -> List<Status> {
  claim result.size == returned.ledger.rows.size
  claim every id, status in result { status == @their_work(start, returned, id) }

  List.filled_by(returned.ledger.rows.size, id => {
    row = returned.ledger.rows[id]
    is_old = row.status.is_same_outcome(start.ledger.rows[id].status)
    is_left_out =
      row.member() is some(member) and start.ledger.knows(member) and not @ledger.knows(member)
    if is_old or is_left_out { :waiting } else { row.status }
  })
}
