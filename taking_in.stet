// Adds an interviewer's work to a survey that may have moved on since they were given their copy.

part of multiframe

// Takes in what was recorded in `returned` since `start`, which is the copy that the interviewer
// began from or last sent. Nothing that the start already had is taken.
pub fn Survey.take_in(edit self, start: Survey, returned: Survey) fails Problem {
  if not (@has_setup_of(start) and @has_setup_of(returned)) { fail :other_survey }
  if not are_first_draws(start.ledger.rows, @ledger.rows) { fail :start_has_other_draws }
  returned.check_follows(start)

  work = @new_statuses(start, returned)
  disputed = @ledger.disputed_by(work)
  if not disputed.is_empty() { fail :findings_differ(disputed) }

  @ledger.take_in(work)
  for member, versions in returned.profiles {
    // By now, the only members that are unknown are those whose draws were left out.
    if not @ledger.knows(member) { continue }
    for profile in versions {
      if not has_report(start.profiles, member, profile) {
        @profiles.get_or_insert(member, []).push_unique(profile)
      }
    }
  }
}

fn Survey.has_setup_of(self, other: Survey) -> Bool {
  @budget == other.budget
    and @measures == other.measures
    and @sources.size == other.sources.size
    and every list, source in @sources { source.is_same_list(other.sources[list]) }
}

// Drawing reorders a list's entries, so their order doesn't count.
fn Source.is_same_list(self, other: Source) -> Bool {
  @name == other.name
    and @cost == other.cost
    and @urn.entries.sorted() == other.urn.entries.sorted()
}

// An interviewer may only add to their start, since a draw or a correction couldn't be taken in.
fn Survey.check_follows(self, start: Survey) fails Problem {
  if @ledger.rows.size != start.ledger.rows.size
      or not are_first_draws(start.ledger.rows, @ledger.rows) {
    fail :return_has_other_draws
  }

  for id, row in start.ledger.rows {
    if row.status.is_finding() and not row.status.is_same_outcome(@ledger.rows[id].status) {
      fail :finding_changed(id)
    }
  }

  for member, versions in start.profiles {
    if not versions.all(profile => has_report(@profiles, member, profile)) {
      fail :report_changed(member)
    }
  }
}

// The return's status for each draw that's the interviewer's work, and `waiting` for the others.
// Work on a member that has been reopened since the start is left out.
fn Survey.new_statuses(self, start: Survey, returned: Survey) -> List<Status> {
  List.filled_by(returned.ledger.rows.size, id => {
    row = returned.ledger.rows[id]
    is_old = row.status.is_same_outcome(start.ledger.rows[id].status)
    is_left_out =
      row.member() is some(member) and start.ledger.knows(member) and not @ledger.knows(member)
    if is_old or is_left_out { :waiting } else { row.status }
  })
}
