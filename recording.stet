// Records what came of each draw, and undoes that.

part of multiframe

// Records what came of a draw. If it led to a member that's known already, it's refunded.
pub fn Survey.record(edit self, id: Int, outcome: Outcome) fails Problem {
  claim if succeeds {
    is_repeat = (old @ledger.rows).any(row => outcome.is_member_of(row))
    @spent() == old @spent() - if is_repeat { @ledger.rows[id].cost } else { 0 }
  }

  claim if succeeds {
    match outcome {
      :answered(_) | :declined(_) | :same_as(_) => outcome.is_member_of(@ledger.rows[id])
      :ineligible => @ledger.rows[id].status is :ineligible
      :no_answer => @ledger.rows[id].status is :no_answer
    }
  }

  claim every other, row in old @ledger.rows { other == id or @ledger.rows[other] == row }

  // A report is stored as it was given, and doesn't displace any other.
  claim if succeeds and outcome is :answered(report) {
    @profiles[report.member].any(profile => @is_stored_as(report, profile))
      and ((old @profiles).get(report.member) else []).is_prefix_of(@profiles[report.member])
      and keeps_others(old @profiles, @profiles, report.member)
  } else {
    identical(@profiles, old @profiles)
  }

  // Every sensible outcome of a waiting draw is accepted.
  claim succeeds
    == (0 <= id < (old @ledger.rows).size
      and (old @ledger.rows)[id].status is :waiting
      and (old self).can_record(outcome))

  if not (0 <= id < @ledger.rows.size) { fail :unknown_draw(id) }
  if @ledger.rows[id].status is not :waiting { fail :already_recorded(id) }

  match outcome {
    :answered(report) => {
      profile = @profile_from(report)
      @profiles.get_or_insert(report.member, []).push_unique(profile)
      @ledger.identify(id, report.member)
    }
    :declined(member) => {
      check_identity(member)
      @ledger.identify(id, member)
    }
    :same_as(member) => {
      if not @ledger.knows(member) { fail :unknown_member(member) }
      @ledger.identify(id, member)
    }
    :ineligible => @ledger.mark_ineligible(id)
    :no_answer => @ledger.mark_no_answer(id)
  }
}

// Whether this outcome names the member that the row's draw led to.
spec fn Outcome.is_member_of(self, row: Row) -> Bool {
  match self {
    :answered(report) => row.member() == report.member
    :declined(member) | :same_as(member) => row.member() == member
    :ineligible | :no_answer => false
  }
}

spec fn Survey.can_record(self, outcome: Outcome) -> Bool {
  match outcome {
    :answered(report) => @is_well_formed(report)
    :declined(member) => not member.is_blank()
    :same_as(member) => @ledger.has_identified(member)
    :ineligible | :no_answer => true
  }
}

// Undoes `record`, as when an answer comes late or two members were taken for one. If the draw
// led to a member, its reports are dropped, and all of its draws wait to be recorded again.
pub fn Survey.reopen(edit self, id: Int) fails Problem {
  claim succeeds == (0 <= id < @ledger.rows.size)
  claim if succeeds { @ledger.rows[id].status is :waiting }

  // No other member's draws or reports are touched.
  claim every other, row in old @ledger.rows {
    is_same_member = row.member() is some(member) and (old @ledger.rows).get(id)?.member() == member
    @ledger.rows[other].status == if other == id or is_same_member { :waiting } else { row.status }
  }

  claim if succeeds and (old @ledger.rows)[id].member() is some(member) {
    not @ledger.has_identified(member) and keeps_others(old @profiles, @profiles, member)
  } else {
    identical(@profiles, old @profiles)
  }

  if not (0 <= id < @ledger.rows.size) { fail :unknown_draw(id) }

  if @ledger.rows[id].member() is some(member) {
    _ = @profiles.swap_remove(member)
    @ledger.forget(copy member)
  } else {
    @ledger.reopen(id)
  }
}

fn Survey.profile_from(self, report: Report) -> Profile fails Problem {
  claim succeeds == @is_well_formed(report)
  claim if succeeds {
    @is_stored_as(report, result) and result.is_normal(@sources.size)
  }

  check_identity(report.member)
  if report.values.size != @measures.size { fail :wrong_number_of_values(@measures.size) }
  if report.values.find_where(value => not value.is_finite()) is some(at) {
    fail :not_finite(@measures[at])
  }

  var lists = List<Size>()
  for name in report.lists {
    lists.push(@sources.find_where(source => source.name == name) else fail :unknown_list(name))
  }

  Profile { lists: lists.sorted(), values: report.values }
}

spec fn Survey.is_well_formed(self, report: Report) -> Bool {
  not report.member.is_blank()
    and report.values.size == @measures.size
    and report.values.all(value => value.is_finite())
    and report.lists.all(name => @sources.any(source => source.name == name))
}

// Whether the profile has the report's values, and names each list as often as the report does.
spec fn Survey.is_stored_as(self, report: Report, profile: Profile) -> Bool {
  profile.values == report.values and every list, source in @sources {
    profile.lists.count(named => named == list) == report.lists.count(name => name == source.name)
  }
}

// Without this, all the members whose identity was left out would be taken for one.
fn check_identity(member: Str) fails Problem {
  if member.is_blank() { fail :blank_member }
}
