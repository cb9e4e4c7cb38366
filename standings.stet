// Counts each list's draws by what has come of them. Plans, totals and `lists()` all rest on these
// counts.

part of multiframe

// A member's draws all stand as `answered` once it has a report, and as `declined` until then.
pub type Standing = waiting | no_answer | ineligible | declined | answered

fn Survey.standing_of(self, row: Row) -> Standing {
  match row.status {
    :waiting => :waiting
    :no_answer => :no_answer
    :ineligible => :ineligible
    :contact(member) | :repeat(member) => if @profiles.has(member) { :answered } else { :declined }
  }
}

fn Survey.count_standing(self, list: Size, standing: Standing) -> Int {
  @ledger.rows.count(row => row.list == list and @standing_of(row) == standing)
}

fn Survey.sample_of(self, list: Size) -> ListSample {
  claim result.size == @sources[list].urn.entries.size
  claim result.has_stand_in() == @has_answer(list)

  ListSample {
    size: @sources[list].urn.entries.size,
    answered: @count_standing(list, :answered),
    declined: @count_standing(list, :declined),
    ineligible: @count_standing(list, :ineligible),
  }
}

// Whether the list has what a total needs. Closed entries are enough until a draw has led to a
// member. Then only a report will do, since a closed entry says nothing of what members are like.
spec fn Survey.has_answer(self, list: Int) -> Bool {
  if @ledger.rows.any(row => row.list == list and row.member() is not none) {
    @ledger.rows.any(
      row => row.list == list and row.member() is some(member) and @profiles.has(member)
    )
  } else {
    @ledger.rows.any(row => row.list == list and row.status is :ineligible)
  }
}
