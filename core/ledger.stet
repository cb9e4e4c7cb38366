// Every draw that has been made, whom it led to, and what it has cost.

import ./profiles { Profiles }

// Of the draws that lead to one member, the first to be recorded is the contact, and the others are
// repeats, whether or not the member answered.
pub type Status = waiting | no_answer | ineligible | contact(Text) | repeat(Text)

// A draw's id is the position of its row. `list` is a position among the survey's lists.
pub data Row { list: Size, entry: Text, cost: Money, status: Status }

pub type Money = Int where it >= 0

pub type Ledger { pub readonly rows: List<Row>, pub readonly spent: Int, contacted: Set<Text> }
  // Every draw is paid for but the repeats.
  claim @spent == @rows.sum(row => if row.status is :repeat(_) { 0 } else { row.cost })

  // So a member is charged for exactly one contact, however many draws led to it.
  claim every member: Text {
    @rows.count(row => row.is_contact_with(member)) == if @contacted.has(member) { 1 } else { 0 }
  }

  claim every row in @rows {
    if row.member() is some(member) { @contacted.has(member) }
  }

  claim every method { keeps_draws(old @rows, @rows) }
  claim every method except [add] { @rows.size == (old @rows).size }

// Whether every draw is still there, with no change but to its status.
pub spec fn keeps_draws(before: [Row], after: [Row]) -> Bool {
  before.size <= after.size and every id, row in before {
    after[id].list == row.list and after[id].entry == row.entry and after[id].cost == row.cost
  }
}

pub fn Row.member(self) -> Str? {
  claim if result is some(member) {
    @status == :contact(member) or @status == :repeat(member)
  } else {
    @status is not :contact(_) | :repeat(_)
  }

  match @status {
    :contact(member) | :repeat(member) => member
    :waiting | :no_answer | :ineligible => none
  }
}

pub fn Row.charge(self) -> Money {
  if @status is :repeat(_) { 0 } else { @cost }
}

// Whether the entry is known to be nobody's, or its member has a report, from any of its draws.
pub fn Row.is_answered(self, profiles: Profiles) -> Bool {
  match @status {
    :contact(member) | :repeat(member) => profiles.has(member)
    :ineligible => true
    :waiting | :no_answer => false
  }
}

// Whether the draw was recorded, and counts as no answer.
pub spec fn Row.is_silent(self, profiles: Profiles) -> Bool {
  @status is :no_answer or (@member() is some(member) and not profiles.has(member))
}

spec fn Row.is_contact_with(self, member: Text) -> Bool {
  @status is :contact(reached) and reached == member
}

pub spec fn Ledger.has_identified(self, member: Text) -> Bool {
  @rows.any(row => row.member() == member)
}

pub fn Ledger.new() -> Ledger { Ledger { rows: [], spent: 0, contacted: Set() } }

// A member that has no contact, or more than one.
pub data Mischarged { member: Text }

// The ledger that has these rows.
pub fn Ledger.of(take rows: List<Row>) -> Ledger fails Mischarged {
  var contacted = Set<Text>()
  for row in rows {
    :contact(member) = row.status else continue
    if contacted.has(member) { fail Mischarged { member } }
    contacted.add(member)
  }

  for row in rows {
    if row.status is :repeat(member) and not contacted.has(member) { fail Mischarged { member } }
  }

  spent = rows.sum(row => row.charge())
  Ledger { rows, spent, contacted }
}

pub fn Ledger.knows(self, member: Str) -> Bool {
  claim result == @has_identified(member)

  @contacted.has(member)
}

// Charges for a new draw, and returns its id.
pub fn Ledger.add(edit self, list: Size, take entry: Text, cost: Money) -> Size {
  claim @spent == old @spent + cost

  @rows.push(Row { list, entry, cost, status: :waiting })
  @spent += cost
  @rows.size - 1
}

// Notes whom a draw led to, and refunds it if that member has been paid for already.
pub fn Ledger.identify(edit self, id: Size, member: Str) {
  require id < @rows.size, @rows[id].status is :waiting

  if @contacted.has(member) {
    @rows[id].status = :repeat(member)
    @spent -= @rows[id].cost
  } else {
    @rows[id].status = :contact(member)
    @contacted.add(member)
  }
}

pub fn Ledger.mark_no_answer(edit self, id: Size) {
  require id < @rows.size, @rows[id].status is :waiting

  @rows[id].status = :no_answer
}

pub fn Ledger.mark_ineligible(edit self, id: Size) {
  require id < @rows.size, @rows[id].status is :waiting

  @rows[id].status = :ineligible
}

// Puts a draw that led to no member back to waiting.
pub fn Ledger.reopen(edit self, id: Size) {
  require id < @rows.size, @rows[id].member() is none

  @rows[id].status = :waiting
}

// Puts all of a member's draws back to waiting, and charges again for those that were refunded.
pub fn Ledger.forget(edit self, member: Str) {
  for edit row in @rows {
    if row.member() == member { row.status = :waiting }
  }

  _ = @contacted.swap_remove(member)
  @spent = @rows.sum(row => row.charge())
}
