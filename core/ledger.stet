// Every draw that has been made, whom it reached, and what it has cost.

// Of the draws that reach one member, the first to be recorded is the contact, and the others are
// repeats.
pub type Status = waiting | no_answer | ineligible | contact(Text) | repeat(Text)

// A draw's id is the position of its row. `list` is a position among the survey's lists.
pub data Row { list: Size, entry: Text, cost: Money, status: Status }

pub type Money = Int where it >= 0

pub type Ledger { pub readonly rows: List<Row>, pub readonly spent: Int, contacted: Set<Text> }
  // Every draw is paid for but the repeats.
  claim @spent == @rows.sum(row => if row.status is :repeat(_) { 0 } else { row.cost })

  // So a member is charged for exactly one contact, however many draws reached it.
  claim every member: Text {
    @rows.count(row => row.is_contact_with(member)) == if @contacted.has(member) { 1 } else { 0 }
  }

  claim every row in @rows {
    if row.member() is some(member) { @contacted.has(member) }
  }

  claim every method { keeps_draws(old @rows, @rows) }
  claim every method except [add] { @rows.size == (old @rows).size }

// Whether every draw is still there, with no change but to its status.
pub spec fn keeps_draws(before: [Row], after: [Row]) -> Bool {
  before.size <= after.size and every id, row in before {
    after[id].list == row.list and after[id].entry == row.entry and after[id].cost == row.cost
  }
}

pub fn Row.member(self) -> Str? {
  claim if result is some(member) {
    @status == :contact(member) or @status == :repeat(member)
  } else {
    @status is not :contact(_) | :repeat(_)
  }

  match @status {
    :contact(member) | :repeat(member) => member
    :waiting | :no_answer | :ineligible => none
  }
}

// Whether it's known whose entry this is, even if that's nobody's.
pub fn Row.is_answered(self) -> Bool { @status is :contact(_) | :repeat(_) | :ineligible }

spec fn Row.is_contact_with(self, member: Text) -> Bool {
  @status is :contact(reached) and reached == member
}

pub spec fn Ledger.has_reached(self, member: Text) -> Bool {
  @rows.any(row => row.member() == member)
}

pub fn Ledger.new() -> Ledger { Ledger { rows: [], spent: 0, contacted: Set() } }

// Charges for a new draw, and returns its id.
pub fn Ledger.add(edit self, list: Size, take entry: Text, cost: Money) -> Size {
  claim @spent == old @spent + cost

  @rows.push(Row { list, entry, cost, status: :waiting })
  @spent += cost
  @rows.size - 1
}

// Notes whom a draw reached, and refunds it if that member has been paid for already.
pub fn Ledger.identify(edit self, id: Size, member: Str) {
  require id < @rows.size, @rows[id].status is :waiting

  if @contacted.has(member) {
    @rows[id].status = :repeat(member)
    @spent -= @rows[id].cost
  } else {
    @rows[id].status = :contact(member)
    @contacted.add(member)
  }
}

pub fn Ledger.mark_no_answer(edit self, id: Size) {
  require id < @rows.size, @rows[id].status is :waiting

  @rows[id].status = :no_answer
}

pub fn Ledger.mark_ineligible(edit self, id: Size) {
  require id < @rows.size, @rows[id].status is :waiting

  @rows[id].status = :ineligible
}

// Puts a draw that reached no member back to waiting.
pub fn Ledger.reopen(edit self, id: Size) {
  require id < @rows.size, @rows[id].member() is none

  @rows[id].status = :waiting
}

// Puts all of a member's draws back to waiting, and charges again for those that were refunded.
pub fn Ledger.forget(edit self, member: Str) {
  for edit row in @rows {
    if row.member() == member { row.status = :waiting }
  }

  _ = @contacted.swap_remove(member)
  @spent = @rows.sum(row => if row.status is :repeat(_) { 0 } else { row.cost })
}
