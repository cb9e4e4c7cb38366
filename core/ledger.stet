// Every draw that has been made, whom it led to, and what it has cost.

// Of the draws that lead to one member, the first to be recorded is the contact, and the others are
// repeats, whether or not the member answered.
pub type Status = waiting | no_answer | ineligible | contact(Text) | repeat(Text)

// When two copies of a survey have different outcomes for a draw, the higher one is kept.
pub fn Status.rank(self) -> Int {
  match self {
    :waiting => 0
    :no_answer => 1
    :ineligible | :contact(_) | :repeat(_) => 2
  }
}

pub fn Status.is_finding(self) -> Bool {
  claim result == (self is not :waiting | :no_answer)

  self is :ineligible | :contact(_) | :repeat(_)
}

// Which of a member's draws is charged is no part of their outcomes.
pub fn Status.is_same_outcome(self, other: Status) -> Bool {
  claim result
    == (self == other
      or (self is :contact(ours) and other == :repeat(ours))
      or (self is :repeat(ours) and other == :contact(ours)))

  match self {
    :contact(member) | :repeat(member) =>
      other is :contact(named) | :repeat(named) and named == member
    :waiting | :no_answer | :ineligible => other == self
  }
}

// Whether a draw has their outcome if it ranks above ours, and is otherwise as we had it.
pub spec fn keeps_higher(ours: Status, theirs: Status, kept: Status) -> Bool {
  is_higher =
    (ours is :waiting and theirs is not :waiting) or (ours is :no_answer and theirs.is_finding())
  if is_higher { kept.is_same_outcome(theirs) } else { kept == ours }
}

pub spec fn are_at_odds(ours: Status, theirs: Status) -> Bool {
  ours.is_finding() and theirs.is_finding() and not ours.is_same_outcome(theirs)
}

// A draw's id is the position of its row. `list` is a position among the survey's lists.
pub data Row { list: Size, entry: Text, cost: Money, status: Status }

pub type Money = Int where it >= 0

pub type Ledger { pub readonly rows: List<Row>, pub readonly spent: Int, contacted: Set<Text> }
  // Every draw is paid for but the repeats.
  claim @spent == @rows.sum(row => if row.status is :repeat(_) { 0 } else { row.cost })

  // So a member is charged for exactly one contact, however many draws led to it.
  claim every member: Text {
    @rows.count(row => row.is_contact_with(member)) == if @contacted.has(member) { 1 } else { 0 }
  }

  claim every row in @rows {
    if row.member() is some(member) { @contacted.has(member) }
  }

  claim every method { keeps_draws(old @rows, @rows) }
  claim every method except [add] { @rows.size == (old @rows).size }

// Whether every draw is still there, with no change but to its status.
pub spec fn keeps_draws(before: [Row], after: [Row]) -> Bool {
  before.size <= after.size and every id, row in before {
    after[id].list == row.list and after[id].entry == row.entry and after[id].cost == row.cost
  }
}

// Whether `rows` begins with the draws in `first`, whatever came of them.
pub fn are_first_draws(first: [Row], rows: [Row]) -> Bool {
  first.size <= rows.size
    and every id, row in first { rows[id].list == row.list and rows[id].entry == row.entry }
}

pub fn Row.member(self) -> Str? {
  claim if result is some(member) {
    @status == :contact(member) or @status == :repeat(member)
  } else {
    @status is not :contact(_) | :repeat(_)
  }

  match @status {
    :contact(member) | :repeat(member) => member
    :waiting | :no_answer | :ineligible => none
  }
}

pub fn Row.charge(self) -> Money {
  if @status is :repeat(_) { 0 } else { @cost }
}

spec fn Row.is_contact_with(self, member: Text) -> Bool {
  @status is :contact(reached) and reached == member
}

pub spec fn Ledger.has_identified(self, member: Text) -> Bool {
  @rows.any(row => row.member() == member)
}

pub fn Ledger.new() -> Ledger { Ledger { rows: [], spent: 0, contacted: Set() } }

// A member that has no contact, or more than one.
pub data Mischarged { member: Text }

// The ledger that has these rows.
pub fn Ledger.of(take rows: List<Row>) -> Ledger fails Mischarged {
  claim if succeeds { result.rows == old rows }

  var contacted = Set<Text>()
  for row in rows {
    :contact(member) = row.status else continue
    if contacted.has(member) { fail Mischarged { member } }
    contacted.add(member)
  }

  for row in rows {
    if row.status is :repeat(member) and not contacted.has(member) { fail Mischarged { member } }
  }

  spent = rows.sum(row => row.charge())
  Ledger { rows, spent, contacted }
}

pub fn Ledger.knows(self, member: Str) -> Bool {
  claim result == @has_identified(member)

  @contacted.has(member)
}

// Charges for a new draw, and returns its id.
pub fn Ledger.add(edit self, list: Size, take entry: Text, cost: Money) -> Size {
  claim @spent == old @spent + cost

  @rows.push(Row { list, entry, cost, status: :waiting })
  @spent += cost
  @rows.size - 1
}

// Notes whom a draw led to, and refunds it if that member has been paid for already.
pub fn Ledger.identify(edit self, id: Size, member: Str) {
  require id < @rows.size, @rows[id].status is :waiting

  if @contacted.has(member) {
    @rows[id].status = :repeat(member)
    @spent -= @rows[id].cost
  } else {
    @rows[id].status = :contact(member)
    @contacted.add(member)
  }
}

pub fn Ledger.mark_no_answer(edit self, id: Size) {
  require id < @rows.size, @rows[id].status is :waiting

  @rows[id].status = :no_answer
}

pub fn Ledger.mark_ineligible(edit self, id: Size) {
  require id < @rows.size, @rows[id].status is :waiting

  @rows[id].status = :ineligible
}

// Puts a draw that led to no member back to waiting.
pub fn Ledger.reopen(edit self, id: Size) {
  require id < @rows.size, @rows[id].member() is none

  @rows[id].status = :waiting
}

// Puts all of a member's draws back to waiting, and charges again for those that were refunded.
pub fn Ledger.forget(edit self, member: Str) {
  for edit row in @rows {
    if row.member() == member { row.status = :waiting }
  }

  _ = @contacted.swap_remove(member)
  @spent = @rows.sum(row => row.charge())
}

// The ids of the draws for which both this ledger and `statuses` have findings, but different ones.
pub fn Ledger.disputed_by(self, statuses: [Status]) -> List<Int> {
  require statuses.size <= @rows.size

  claim every id: Int {
    result.has(id) == (0 <= id < statuses.size and are_at_odds(@rows[id].status, statuses[id]))
  }

  var ids = List<Int>()
  for id, theirs in statuses {
    ours = @rows[id].status
    if ours.is_finding() and theirs.is_finding() and not ours.is_same_outcome(theirs) {
      ids.push(id)
    }
  }

  ids
}

// Gives each of the first draws its outcome in `statuses`, if that ranks above the one that it has.
pub fn Ledger.take_in(edit self, statuses: [Status]) {
  require statuses.size <= @rows.size

  claim @spent <= old @spent
  claim every id, row in old @rows {
    keeps_higher(row.status, statuses.get(id) else :waiting, @rows[id].status)
  }

  // The repeats go last, so that a new member is charged for the same draw as in `statuses`.
  for id, status in statuses {
    invariant every other, row in old @rows {
      is_done = other < id and statuses[other] is not :repeat(_)
      keeps_higher(
        row.status,
        if is_done { statuses[other] } else { :waiting },
        @rows[other].status,
      )
    }

    if status is not :repeat(_) { @raise(id, status) }
  }

  for id, status in statuses {
    invariant every other, row in old @rows {
      is_done = other < statuses.size and (other < id or statuses[other] is not :repeat(_))
      keeps_higher(
        row.status,
        if is_done { statuses[other] } else { :waiting },
        @rows[other].status,
      )
    }

    if status is :repeat(_) { @raise(id, status) }
  }
}

fn Ledger.raise(edit self, id: Size, status: Status) {
  require id < @rows.size

  claim @spent <= old @spent
  claim keeps_higher((old @rows)[id].status, status, @rows[id].status)
  claim every other, row in old @rows { other == id or @rows[other] == row }

  if status.rank() <= @rows[id].status.rank() { return }
  @reopen(id)
  match status {
    :contact(member) | :repeat(member) => @identify(id, member)
    :waiting | :no_answer | :ineligible => @rows[id].status = status
  }
}
