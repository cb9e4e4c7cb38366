// Every draw that has been made, and what it has cost.

// A draw's id is the position of its row. `list` is a position among the survey's lists.
pub data Row { list: Size, entry: Text, cost: Money }

pub type Money = Int where it >= 0

pub type Ledger { pub readonly rows: List<Row>, pub readonly spent: Int }
  claim @spent == @rows.sum(row => row.cost)

pub fn Ledger.new() -> Ledger { Ledger { rows: [], spent: 0 } }

// Charges for a new draw, and returns its id.
pub fn Ledger.add(edit self, list: Size, take entry: Text, cost: Money) -> Size {
  claim @spent == old @spent + cost

  @rows.push(Row { list, entry, cost })
  @spent += cost
  @rows.size - 1
}
