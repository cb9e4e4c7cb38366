// Tells the caller what a survey holds.

part of multiframe

// A draw, and what has come of it. `charge` is its list's cost, or 0 while it's refunded.
pub data DrawState {
  id: Int,
  list: Text,
  entry: Text,
  member: Text?,
  charge: Int,
  standing: Standing,
}

// A list, how many of its draws have each standing, and what they're charged in all.
pub data ListState {
  name: Text,
  cost: Int,
  size: Int,
  waiting: Int,
  no_answer: Int,
  ineligible: Int,
  declined: Int,
  answered: Int,
  charge: Int,
}

pub fn Survey.budget(self) -> Int { @budget }
pub fn Survey.measures(self) -> List<Text> { @measures }

// Every draw, in order of id.
pub fn Survey.draws(self) -> List<DrawState> {
  claim result.size == @ledger.rows.size and result.sum(draw => draw.charge) == @spent()

  List.filled_by(@ledger.rows.size, id => {
    row = @ledger.rows[id]
    DrawState {
      id,
      list: @sources[row.list].name,
      entry: row.entry,
      member: row.member(),
      charge: row.charge(),
      standing: @standing_of(row),
    }
  })
}

// Every list, in the order that they were given.
pub fn Survey.lists(self) -> List<ListState> {
  List.filled_by(@sources.size, list => ListState {
    name: @sources[list].name,
    cost: @sources[list].cost,
    size: @sources[list].urn.entries.size,
    waiting: @count_standing(list, :waiting),
    no_answer: @count_standing(list, :no_answer),
    ineligible: @count_standing(list, :ineligible),
    declined: @count_standing(list, :declined),
    answered: @count_standing(list, :answered),
    charge: @ledger.rows.sum(row => if row.list == list { row.charge() } else { 0 }),
  })
}
