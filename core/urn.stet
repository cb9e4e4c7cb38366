// Simple random sampling without replacement, as a shuffle that goes one step further at each draw.

// The first `drawn` entries are the sample, in the order that they were drawn.
pub type Urn { pub readonly entries: List<Text>, pub readonly drawn: Size }
  claim @drawn <= @entries.size
  claim @entries.all_distinct(entry => entry)

pub fn Urn.new(take entries: List<Text>) -> Urn {
  proved require entries.all_distinct(entry => entry)

  Urn { entries, drawn: 0 }
}

pub spec fn Urn.has_given(self, entry: Text) -> Bool { @entries[..@drawn].has(entry) }

pub fn Urn.left(self) -> Size {
  claim result == @entries[@drawn..].size

  @entries.size - @drawn
}

pub fn is_random_number(number: F64) -> Bool { 0.0 <= number < 1.0 }

// Draws the entry that's this fraction of the way through those that are left.
pub fn Urn.draw(edit self, random_number: F64) -> Text {
  require @left() > 0

  // One entry joins the sample. None leaves it, and none is lost or copied.
  claim @drawn == old @drawn + 1
  claim @entries[..@drawn] == (old @entries)[..old @drawn] + [result]
  claim is_permutation(@entries, old @entries)
  claim not (old self).has_given(result)

  offset = (random_number * F64(@left())).to_int(0, @left() - 1)
    else panic("a random number is at least 0 and below 1")
  @entries.swap(@drawn, @drawn + offset)
  @drawn += 1
  @entries[@drawn - 1]
}

// Draws this entry if it's the first of those that are left, which leaves their order as it is.
pub fn Urn.draw_if_next(edit self, entry: Str) -> Bool {
  claim result == (old @drawn < @entries.size and @entries[old @drawn] == entry)
  claim @entries == old @entries
  claim @drawn == old @drawn + if result { 1 } else { 0 }
  claim if result {
    @entries[..@drawn] == @entries[..old @drawn] + [entry] and not (old self).has_given(entry)
  }

  if @entries.get(@drawn) != entry { return false }
  @drawn += 1
  true
}
