// Writes a survey as one text, in the form that README.md describes, and reads it back.

part of multiframe

const form_version = 1

// Later releases have to go on reading this form, so a change to it, or to a type that it holds,
// needs a new version beside this one.
data SavedSurvey {
  version: Int,
  budget: Int,
  measures: List<Text>,

  // Each list's entries are in its urn's order, which decides what a random number draws next.
  lists: List<SourceList>,
  draws: List<SavedDraw>,

  // The order of the members decides the order of the conflicts.
  reports: Profiles,
}

SavedSurvey is Json { is_saved = true }

data SavedDraw { list: Size, entry: Text, status: Status }

spec fn SavedSurvey.describes(self, survey: Survey) -> Bool {
  @budget == survey.budget
    and @measures == survey.measures
    and @lists.size == survey.sources.size
    and every at, source in survey.sources {
      @lists[at].name == source.name
        and @lists[at].cost == source.cost
        and @lists[at].entries == source.urn.entries
    }
    and are_rows_of(survey.ledger.rows, @draws)
    and identical(@reports, survey.profiles)
}

spec fn are_rows_of(rows: [Row], draws: [SavedDraw]) -> Bool {
  rows.size == draws.size and every id, draw in draws {
    rows[id].list == draw.list and rows[id].entry == draw.entry and rows[id].status == draw.status
  }
}

// A restored survey has all that the original had, in the same order and to the last bit. That
// leaves only the ledger's set of members, which follows from its rows and is never listed.
pub proof fn restores_as_saved(survey: Survey) {
  claim if Survey.restore(survey.save()) returns restored { restored.is_twin_of(survey) } by {
    if survey.save() returns text {
      if Survey.restore(text) returns restored {
        if read_saved(text) returns saved { describes_only_twins(saved, restored, survey) }
      }
    }
  }
}

spec fn Survey.is_twin_of(self, other: Survey) -> Bool {
  @budget == other.budget
    and @measures == other.measures
    and identical(@sources, other.sources)
    and @ledger.rows == other.ledger.rows
    and @ledger.spent == other.ledger.spent
    and identical(@profiles, other.profiles)
}

proof fn describes_only_twins(saved: SavedSurvey, one: Survey, other: Survey) {
  require saved.describes(one), saved.describes(other)

  claim one.is_twin_of(other)

  prove one.ledger.rows == other.ledger.rows
}

// Returns a text that holds the whole survey, at whatever stage it is.
pub fn Survey.save(self) -> Text {
  claim if read_saved(result) returns saved { saved.describes(self) }

  proof maps_go_by_entries()
  json.encode(@saved())
}

fn Survey.saved(self) -> SavedSurvey {
  claim result.describes(self)

  SavedSurvey {
    version: form_version,
    budget: @budget,
    measures: @measures,
    lists: @sources.map(source => SourceList {
      name: source.name,
      entries: source.urn.entries,
      cost: source.cost,
    }),
    draws: @ledger.rows.map(row => SavedDraw {
      list: row.list,
      entry: row.entry,
      status: row.status,
    }),
    reports: @profiles,
  }
}

// Returns the survey that was saved as this text. The text may have been damaged or edited, so it's
// checked against all of a survey's rules.
pub fn Survey.restore(text: Str) -> Survey fails Problem { rebuild(read_saved(text)) }

fn rebuild(take saved: SavedSurvey) -> Survey fails Problem {
  claim if succeeds { (old saved).describes(result) }

  blank = Survey.new(saved.lists, saved.budget, saved.measures) catch problem {
    fail :invalid_save("{problem}")
  }

  var sources = copy blank.sources
  rows = redraw(edit sources, saved.draws)
  if not covers_a_draw(blank.budget, rows) {
    fail :invalid_save("the budget wouldn't pay for any of the draws")
  }

  ledger = Ledger.of(rows) catch mischarged {
    fail :invalid_save("{mischarged.member} isn't charged for exactly one contact")
  }

  for member, versions in saved.reports {
    if not ledger.knows(member) {
      fail :invalid_save("no draw led to {member}, which has reports")
    }

    if not are_sound(versions, sources.size, blank.measures.size) {
      fail :invalid_save("a report from {member} is missing, repeated or doesn't fit the survey")
    }
  }

  Survey { ..blank, sources, ledger, profiles: saved.reports }
}

// The version is read by itself first, since another version may have any other fields.
data Versioned is Json { version: Int }

fn read_saved(text: Str) -> SavedSurvey fails Problem {
  header = json.decode<Versioned>(text) catch error { fail :malformed_save("{error}") }
  if header.version != form_version { fail :unknown_version(header.version) }
  json.decode_strict<SavedSurvey>(text) catch error { fail :malformed_save("{error}") }
}

// Takes each draw's entry out of its urn again, and returns the draws as rows for a ledger.
fn redraw(edit sources: [Source], draws: [SavedDraw]) -> List<Row> fails Problem {
  proved require every source in sources { source.urn.drawn == 0 }

  claim if succeeds {
    are_drawn_from(result, sources) and are_rows_of(result, draws)
  }

  claim keeps_order(old sources, sources)

  var rows = List<Row>()
  for id, draw in draws {
    if draw.list >= sources.size { fail :invalid_save("draw {id} is from an unknown list") }
    if not sources[draw.list].urn.draw_if_next(draw.entry) {
      fail :invalid_save("draw {id} is of {draw.entry}, which isn't its list's next undrawn entry")
    }

    row = Row {
      list: draw.list,
      entry: draw.entry,
      cost: sources[draw.list].cost,
      status: draw.status,
    }

    if row.member() is some(member) and member.is_blank() {
      fail :invalid_save("draw {id} led to a member whose identity is blank")
    }

    rows.push(row)
  }

  rows
}

// Whether the rows are just the entries that the urns have given, each once.
spec fn are_drawn_from(rows: [Row], sources: [Source]) -> Bool {
  rows.all_distinct(row => (row.list, row.entry))
    and every row in rows { row.list < sources.size and sources[row.list].gave(row) }
    and every list, source in sources { source.urn.drawn == rows.count(row => row.list == list) }
}

spec fn keeps_order(before: [Source], after: [Source]) -> Bool {
  after.size == before.size and every list, source in before {
    after[list].name == source.name
      and after[list].cost == source.cost
      and after[list].urn.entries == source.urn.entries
  }
}

// Whether a member could have these reports, in a survey with this many lists and measures.
fn are_sound(versions: [Profile], list_count: Size, measure_count: Size) -> Bool {
  claim if result {
    versions.size > 0 and are_all_different(versions, list_count)
  }

  var seen = ProfileSet.of([])
  for at, profile in versions {
    invariant every other: Profile { seen.holds(other) == versions[..at].has(other) }

    fits = profile.lists.is_sorted()
      and profile.lists.all(list => list < list_count)
      and profile.values.size == measure_count
      and profile.values.all(value => value.is_finite())
    if not fits or seen.has(profile) { return false }
    seen.add(profile)
  }

  not versions.is_empty()
}
