// Writes a survey as one text, in the form that README.md describes.

part of multiframe

const form_version = 1

// Later releases have to go on reading this form, so a change to it, or to a type that it holds,
// needs a new version beside this one.
data SavedSurvey {
  version: Int,
  budget: Int,
  measures: List<Text>,

  // Each list's entries are in its urn's order, which decides what a random number draws next.
  lists: List<SourceList>,
  draws: List<SavedDraw>,

  // The order of the members decides the order of the conflicts.
  reports: Profiles,
}

SavedSurvey is Json { is_saved = true }

data SavedDraw { list: Size, entry: Text, status: Status }

// Returns a text that holds the whole survey, at whatever stage it is.
pub fn Survey.save(self) -> Text { json.encode(@saved()) }

fn Survey.saved(self) -> SavedSurvey {
  SavedSurvey {
    version: form_version,
    budget: @budget,
    measures: @measures,
    lists: @sources.map(source => SourceList {
      name: source.name,
      entries: source.urn.entries,
      cost: source.cost,
    }),
    draws: @ledger.rows.map(row => SavedDraw {
      list: row.list,
      entry: row.entry,
      status: row.status,
    }),
    reports: @profiles,
  }
}
