// Samples from overlapping lists whose shared members are only discovered on contact, and combines
// the findings so that nobody is counted double. This file has what a survey holds, and the rules
// that every call keeps. The calls are in its parts.

pub module

part setting_up, spending, planning, drawing, recording, settling, standings, estimating
part reading_back, saving, taking_in

import json { Json }
import ./core/allocation { Stratum, allocate, least_amount }
import ./core/conflicts {
  differing_reports, has_room, list_conflicts, no_entry_is_denied, reports_agree,
}
import ./core/estimator { WeightedDomain }
import ./core/findings { reports_true_shares, summarize }
import ./core/ledger {
  Ledger, Money, Row, Status, are_at_odds, are_first_draws, keeps_draws, keeps_higher,
}
import ./core/problem
import ./core/profile_set { ProfileSet }
import ./core/profiles {
  Profile, Profiles, are_all_different, has_report, keeps_others, keeps_reports,
}
import ./core/sample { Figure, ListSample, Sample, group_by_domain }
import ./core/shares { Shares }
import ./core/tuning { tuned_shares, variances_for_planning }
import ./core/urn { Urn, is_random_number }
import ./core/weighting as weightings { even_shares, shares_by_sampling_rate }

pub type Conflict = conflicts.Conflict
pub type Estimate = estimator.Estimate
pub type Findings = findings.Findings
pub type Overlap = findings.Overlap
pub type Problem = problem.Problem
pub type Share = shares.Share
pub type Totals = findings.Totals
pub type Weighting = weightings.Weighting

// A list to draw from. An entry is whatever you need to make contact, and is never compared with
// another list's. `cost` is the price of one contact, in the budget's unit, such as cents.
pub data SourceList { name: Text, entries: List<Text>, cost: Int }

// An entry to contact. Ids count up from 0.
pub data Draw { id: Int, list: Text, entry: Text }

// What a member says when it's contacted.
pub data Report {
  // Who it is, whichever list led to it. A registration number is better than a name.
  member: Text,

  // Every list that has it, in any order. Name a list twice if it has two entries for the member.
  lists: List<Text>,

  // One number for each of the survey's measures, in their order.
  values: List<F64> = [],
}

pub type Outcome =
  | answered(Report)
  // The entry is this member, which wouldn't answer. It's taken to be like the members that did in
  // that list, unless it reports at another of its draws.
  | declined(Text)
  // The entry is a member that has answered or declined already, and it wasn't asked again.
  | same_as(Text)
  // The entry isn't part of the population, like a club that has closed. It counts as nobody.
  | ineligible
  // Nothing was learned. The list's other draws stand in for this one, even the ineligible ones.
  | no_answer

pub type Survey {
  budget: Money,
  measures: List<Text>,
  sources: List<Source>,
  ledger: Ledger,
  profiles: Profiles,
}
  claim @measures.all_distinct(measure => measure)
  claim every method { @measures == old @measures }
  claim @sources.all_distinct(source => source.name)
  claim every method { keeps_lists(old @sources, @sources) }

  // No entry is drawn twice, and no draw is ever dropped.
  claim @ledger.rows.all_distinct(row => (row.list, row.entry))
  claim every method { keeps_draws(old @ledger.rows, @ledger.rows) }

  // An entry that hasn't been drawn can still be.
  claim every list, source in @sources { source.urn.drawn == @times_drawn(list) }

  // Each draw is of one of its list's entries, at that list's price.
  claim every row in @ledger.rows { row.list < @sources.size and @sources[row.list].gave(row) }

  // Every report is from a member that some draw led to.
  claim every member: Text {
    if @profiles.has(member) { @ledger.has_identified(member) }
  }

  claim every _, versions in @profiles { versions.size > 0 }

  // Reports that agree are kept as one, in whatever order they named their lists.
  claim every _, versions in @profiles { are_all_different(versions, @sources.size) }

  claim every method except [set_budget] { @budget == old @budget }

  // Only taking back a refund can lead to a debt, or add to one.
  claim every method except [reopen] { @spent() - @budget <= max(0, old @spent() - old @budget) }

  // `restore` asks this of a save, so it has to hold however the budget was cut.
  claim covers_a_draw(@budget, @ledger.rows)

  // A call that's refused changes nothing.
  claim every method {
    if fails { identical(self, old self) }
  }

type Source { name: Text, cost: Money, urn: Urn }

spec fn keeps_lists(before: [Source], after: [Source]) -> Bool {
  after.size == before.size and every list, source in before {
    after[list].name == source.name
      and after[list].cost == source.cost
      and is_permutation(after[list].urn.entries, source.urn.entries)
  }
}

spec fn Source.gave(self, row: Row) -> Bool { @urn.has_given(row.entry) and row.cost == @cost }

// Any refund may have been spent, or cut from the budget, and then taken back. But some draw is
// always charged, so no round or cut leaves a budget that wouldn't pay for the cheapest one.
fn covers_a_draw(budget: Money, rows: [Row]) -> Bool {
  rows.is_empty() or rows.any(row => row.cost <= budget)
}

spec fn Survey.times_drawn(self, list: Int) -> Int { @ledger.rows.count(row => row.list == list) }
