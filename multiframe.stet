// Samples from overlapping lists whose shared members are only discovered on contact, and combines
// the findings so that nobody is counted double.

pub module

part setting_up, spending, planning, drawing, reading_back, saving, taking_in

import json { Json }
import ./core/allocation { Stratum, allocate, least_amount }
import ./core/conflicts {
  differing_reports, has_room, list_conflicts, no_entry_is_denied, reports_agree,
}
import ./core/estimator { WeightedDomain }
import ./core/findings { reports_true_shares, summarize }
import ./core/ledger {
  Ledger, Money, Row, Status, are_at_odds, are_first_draws, keeps_draws, keeps_higher,
}
import ./core/problem
import ./core/profile_set { ProfileSet }
import ./core/profiles {
  Profile, Profiles, are_all_different, has_report, keeps_others, keeps_reports,
}
import ./core/sample { Figure, ListSample, Sample, group_by_domain }
import ./core/shares { Shares }
import ./core/urn { Urn, is_random_number }
import ./core/tuning { tuned_shares, variances_for_planning }
import ./core/weighting as weightings { even_shares, shares_by_sampling_rate }

pub type Conflict = conflicts.Conflict
pub type Estimate = estimator.Estimate
pub type Findings = findings.Findings
pub type Overlap = findings.Overlap
pub type Problem = problem.Problem
pub type Share = shares.Share
pub type Totals = findings.Totals
pub type Weighting = weightings.Weighting

// A list to draw from. An entry is whatever you need to make contact, and is never compared with
// another list's. `cost` is the price of one contact, in the budget's unit, such as cents.
pub data SourceList { name: Text, entries: List<Text>, cost: Int }

// An entry to contact. Ids count up from 0.
pub data Draw { id: Int, list: Text, entry: Text }

// What a member says when it's contacted.
pub data Report {
  // Who it is, whichever list led to it. A registration number is better than a name.
  member: Text,

  // Every list that has it, in any order. Name a list twice if it has two entries for the member.
  lists: List<Text>,

  // One number for each of the survey's measures, in their order.
  values: List<F64> = [],
}

pub type Outcome =
  | answered(Report)
  // The entry is this member, which wouldn't answer. It's taken to be like the members that did in
  // that list, unless it reports at another of its draws.
  | declined(Text)
  // The entry is a member that has answered or declined already, and it wasn't asked again.
  | same_as(Text)
  // The entry isn't part of the population, like a club that has closed. It counts as nobody.
  | ineligible
  // Nothing was learned. The list's other draws stand in for this one, even the ineligible ones.
  | no_answer

// Whether this outcome names the member that the row's draw led to.
spec fn Outcome.is_member_of(self, row: Row) -> Bool {
  match self {
    :answered(report) => row.member() == report.member
    :declined(member) | :same_as(member) => row.member() == member
    :ineligible | :no_answer => false
  }
}

pub type Survey {
  budget: Money,
  measures: List<Text>,
  sources: List<Source>,
  ledger: Ledger,
  profiles: Profiles,
}
  claim @measures.all_distinct(measure => measure)
  claim every method { @measures == old @measures }
  claim @sources.all_distinct(source => source.name)
  claim every method { keeps_lists(old @sources, @sources) }

  // No entry is drawn twice, and no draw is ever dropped.
  claim @ledger.rows.all_distinct(row => (row.list, row.entry))
  claim every method { keeps_draws(old @ledger.rows, @ledger.rows) }

  // An entry that hasn't been drawn can still be.
  claim every list, source in @sources { source.urn.drawn == @times_drawn(list) }

  // Each draw is of one of its list's entries, at that list's price.
  claim every row in @ledger.rows { row.list < @sources.size and @sources[row.list].gave(row) }

  // Every report is from a member that some draw led to.
  claim every member: Text {
    if @profiles.has(member) { @ledger.has_identified(member) }
  }

  claim every _, versions in @profiles { versions.size > 0 }

  // Reports that agree are kept as one, in whatever order they named their lists.
  claim every _, versions in @profiles { are_all_different(versions, @sources.size) }

  claim every method except [set_budget] { @budget == old @budget }

  // Only taking back a refund can lead to a debt, or add to one.
  claim every method except [reopen] { @spent() - @budget <= max(0, old @spent() - old @budget) }

  // `restore` asks this of a save, so it has to hold however the budget was cut.
  claim covers_a_draw(@budget, @ledger.rows)

  // A call that's refused changes nothing.
  claim every method {
    if fails { identical(self, old self) }
  }

type Source { name: Text, cost: Money, urn: Urn }

spec fn keeps_lists(before: [Source], after: [Source]) -> Bool {
  after.size == before.size and every list, source in before {
    after[list].name == source.name
      and after[list].cost == source.cost
      and is_permutation(after[list].urn.entries, source.urn.entries)
  }
}

spec fn Source.gave(self, row: Row) -> Bool { @urn.has_given(row.entry) and row.cost == @cost }

// Any refund may have been spent, or cut from the budget, and then taken back. But some draw is
// always charged, so no round or cut leaves a budget that wouldn't pay for the cheapest one.
fn covers_a_draw(budget: Money, rows: [Row]) -> Bool {
  rows.is_empty() or rows.any(row => row.cost <= budget)
}

// Once a draw has led to a member, only a member's report will do, since a closed entry says
// nothing of what members are like.
spec fn Survey.has_answer(self, list: Int) -> Bool {
  if @ledger.rows.any(row => row.list == list and row.member() is not none) {
    @ledger.rows.any(
      row => row.list == list and row.member() is some(member) and @profiles.has(member)
    )
  } else {
    @ledger.rows.any(row => row.list == list and row.status is :ineligible)
  }
}

spec fn Survey.times_drawn(self, list: Int) -> Int { @ledger.rows.count(row => row.list == list) }

// Records what came of a draw. If it led to a member that's known already, it's refunded.
pub fn Survey.record(edit self, id: Int, outcome: Outcome) fails Problem {
  claim if succeeds {
    is_repeat = (old @ledger.rows).any(row => outcome.is_member_of(row))
    @spent() == old @spent() - if is_repeat { @ledger.rows[id].cost } else { 0 }
  }

  claim if succeeds {
    match outcome {
      :answered(_) | :declined(_) | :same_as(_) => outcome.is_member_of(@ledger.rows[id])
      :ineligible => @ledger.rows[id].status is :ineligible
      :no_answer => @ledger.rows[id].status is :no_answer
    }
  }

  claim every other, row in old @ledger.rows { other == id or @ledger.rows[other] == row }

  // A report is stored as it was given, and doesn't displace any other.
  claim if succeeds and outcome is :answered(report) {
    @profiles[report.member].any(profile => @is_stored_as(report, profile))
      and ((old @profiles).get(report.member) else []).is_prefix_of(@profiles[report.member])
      and keeps_others(old @profiles, @profiles, report.member)
  } else {
    identical(@profiles, old @profiles)
  }

  // Every sensible outcome of a waiting draw is accepted.
  claim succeeds
    == (0 <= id < (old @ledger.rows).size
      and (old @ledger.rows)[id].status is :waiting
      and (old self).can_record(outcome))

  if not (0 <= id < @ledger.rows.size) { fail :unknown_draw(id) }
  if @ledger.rows[id].status is not :waiting { fail :already_recorded(id) }

  match outcome {
    :answered(report) => {
      profile = @profile_from(report)
      @profiles.get_or_insert(report.member, []).push_unique(profile)
      @ledger.identify(id, report.member)
    }
    :declined(member) => {
      check_identity(member)
      @ledger.identify(id, member)
    }
    :same_as(member) => {
      if not @ledger.knows(member) { fail :unknown_member(member) }
      @ledger.identify(id, member)
    }
    :ineligible => @ledger.mark_ineligible(id)
    :no_answer => @ledger.mark_no_answer(id)
  }
}

spec fn Survey.can_record(self, outcome: Outcome) -> Bool {
  match outcome {
    :answered(report) => @is_well_formed(report)
    :declined(member) => not member.is_blank()
    :same_as(member) => @ledger.has_identified(member)
    :ineligible | :no_answer => true
  }
}

spec fn Survey.is_well_formed(self, report: Report) -> Bool {
  not report.member.is_blank()
    and report.values.size == @measures.size
    and report.values.all(value => value.is_finite())
    and report.lists.all(name => @sources.any(source => source.name == name))
}

// Whether the profile has the report's values, and names each list as often as the report does.
spec fn Survey.is_stored_as(self, report: Report, profile: Profile) -> Bool {
  profile.values == report.values and every list, source in @sources {
    profile.lists.count(named => named == list) == report.lists.count(name => name == source.name)
  }
}

// Whether all of the reports could be true.
spec fn Survey.is_consistent(self) -> Bool {
  reports_agree(@profiles) and every list in 0..@sources.size { @fits_reports(list) }
}

spec fn Survey.fits_reports(self, list: Int) -> Bool {
  source = @sources.get(list) else return false
  no_entry_is_denied(list, @ledger.rows, @profiles)
    and has_room(list, source.urn.entries.size, @ledger.rows, @profiles)
}

// The contradictions that have to be settled before there can be totals.
pub fn Survey.conflicts(self) -> List<Conflict> {
  claim result.is_empty() == @is_consistent()

  var found = differing_reports(@profiles)
  for list, source in @sources {
    found += list_conflicts(list, source.name, source.urn.entries.size, @ledger.rows, @profiles)
  }

  found
}

// A member's standing reports, oldest first. There's more than one only if they disagree.
pub fn Survey.reports(self, member: Str) -> List<Report> {
  versions = @profiles.get(member) else return []
  versions.map(profile => Report {
    member,
    lists: @names_of(profile.lists),
    values: profile.values,
  })
}

// Replaces a member's reports with the one that you've decided is right. If that still contradicts
// the draws, the member is still flagged.
pub fn Survey.settle(edit self, report: Report) fails Problem {
  claim succeeds == ((old @profiles).has(report.member) and @is_well_formed(report))
  claim if succeeds {
    @profiles[report.member] is [profile] and @is_stored_as(report, profile)
  }

  claim keeps_others(old @profiles, @profiles, report.member)
  claim identical(@ledger, old @ledger)

  if not @ledger.knows(report.member) { fail :unknown_member(report.member) }
  if not @profiles.has(report.member) { fail :no_report(report.member) }
  @profiles[report.member] = [@profile_from(report)]
}

// Undoes `record`, as when an answer comes late or two members were taken for one. If the draw
// led to a member, its reports are dropped, and all of its draws wait to be recorded again.
pub fn Survey.reopen(edit self, id: Int) fails Problem {
  claim succeeds == (0 <= id < @ledger.rows.size)
  claim if succeeds { @ledger.rows[id].status is :waiting }

  // No other member's draws or reports are touched.
  claim every other, row in old @ledger.rows {
    is_same_member = row.member() is some(member) and (old @ledger.rows).get(id)?.member() == member
    @ledger.rows[other].status == if other == id or is_same_member { :waiting } else { row.status }
  }

  claim if succeeds and (old @ledger.rows)[id].member() is some(member) {
    not @ledger.has_identified(member) and keeps_others(old @profiles, @profiles, member)
  } else {
    identical(@profiles, old @profiles)
  }

  if not (0 <= id < @ledger.rows.size) { fail :unknown_draw(id) }

  if @ledger.rows[id].member() is some(member) {
    _ = @profiles.swap_remove(member)
    @ledger.forget(copy member)
  } else {
    @ledger.reopen(id)
  }
}

// Whether every draw is recorded, no reports conflict, and each list with entries has an answer.
spec fn Survey.is_finished(self) -> Bool {
  @ledger.rows.all(row => row.status is not :waiting)
    and @is_consistent()
    and every list, source in @sources { source.urn.entries.is_empty() or @has_answer(list) }
}

// Combines the findings. Every draw has to be recorded first, and every conflict settled.
pub fn Survey.estimate(self, weighting: Weighting) -> Findings fails Problem {
  claim if succeeds { @conflicts().is_empty() }

  // No total rests on a missing report, or on reports that can't all be true.
  claim if succeeds { @is_finished() }

  // Nothing else stands in the way of totals, but a mistaken measure or an overflow.
  spec is_mistaken = weighting is :best_for(measure) and not @measures.has(measure)
  claim if @is_finished() and not is_mistaken { succeeds or fails :values_too_large(_) }
  claim if @is_finished() and is_mistaken { fails :unknown_measure(_) }

  // The shares that are reported are the ones that the totals were weighted by.
  claim if succeeds {
    sample = @finished_sample()
    names = @sources.map(source => source.name)
    reports_true_shares(result, @weigh(sample, weighting), sample.lists, names, @measures)
  }

  finished = @finished_sample()
  weighted = @weigh(finished, weighting)
  summarize(@sources.map(source => source.name), @measures, finished.lists, weighted)
}

fn Survey.weigh(self, finished: Sample, weighting: Weighting) -> List<WeightedDomain>
    fails Problem {
  chosen = @shares_for(finished, weighting)
  List.filled_by(chosen.size, at => WeightedDomain {
    domain: finished.domains[at],
    shares: chosen[at],
  })
}

fn Survey.shares_for(self, finished: Sample, weighting: Weighting) -> List<Shares> fails Problem {
  match weighting {
    :best_for_count => tuned_shares(finished, :members)
    :best_for(measure) => tuned_shares(finished, @figure_named(measure))
    :by_sampling_rate => shares_by_sampling_rate(finished)
    :even => even_shares(finished)
  }
}

fn Survey.figure_named(self, measure: Str) -> Figure fails Problem {
  claim if succeeds { result is :measure(at) and @measures.get(at) == measure }

  :measure(@measures.find(measure) else fail :unknown_measure(measure))
}

fn Survey.finished_sample(self) -> Sample fails Problem {
  claim succeeds == @is_finished()

  unsettled = @conflicts()
  if not unsettled.is_empty() { fail :unsettled(unsettled) }
  waiting = @ledger.rows.count(row => row.status is :waiting)
  if waiting > 0 { fail :draws_waiting(waiting) }

  var lists = List<ListSample>()
  for list, source in @sources {
    sample = @sample_of(list)
    if sample.size > 0 and not sample.has_stand_in() { fail :no_answers(source.name) }
    lists.push(sample)
  }

  Sample { lists, domains: group_by_domain(@ledger.rows, @profiles) }
}

fn Survey.sample_of(self, list: Size) -> ListSample {
  claim result.size == @sources[list].urn.entries.size
  claim result.has_stand_in() == @has_answer(list)

  ListSample {
    size: @sources[list].urn.entries.size,
    answered: @count_standing(list, :answered),
    declined: @count_standing(list, :declined),
    ineligible: @count_standing(list, :ineligible),
  }
}

fn Survey.names_of(self, lists: [Size]) -> List<Text> { lists.map(list => @sources[list].name) }

fn Survey.profile_from(self, report: Report) -> Profile fails Problem {
  claim succeeds == @is_well_formed(report)
  claim if succeeds {
    @is_stored_as(report, result) and result.is_normal(@sources.size)
  }

  check_identity(report.member)
  if report.values.size != @measures.size { fail :wrong_number_of_values(@measures.size) }
  if report.values.find_where(value => not value.is_finite()) is some(at) {
    fail :not_finite(@measures[at])
  }

  var lists = List<Size>()
  for name in report.lists {
    lists.push(@sources.find_where(source => source.name == name) else fail :unknown_list(name))
  }

  Profile { lists: lists.sorted(), values: report.values }
}

// Without this, all the members whose identity was left out would be taken for one.
fn check_identity(member: Str) fails Problem {
  if member.is_blank() { fail :blank_member }
}
