// Saves, restores, takes in and lists 100,000 answers from two lists of 300,000 entries, each
// within the ten seconds that's allowed. It changes the budget once for each of them too.

import multiframe { Report, SourceList, Survey }
import random

const size = 300_000
const draws = 100_000

// Members 150,000 to 299,999 are in both lists.
fn report_from(entry: Str) -> Report {
  member = entry.to_int() else panic("an entry is a member's number")
  var lists = List<Text>()
  if member < size { lists.push("first") }
  if member >= size / 2 { lists.push("second") }
  Report { member: entry, lists, values: [F64(member) / 7.0] }
}

// Prints how long a step took, and starts the time for the next one.
fn was_quick(step: Str, edit since: MonotonicTime) -> Bool {
  took = Clock.monotonic() - since
  Console.print("{step} took {took}")
  since = Clock.monotonic()
  took < 10s
}

// The slowest answers to compare are different ones that are all from one member. Recording so many
// is slow too, so this puts them into the save of a survey in which that member has answered once.
fn is_quick_with_one_member(take mine: Survey) -> Bool {
  var theirs = copy mine
  theirs.record(0, :answered(Report { member: "everyone", lists: [], values: [0.0] }))
  for id in 1..draws { theirs.record(id, :same_as("everyone")) }
  reports = List.filled_by(draws, n => "\{\"lists\":[],\"values\":[{n}]}")
  text = theirs.save().replace(reports[0], reports.join(","))

  var since = Clock.monotonic(), quick = List<Bool>()
  returned = Survey.restore(text)
  quick.push(was_quick("Restoring one member's reports", edit since))
  mine.take_in(copy mine, returned)
  mine.take_in(returned, returned)
  quick.push(was_quick("Taking them in", edit since))
  mine.reports("everyone").size == draws and not quick.has(false)
}

fn main() -> u8 {
  lists = [
    SourceList { name: "first", entries: List.filled_by(size, n => "{n}"), cost: 2 },
    SourceList { name: "second", entries: List.filled_by(size, n => "{size / 2 + n}"), cost: 3 },
  ]

  var mine = Survey.new(lists, 250_000, ["people"]), rng = random.new(1)
  _ = mine.draw([draws / 2, draws / 2], List.filled_by(draws, _ => rng.float()))
  start = Survey.restore(mine.save())
  var theirs = copy start
  for _, draw in reverse theirs.waiting() {
    theirs.record(draw.id, :answered(report_from(draw.entry)))
  }

  var since = Clock.monotonic(), quick = List<Bool>()
  text = theirs.save()
  quick.push(was_quick("Saving", edit since))
  returned = Survey.restore(text)
  quick.push(was_quick("Restoring", edit since))
  for top_up in 1..=draws { mine.set_budget(start.budget() + top_up) }
  quick.push(was_quick("Changing the budget", edit since))
  mine.take_in(start, returned)
  quick.push(was_quick("Taking in", edit since))
  answered = mine.draws().count(draw => draw.standing == :answered)
  charged = mine.lists().sum(list => list.charge)
  quick.push(was_quick("Listing", edit since))

  kept_budget = mine.budget() == start.budget() + draws
  mine.set_budget(start.budget())
  is_right = kept_budget and answered == draws and charged == theirs.spent() and mine.save() == text
  if is_right and not quick.has(false) and is_quick_with_one_member(start) { 0 } else { 1 }
}
