// Runs generated fieldwork through the package, and through a notebook that's kept by hand.
import multiframe { Conflict, Problem, Report, Standing, Survey, Totals }
import ./helpers { answer, count_weightings, draw_in_order, numbered }

// There are few of everything, so that steps often meet.
type ClubName = chess | choir | judo
type Pick = Int where 0 <= it < 6
type Times = Int where 0 <= it <= 2
type Amount = Int where -1 <= it <= 24

table Directory | size: Size | cost: Int {
  a             | 4          | 3
  b             | 2          | 5
}

const first_budget = 17

data Claimed { a: Times, b: Times }

fn Claimed.names(self) -> List<Text> { List<Text>.filled(@a, "a") + List<Text>.filled(@b, "b") }

type Step =
  | draw(Directory)
  | report(Pick, ClubName, Claimed)
  | decline(Pick, ClubName)
  | recognize(Pick, ClubName)
  | close(Pick, Bool)
  | settle(ClubName, Claimed)
  | reopen(Pick)
  | fund(Amount)
  | cut_to_bill

// `calls` is in the order that they were made.
data Notebook {
  budget: Int = first_budget,
  drawn: List<Directory>,
  calls: List<Call>,
  said: List<(ClubName, Claimed)>,
}

data Call { id: Int, club: ClubName?, is_ineligible: Bool = false }

fn Notebook.waiting(self) -> List<Int> {
  List.filled_by(@drawn.size, id => Int(id)).filter(id => @calls.all(call => call.id != id))
}

fn Notebook.has_met(self, club: ClubName) -> Bool { @calls.any(call => call.club == club) }
fn Notebook.has_heard_from(self, club: ClubName) -> Bool { @said.any(line => line.0 == club) }

// A call to a club counts once the club has said something, on that call or any other.
fn Notebook.answers(self) -> List<Call> {
  @calls.filter(call => call.is_ineligible or (call.club is some(club) and @has_heard_from(club)))
}

// Closed entries can't speak for a directory in which some club is known to be open.
fn Notebook.lacks_answer(self, directory: Directory) -> Bool {
  own = @calls.filter(call => @drawn[call.id] == directory)
  clubs = own.filter_map(call => call.club)
  if clubs.is_empty() { return own.all(call => not call.is_ineligible) }
  clubs.all(club => not @has_heard_from(club))
}

// One contact for each club, and one for each draw that isn't known to be a club.
fn Notebook.bill(self) -> Int {
  var total = 0
  for club in ClubName.all {
    if @calls.first_where(call => call.club == club) is some(call) { total += @drawn[call.id].cost }
  }

  for id, directory in @drawn {
    if not @calls.any(call => call.id == id and call.club is not none) { total += directory.cost }
  }

  total
}

// Whether some set of real directories would make everything in the notebook true.
fn Notebook.could_be_true(self) -> Bool {
  for directory in Directory.all {
    calls = @calls.filter(call => @drawn[call.id] == directory)
    var entries_needed = calls.count(call => call.is_ineligible)
    for club in ClubName.all {
      claims = @said.filter(line => line.0 == club).map(line => line.1)
      first = claims.first() else {
        entries_needed += calls.count(call => call.club == club)  // It has only declined.
        continue
      }

      entries = if directory == :a { first.a } else { first.b }
      if claims.any(other => other != first) { return false }
      if calls.count(call => call.club == club) > entries { return false }
      entries_needed += entries
    }

    if entries_needed > directory.size { return false }
  }

  true
}

// A club's different accounts of itself, oldest first.
fn Notebook.accounts(self, club: ClubName) -> List<Claimed> {
  var accounts = List<Claimed>()
  for (speaker, claimed) in @said {
    if speaker == club { accounts.push_unique(claimed) }
  }

  accounts
}

// Each conflict, with its members in the order of their names.
fn Notebook.conflicts(self) -> List<Conflict> {
  var found = ClubName.all
    .filter(club => @accounts(club).size > 1)
    .map(club => Conflict.reports_differ(club.name))

  for directory in Directory.all {
    calls = @calls.filter(call => @drawn[call.id] == directory)
    var claimants = List<Text>()
    var entries_needed = calls.count(call => call.is_ineligible or call.club is not none)
    for club in ClubName.all {
      [claimed] = @accounts(club) else continue
      undrawn = claimed.names().count(name => name == directory.name)
        - calls.count(call => call.club == club)
      if undrawn < 0 { found.push(:entry_denied(club.name, directory.name)) }
      if undrawn > 0 {
        claimants.push(club.name)
        entries_needed += undrawn
      }
    }

    if entries_needed > directory.size { found.push(:too_many_claims(directory.name, claimants)) }
  }

  found
}

// The caller is sent back to the right clubs, and can read what each of them said.
fn expect_conflicts(survey: Survey, notebook: Notebook) {
  listed = survey.conflicts().map(conflict => match conflict {
    :too_many_claims(list, members) => Conflict.too_many_claims(list, members.sorted())
    :reports_differ(_) | :entry_denied(_, _) => conflict
  })

  expected = notebook.conflicts()
  expect listed.size == expected.size and expected.all(conflict => listed.has(conflict))
  for club in ClubName.all {
    expect survey.reports(club.name) == notebook.accounts(club)
      .map(claimed => Report { member: club.name, lists: claimed.names() })
  }
}

fn Notebook.standing(self, id: Int) -> Standing {
  call = @calls.first_where(each => each.id == id) else return :waiting
  club = call.club else return if call.is_ineligible { :ineligible } else { :no_answer }
  if @has_heard_from(club) { :answered } else { :declined }
}

// The caller can read back what came of each draw, and how each directory is doing.
fn expect_draws(survey: Survey, notebook: Notebook) {
  draws = survey.draws()
  expect draws.map(draw => draw.list) == notebook.drawn.map(directory => Text(directory.name))
  for id, draw in draws {
    club = notebook.calls.first_where(call => call.id == id)?.club
    is_refunded =
      club is not none and notebook.calls.first_where(call => call.club == club)?.id != id
    expect draw.id == id and draw.standing == notebook.standing(id) and draw.member == club?.name
    expect draw.charge == if is_refunded { 0 } else { notebook.drawn[id].cost }
  }

  for list in survey.lists() {
    own = draws.filter(draw => draw.list == list.name)
    expect list.charge == own.sum(draw => draw.charge)
    expect Standing.all.map(standing => own.count(draw => draw.standing == standing))
      == [list.waiting, list.no_answer, list.ineligible, list.declined, list.answered]
  }
}

fn picked(waiting: [Int], pick: Pick) -> Int? {
  if waiting.is_empty() { return none }
  waiting[pick % waiting.size]
}

fn apply(step: Step, edit survey: Survey, edit notebook: Notebook) {
  waiting = notebook.waiting()
  match step {
    :draw(directory) => {
      counts = if directory == :a { [1, 0] } else { [0, 1] }
      if notebook.drawn.count(other => other == directory) == directory.size {
        expect draw_in_order(edit survey, counts) fails :count_out_of_range(_, 0)
      } else if notebook.bill() + directory.cost > notebook.budget {
        expect draw_in_order(edit survey, counts) fails :over_budget(_, _)
      } else {
        _ = draw_in_order(edit survey, counts)
        notebook.drawn.push(directory)
      }
    }
    :report(pick, club, claimed) => if picked(waiting, pick) is some(id) {
      survey.record(id, answer(club.name, claimed.names()))
      notebook.calls.push(Call { id, club })
      notebook.said.push((club, claimed))
    }
    :decline(pick, club) => if picked(waiting, pick) is some(id) {
      survey.record(id, :declined(club.name))
      notebook.calls.push(Call { id, club })
    }
    :recognize(pick, club) => if picked(waiting, pick) is some(id) {
      if notebook.has_met(club) {
        survey.record(id, :same_as(club.name))
        notebook.calls.push(Call { id, club })
      } else {
        expect survey.record(id, :same_as(club.name)) fails :unknown_member(_)
      }
    }
    :close(pick, is_ineligible) => if picked(waiting, pick) is some(id) {
      survey.record(id, if is_ineligible { :ineligible } else { :no_answer })
      notebook.calls.push(Call { id, club: none, is_ineligible })
    }
    :settle(club, claimed) => {
      report = Report { member: club.name, lists: claimed.names() }
      if notebook.has_heard_from(club) {
        survey.settle(report)
        notebook.said.retain(line => line.0 != club)
        notebook.said.push((club, claimed))
      } else if notebook.has_met(club) {
        expect survey.settle(report) fails :no_report(_)
      } else {
        expect survey.settle(report) fails :unknown_member(_)
      }
    }
    :reopen(id) => if id < notebook.drawn.size {
      survey.reopen(id)
      club = notebook.calls.first_where(call => call.id == id)?.club
      notebook.calls.retain(call => call.id != id and (club is none or call.club != club))
      notebook.said.retain(line => line.0 != club)
    } else {
      expect survey.reopen(id) fails :unknown_draw(_)
    }
    :fund(amount) => fund(amount, edit survey, edit notebook)
    :cut_to_bill => fund(notebook.bill(), edit survey, edit notebook)
  }

  expect survey.budget() == notebook.budget
  expect survey.remaining() == notebook.budget - notebook.bill()
}

fn fund(amount: Int, edit survey: Survey, edit notebook: Notebook) {
  if amount < 0 {
    expect survey.set_budget(amount) fails :negative_amount(_)
  } else if amount < notebook.budget and amount < notebook.bill() {
    expect survey.set_budget(amount) fails :budget_too_small(_)
  } else {
    survey.set_budget(amount)
    notebook.budget = amount
  }
}

fn expect_caution(totals: Totals) {
  expect match (totals.members.standard_error, totals.cautious_count_error) {
    (some(usual), some(cautious)) => cautious >= usual
    (none, none) => true
    else => false
  }
}

// Gives up on the waiting draws, and asks for totals, whatever has been settled or reopened.
fn expect_totals(take survey: Survey, notebook: Notebook) {
  for id in notebook.waiting() { survey.record(id, :no_answer) }
  answers = notebook.answers()
  for weighting in count_weightings {
    if not notebook.could_be_true() {
      expect survey.estimate(weighting) fails :unsettled(_)
    } else if Directory.all.any(it => notebook.lacks_answer(it)) {
      expect survey.estimate(weighting) fails :no_answers(_)
    } else {
      findings = survey.estimate(weighting)
      total = findings.total
      is_census = answers.size == Directory.all.sum(it => it.size)
      for totals in findings.only_in.values() + findings.overlaps.map(it => it.totals) {
        expect_caution(totals)
      }

      expect_caution(total)

      // Only a census can make the total look exact.
      expect (total.cautious_count_error == 0.0) == is_census
      expect total.seen == ClubName.all.count(club => notebook.has_heard_from(club))

      // Whatever was found, the next round can be planned, unless there's a debt.
      expect survey.remaining() < 0 or survey.plan_from_findings(survey.remaining()).size == 2

      // There can't be more clubs than entries.
      expect 0.0 <= total.members.value <= F64(Directory.all.sum(it => it.size)) + 1e-9
    }
  }
}

test "charges, conflicts and totals match a notebook" (steps: [Step; 40]) {
  var survey =
    Survey.new(Directory.all.map(it => numbered(it.name, it.size, it.cost)), first_budget)
  var notebook = Notebook { drawn: [], calls: [], said: [] }
  for step in steps {
    var restored = Survey.restore(survey.save()), spare_notebook = copy notebook
    apply(step, edit survey, edit notebook)

    // A restored survey takes the same step, and ends up the same.
    apply(step, edit restored, edit spare_notebook)
    expect restored.save() == survey.save() and restored.spent() == survey.spent()
    expect restored.conflicts() == survey.conflicts()

    expect survey.spent() == notebook.bill()
    expect survey.waiting().map(draw => draw.id) == notebook.waiting()
    expect survey.conflicts().is_empty() == notebook.could_be_true()
    expect_conflicts(survey, notebook)
    expect_draws(survey, notebook)
    expect_totals(survey, notebook)
  }
}

// What a notebook says came of a draw.
type Noted = waiting | no_answer | ineligible | found(ClubName)

fn Notebook.noted(self, id: Int) -> Noted {
  call = @calls.first_where(each => each.id == id) else return :waiting
  if call.club is some(club) { return :found(club) }
  if call.is_ineligible { :ineligible } else { :no_answer }
}

fn Noted.is_finding(self) -> Bool { self is :ineligible | :found(_) }

// Copies an interviewer's new lines into my notebook, after my own, or says why it can't.
// Entries are drawn in order, so the directories are enough to say whether draws are the same.
fn Notebook.copy_in(edit self, start: Notebook, returned: Notebook) -> Problem? {
  if @drawn.first_items(start.drawn.size) != start.drawn { return :start_has_other_draws }
  if returned.drawn != start.drawn { return :return_has_other_draws }
  for id in 0..start.drawn.size {
    if start.noted(id).is_finding() and returned.noted(id) != start.noted(id) {
      return :finding_changed(id)
    }
  }

  if start.said.any(line => not returned.said.has(line)) { return :report_changed("") }

  dropped = ClubName.all.filter(club => start.has_met(club) and not @has_met(club))
  calls = returned.calls.filter(
    call => returned.noted(call.id) != start.noted(call.id) and dropped.all(it => call.club != it)
  )

  disputed = calls
    .map(call => call.id)
    .sorted()
    .filter(
      id => @noted(id).is_finding()
        and returned.noted(id).is_finding()
        and @noted(id) != returned.noted(id)
    )
  if not disputed.is_empty() { return :findings_differ(disputed) }

  for call in calls {
    mine = @noted(call.id)
    if mine == :waiting or (mine == :no_answer and returned.noted(call.id).is_finding()) {
      @calls.retain(other => other.id != call.id)
      @calls.push(call)
    }
  }

  @said += returned.said.filter(line => not start.said.has(line) and not dropped.has(line.0))
  none
}

data Fieldwork { survey: Survey, notebook: Notebook }

fn Fieldwork.apply_all(edit self, steps: [Step]) {
  for step in steps { apply(step, edit @survey, edit @notebook) }
}

fn Fieldwork.mailed(self) -> Fieldwork {
  Fieldwork { survey: Survey.restore(@survey.save()), notebook: @notebook }
}

fn expect_take_in(edit mine: Fieldwork, start: Fieldwork, returned: Fieldwork) {
  before = copy mine.survey
  expected = mine.notebook.copy_in(start.notebook, returned.notebook)
  mine.survey.take_in(start.survey, returned.survey) catch problem {
    expect expected == if problem is :report_changed(_) { :report_changed("") } else { problem }
    expect mine.survey.save() == before.save()
    return
  }

  expect expected is none and mine.survey.spent() <= before.spent()
  var again = mine.mailed().survey
  again.take_in(start.survey, returned.survey)
  expect again.save() == mine.survey.save()
}

type FewSteps = List<Step> where it.size <= 3
type Interviewer = ann | bo

// An interviewer and I both work, and I take in what they send. They then go on from what they
// sent, from a new save of mine, or without changing their start.
data Exchange { interviewer: Interviewer, mine: FewSteps, theirs: FewSteps, next_start: NextStart }
type NextStart = their_return | my_save | unchanged

test "taking in work matches copying lines between notebooks" (exchanges: [Exchange; 16]) {
  var mine = Fieldwork {
    survey: Survey.new(Directory.all.map(it => numbered(it.name, it.size, it.cost)), first_budget),
    notebook: Notebook { drawn: [], calls: [], said: [] },
  }

  mine.apply_all([:draw(:a), :draw(:b), :draw(:a), :draw(:b)])
  var starts = [mine.mailed(), mine.mailed()], copies = [mine.mailed(), mine.mailed()]
  for exchange in exchanges {
    edit start = starts[Int(exchange.interviewer)]
    edit theirs = copies[Int(exchange.interviewer)]
    mine.apply_all(exchange.mine)
    theirs.apply_all(exchange.theirs)
    expect_take_in(edit mine, start, theirs.mailed())

    expect mine.survey.spent() == mine.notebook.bill()
    expect mine.survey.budget() == mine.notebook.budget
    expect_conflicts(mine.survey, mine.notebook)
    expect_draws(mine.survey, mine.notebook)
    expect_totals(mine.survey, mine.notebook)
    match exchange.next_start {
      :their_return => start = theirs.mailed()
      :my_save => {
        start = mine.mailed()
        theirs = mine.mailed()
      }
      :unchanged => {}
    }
  }
}
