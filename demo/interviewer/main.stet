// README.md's example of saving a survey and taking in an interviewer's work.

import multiframe { Report, SourceList, Survey }

fn main() {
  lists = [
    SourceList { name: "council", entries: ["Chess Club", "Choir", "Judo", "Bridge"], cost: 5 },
    SourceList { name: "library", entries: ["Town Chess", "Poets", "Judo Dojo"], cost: 8 },
  ]

  var survey = Survey.new(lists, 26, ["people"])
  _ = survey.draw(survey.plan(26), [0.13, 0.27, 0.08, 0.41])
  sent = survey.save()  // Keep this text, and give the interviewer a copy.

  // The interviewer contacts the library's entries, and sends their copy back.
  chess = Report { member: "chess", lists: ["council", "library"], values: [24.0] }
  var theirs = Survey.restore(sent)
  theirs.record(2, :answered(chess))
  theirs.record(3, :declined("poets"))
  received = theirs.save()

  // Meanwhile, you've reached the chess club too, so their contact with it is refunded.
  survey.record(0, :answered(chess))
  survey.take_in(Survey.restore(sent), Survey.restore(received))
  for draw in survey.draws() {
    Console.print("{draw.entry}: {draw.standing}, {draw.charge}")
  }
}
