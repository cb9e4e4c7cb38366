// README.md's first example.

import multiframe { Report, SourceList, Survey }

fn main() {
  lists = [
    SourceList { name: "council", entries: ["Chess Club", "Choir", "Judo", "Bridge"], cost: 5 },
    SourceList { name: "library", entries: ["Town Chess", "Poets", "Judo Dojo"], cost: 8 },
  ]

  var survey = Survey.new(lists, 26, ["people"])  // The budget is 26, and there's one measure.
  plan = survey.plan(26)                          // That buys two draws from each list.

  // In a real survey, use your own random numbers.
  draws = survey.draw(plan, [0.13, 0.27, 0.08, 0.41])
  for draw in draws {
    Console.print("Contact {draw.entry}, from the {draw.list}'s list.")
  }

  // Each club says who it is, which lists have it, and how many people it has.
  chess = Report { member: "chess", lists: ["council", "library"], values: [24.0] }
  choir = Report { member: "choir", lists: ["council"], values: [40.0] }
  poets = Report { member: "poets", lists: ["library"], values: [9.0] }
  survey.record(draws[0].id, :answered(chess))
  survey.record(draws[1].id, :answered(choir))
  survey.record(draws[2].id, :same_as("chess"))  // It's recognized, so its 8 is refunded.
  survey.record(draws[3].id, :answered(poets))

  people = survey.estimate(:best_for("people")).total.measures["people"]
  Console.print("The clubs have about {people.value.to_fixed(0)} people in all.")
  Console.print("The survey cost {survey.spent()}.")
}
