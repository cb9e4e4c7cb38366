import multiframe { Survey }
import ./helpers { chess, draw_in_order, readme_lists }

// This has every part of the form, as its first release wrote it. Never change it.
const version_1: Str = `{"version":1,"budget":50,"measures":["people"],"lists":[`
  + `{"name":"council","entries":["Bridge","Choir","Judo","Chess Club"],"cost":5},`
  + `{"name":"library","entries":["Town Chess","Poets","Judo Dojo"],"cost":8}],"draws":[`
  + `{"list":0,"entry":"Bridge","status":"waiting"},`
  + `{"list":0,"entry":"Choir","status":{"contact":"choir"}},`
  + `{"list":0,"entry":"Judo","status":"no_answer"},`
  + `{"list":1,"entry":"Town Chess","status":{"contact":"chess"}},`
  + `{"list":1,"entry":"Poets","status":"ineligible"},`
  + `{"list":0,"entry":"Chess Club","status":{"repeat":"chess"}}],`
  + `"reports":{"chess":[{"lists":[0,1],"values":[24]},{"lists":[0,1],"values":[25.5]}]}}`

fn survey_with_everything() -> Survey {
  var survey = Survey.new(readme_lists(), 50, ["people"])
  _ = survey.draw([3, 2], [0.9, 0.0, 0.0, 0.0, 0.0])
  _ = draw_in_order(edit survey, [1, 0])
  survey.record(1, :declined("choir"))
  survey.record(2, :no_answer)
  survey.record(3, chess())
  survey.record(4, :ineligible)
  survey.record(5, chess(25.5))
  survey
}

test "a save has the form that README.md describes" {
  expect survey_with_everything().save() == version_1
}
