// A survey with several measures keeps them apart.
import multiframe { Survey }
import ./helpers { answer, draw_in_order, every_weighting, numbered }

// Draws 0 to 3 are from a, and the rest are from b. Every other one finds a club that's in both.
fn with_measures(measures: [Text], columns: [[i16; 8]]) -> Survey {
  var survey = Survey.new([numbered("a", 90, 1), numbered("b", 40, 1)], 100, measures)
  for draw in draw_in_order(edit survey, [4, 4]) {
    values = columns.map(column => F64(column[draw.id]))
    lists: List<Text> = if draw.id % 2 == 0 { ["a", "b"] } else { [draw.list] }
    survey.record(draw.id, answer(draw.entry, lists, values))
  }

  survey
}

test "each measure is estimated, tuned and planned as if it were the only one" (
  columns: [[i16; 8]; 3],
) {
  measures: List<Text> = ["people", "income", "meetings"]
  together = with_measures(measures, columns)
  for at, measure in measures {
    alone = with_measures([measure], [columns[at]])
    expect together.plan_from_findings(60, measure) == alone.plan_from_findings(60, measure)
    for weighting in every_weighting(measure) {
      found = together.estimate(weighting)
      expected = alone.estimate(weighting)
      expect found.total.measures[measure] == expected.total.measures[measure]
      expect found.only_in["b"].measures[measure] == expected.only_in["b"].measures[measure]
      expect found.overlaps[0].shares == expected.overlaps[0].shares
    }
  }
}
