import ./conflicts { Conflict }

// Why a call was refused. A call that's refused changes nothing.
pub type Problem =
  | negative_amount(Int)
  | costs_too_large
  | repeated_list(Text)
  | repeated_entry(Text, Text)
  | wrong_number_of_counts(Int)
  | count_out_of_range(Text, Int)
  | over_budget(Int, Int)
  | too_few_random_numbers(Int)
  | bad_random_number(Int)
  | amount_too_small(Int)
  | repeated_measure(Text)
  | unknown_draw(Int)
  | already_recorded(Int)
  | unknown_member(Text)
  | no_report(Text)
  | blank_member
  | unknown_list(Text)
  | wrong_number_of_values(Int)
  | not_finite(Text)
  | draws_waiting(Int)
  | unsettled(List<Conflict>)
  | no_answers(Text)
  | values_too_large(Text)
  | unknown_measure(Text)
  | malformed_save(Text)
  | unknown_version(Int)
  | invalid_save(Text)
  | other_survey
  | start_has_other_draws
  | return_has_other_draws
  | finding_changed(Int)
  | report_changed(Text)
  | findings_differ(List<Int>)
  | budget_too_small(Int)

pub Problem is Shown {
  fn text(self) -> Text {
    match self {
      :negative_amount(amount) => "an amount of money can't be negative, and {amount} is"
      :costs_too_large => "the cost of contacting every entry doesn't fit in an Int"
      :repeated_list(list) => "two lists are named {list}"
      :repeated_entry(list, entry) => "{list} has two entries named {entry}"
      :wrong_number_of_counts(lists) => "a plan needs one count for each list, {lists} in all"
      :count_out_of_range(list, left) => "the count for {list} must be from 0 to {left}"
      :over_budget(wanted, left) => "that takes {wanted}, and the budget has {left} left"
      :too_few_random_numbers(needed) => "each draw needs a random number, {needed} in all"
      :bad_random_number(at) => "the random number at index {at} must be at least 0 and below 1"
      :amount_too_small(needed) => "one draw from every list takes {needed}"
      :repeated_measure(measure) => "two measures are named {measure}"
      :unknown_draw(id) => "no draw has the id {id}"
      :already_recorded(id) => "draw {id} has been recorded already"
      :unknown_member(member) => "no contact has reached {member}"
      :no_report(member) => "{member} hasn't answered, so it has no report to settle"
      :blank_member => "a member's identity can't be blank"
      :unknown_list(list) => "no list is named {list}"
      :wrong_number_of_values(needed) => "each measure needs one value, {needed} in all"
      :not_finite(measure) => "the value for {measure} isn't finite"
      :draws_waiting(count) => "record {count.with_noun("more draw", "more draws")} first"
      :unsettled(conflicts) => "settle these first: {conflicts.map(each => "{each}").join("; ")}"
      :no_answers(list) => "nothing is known about {list} until one of its entries answers"
      :values_too_large(measure) => "the total of {measure}, or its standard error, overflows"
      :unknown_measure(measure) => "no measure is named {measure}"
      :malformed_save(reason) => "the text isn't a whole save: {reason}"
      :unknown_version(version) => "this release can't read a save of version {version}"
      :invalid_save(reason) => "the save breaks a survey's rules: {reason}"
      :other_survey => "a copy has other lists or measures than this survey"
      :start_has_other_draws => "the start's draws aren't this survey's first ones"
      :return_has_other_draws => "the return has other draws than the start"
      :finding_changed(id) => "the return has lost or changed the start's finding for draw {id}"
      :report_changed(member) => "the return has lost or changed a report from {member}"
      :findings_differ(ids) => "the return has different findings for the draws {ids}"
      :budget_too_small(least) => "the budget can't be cut below {least}, which is spent already"
    }
  }
}
