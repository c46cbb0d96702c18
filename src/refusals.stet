// Why a command or an answer is refused, and how that's put to the user.
import ./analysis { Analysis }
import ./figures { Misfit }
import ./notation { in_prose }
import ./outline { Move }
import ./procedure

pub type Refusal =
  | no_questions
  | nowhere_to_go(Move)
  | fewest_parts
  | most_parts
  | only_set
  | nothing_to_undo
  | nothing_to_redo
  | not_a_name
  | not_parts
  | not_a_starting_allowance
  | not_an_allowance
  | misfit(Misfit)
  | bound
  | not_a_p_value

// `at` is the selected question.
pub fn Refusal.reason(self, analysis: Analysis, at: Size) -> Text {
  match self {
    :no_questions => "There are no questions yet. Press a to add one."
    :nowhere_to_go(:up) => "It's already the first of its siblings."
    :nowhere_to_go(:down) => "It's already the last of its siblings."
    :nowhere_to_go(:nest) => "There's no sibling above it to nest it under."
    :nowhere_to_go(:unnest) => "It's already at the top level."
    :fewest_parts =>
      "A question has at least one part. To shrink its share, give its siblings more."
    :most_parts => "That's the most parts that a question can have."
    :only_set => "This is the only set, so it has to stay."
    :nothing_to_undo => "There's nothing to undo."
    :nothing_to_redo => "There's nothing to redo."
    :not_a_name => "A name is one line of text that isn't blank."
    :not_parts => "Parts are a whole number from 1 up. For 80% and 20%, give two siblings 4 and 1, or 80 and 20."
    :not_a_starting_allowance =>
      "The starting allowance is above 0 and below 1, such as 0.05, 2.5% or 1/40."
    :not_an_allowance => "An allowance is a number above 0 and below 1, such as 0.035, 3% or 1/60."
    :misfit(:no_siblings) => {
      stake = analysis.stakes[at]
      origin = procedure.origin(analysis.plan.outline.questions[at], stake)
      "It has no siblings to make up the difference, so it has {origin}, {in_prose(stake.allowance)}."
    }
    :misfit(:leaves_none_below(room)) =>
      "That leaves nothing for the siblings below it. Enter less than {in_prose(room)}."
    :misfit(:leaves_none_above(room)) =>
      "That leaves nothing for the siblings above it. Enter less than {in_prose(room)}."
    :misfit(:too_many_parts) => "To give exactly that figure would take more parts than a question can have. You can press Esc, set each of the family's parts to 1 with s and type the figures from the top down, or use a shorter figure."
    :bound => "A bound can't be tested. Enter one number, such as 0.001."
    :not_a_p_value => "A p-value is a number from 0 to 1, such as 0.03, 5e-8 or 1/60."
  }
}
