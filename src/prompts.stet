// What a prompt asks for, and how its answer is read.
import ./commands { bound_signs }
import ./notation { Probability }
import ./outline { Name, Parts }
import ./plan { Allowance }
import ./refusals { Refusal }

// What a line of text is being typed for.
pub table Field   | title: Str {
  sibling_name    | "New question"
  child_name      | "New child question"
  question_name   | "Name"
  parts           | "Parts, as a whole number"
  allowance       | "Allowance of this question"
  start           | "Starting allowance"
  p_value         | "p-value"
  new_set_name    | "New set of p-values"
  copied_set_name | "Name of the copy"
  set_name        | "Name of this set"
}

pub data Prompt { field: Field, text: Text = "" }

pub fn read_name(text: Str) -> Name fails Refusal { Name.of(text) else fail Refusal.not_a_name }

pub fn read_parts(text: Str) -> Parts fails Refusal {
  if text.to_int() is some(number) and number >= 1 { return number }
  fail Refusal.not_parts
}

pub fn read_allowance(text: Str, take if_invalid: Refusal) -> Allowance fails Refusal {
  plan.parse_allowance(text) else fail if_invalid
}

// An empty answer clears the p-value.
pub fn read_p_value(text: Str) -> Probability? fails Refusal {
  if text.is_empty() { return none }
  if bound_signs.chars.any(sign => text.starts_with("{sign}")) { fail Refusal.bound }
  some(notation.parse(text) else fail Refusal.not_a_p_value)
}
