// The keys that edit the plan. app says what each does.

pub table Command | key: Char | help: Str {
  add_sibling     | 'a'       | "add a question after this one"
  add_child       | 'c'       | "add a child beneath it"
  rename          | 'r'       | "rename it"
  delete          | 'd'       | "delete it and all beneath it"
  move_up         | 'K'       | "move it above its sibling"
  move_down       | 'J'       | "move it below its sibling"
  nest            | 'L'       | "nest it under the sibling above"
  unnest          | 'H'       | "move it out, beside its parent"
  more_parts      | '+'       | "give it one more part"
  fewer_parts     | '-'       | "give it one part fewer"
  set_parts       | 's'       | "type its parts"
  set_allowance   | '='       | "type its allowance, which sets its family's parts"
  step_rule       | 'f'       | "step its family's rule through keep, next and share"
  set_start       | 'A'       | "set the starting allowance"
  edit_p_value    | 'e'       | "edit its p-value"
  clear_p_value   | 'x'       | "clear its p-value"
  new_set         | 'n'       | "add a blank set of p-values"
  copy_set        | 'N'       | "add a copy of this set"
  rename_set      | 'R'       | "rename this set"
  delete_set      | 'D'       | "delete this set"
  undo            | 'u'       | "undo"
  redo            | 'U'       | "redo"
}

// Journals print "at most" and "at least" in three ways each.
pub const bound_signs = "<>≤≥≦≧⩽⩾"

// No key edits the plan if she might press it to begin a p-value, or a bound on one.
claim every command: Command {
  command.key is not '0'..='9' | '.' | ',' | '<' | '>' | '≤' | '≥' | '≦' | '≧' | '⩽' | '⩾'
}
