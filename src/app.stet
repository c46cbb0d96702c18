// What the user is doing, and what each command does to the plan. Nothing here draws.
import unicode
import ./analysis { Analysis, Change }
import ./commentary
import ./figures { Misfit }
import ./notation { Probability }
import ./outline { Move, Name, Outline, Parts, Rule, label }
import ./plan { Plan, PValueSet, Allowance }
import ./procedure
import ./proportions { takes_figure }

pub table Command | key: Char | help: Str {
  add_sibling     | 'a'       | "add a question after this one"
  add_child       | 'c'       | "add a child beneath it"
  rename          | 'r'       | "rename it"
  delete          | 'd'       | "delete it and all beneath it"
  move_up         | 'K'       | "move it above its sibling"
  move_down       | 'J'       | "move it below its sibling"
  nest            | 'L'       | "nest it under the sibling above"
  unnest          | 'H'       | "move it out, beside its parent"
  more_parts      | '+'       | "give it one more part"
  fewer_parts     | '-'       | "give it one part fewer"
  set_parts       | 's'       | "type its parts"
  set_allowance   | '='       | "type its allowance, which sets its family's parts"
  step_rule       | 'f'       | "step its family's rule through keep, next and share"
  set_start       | 'A'       | "set the starting allowance"
  edit_p_value    | 'e'       | "edit its p-value"
  clear_p_value   | 'x'       | "clear its p-value"
  new_set         | 'n'       | "add a blank set of p-values"
  copy_set        | 'N'       | "add a copy of this set"
  rename_set      | 'R'       | "rename this set"
  delete_set      | 'D'       | "delete this set"
  undo            | 'u'       | "undo"
  redo            | 'U'       | "redo"
}

// Journals print "at most" and "at least" in three ways each.
pub const bound_signs = "<>≤≥≦≧⩽⩾"

// No key edits the plan if she might press it to begin a p-value, or a bound on one.
claim every command: Command {
  command.key is not '0'..='9' | '.' | ',' | '<' | '>' | '≤' | '≥' | '≦' | '≧' | '⩽' | '⩾'
}

// What a line of text is being typed for.
pub table Field   | title: Str {
  sibling_name    | "New question"
  child_name      | "New child question"
  question_name   | "Name"
  parts           | "Parts, as a whole number"
  allowance       | "Allowance of this question"
  start           | "Starting allowance"
  p_value         | "p-value"
  new_set_name    | "New set of p-values"
  copied_set_name | "Name of the copy"
  set_name        | "Name of this set"
}

pub type Page = questions | procedure | help

pub data Prompt { field: Field, text: Text = "" }

// What the last command did, or why it was refused. `vital` is as much of the start of its text as
// the screen has to make room for.
pub data Notice { text: Text, is_refusal: Bool = false, vital: Text = "" }

data Refusal { reason: Text }

// A plan that undo or redo can go to, with the selection that it had.
data Version { plan: Frozen<Plan>, row: Size, set_index: Size }

// `row` is the selected question, or 0 if there are none. `set_index` is the selected set of
// p-values. `changes` are the conclusions that the last edit won or lost.
pub type App {
  pub readonly analysis: Frozen<Analysis>,
  pub readonly row: Size = 0,
  pub readonly set_index: Size = 0,
  pub readonly changes: List<Change> = [],
  pub notice: Notice? = none,
  pub prompt: Prompt? = none,
  pub readonly page: Page = :questions,
  pub is_confirming_export: Bool = false,
  pub save_problem: Text? = none,
  pub readonly revision: Int = 0,  // goes up whenever the plan changes
  past: List<Version> = [],
  future: List<Version> = [],
}
  // No edit goes unnoticed by the save.
  claim every method {
    @revision > old @revision
      or (@revision == old @revision and identical(@analysis, old @analysis))
  }

pub fn App.new(take plan: Plan) -> App { App { analysis: Frozen.of(Analysis(plan)) } }

pub fn App.outline(self) -> read Outline { @analysis.plan.outline }

pub fn App.selected_set(self) -> read PValueSet { @analysis.plan.sets[@set_index] }

// Does nothing if there's no such question.
pub fn App.select_row(edit self, row: Int) {
  if 0 <= row < @outline().size() and row != @row {
    @row = row
    @notice = none
  }
}

// Does nothing if there's no such set.
pub fn App.select_set(edit self, set_index: Int) {
  if 0 <= set_index < @analysis.outcomes.size {
    @set_index = set_index
    @notice = none
  }
}

pub fn App.turn_to(edit self, page: Page) {
  @page = page
  @notice = none
}

// Starts a new p-value with the key that was pressed, as a spreadsheet does.
pub fn App.type_p_value(edit self, first: Char) {
  @run(:edit_p_value)
  if edit @prompt is some(prompt) { prompt.text = "{first}" }
}

pub fn App.run(edit self, command: Command) {
  @notice = none
  @try_command(command) catch refusal {
    @notice = Notice { text: refusal.reason, is_refusal: true }
  }
}

// Acts on what's been typed. If that's refused, the prompt stays open for a correction.
pub fn App.submit(edit self) {
  // Whatever is typed as a p-value, all that the procedure depends on stays as it was.
  claim if (old @prompt)?.field == :p_value {
    @analysis.plan.outline == (old @analysis).plan.outline
      and @analysis.plan.start == (old @analysis).plan.start
  }

  // A figure that's accepted is the chosen question's allowance, and changes only its family's
  // parts. One that's refused leaves the prompt open, and changes nothing.
  claim if old @prompt is some(asked) and asked.field == :allowance {
    if @prompt is none {
      takes_figure((old @analysis).value, @analysis.value, @row, unicode.trim(asked.text))
        and @row == old @row
    } else {
      identical(self, App { ..old self, notice: @notice })
    }
  }

  prompt = copy (@prompt else return)
  @notice = none
  @try_answer(prompt.field, unicode.trim(prompt.text)) catch refusal {
    @notice = Notice { text: refusal.reason, is_refusal: true, vital: refusal.reason }
    return
  }

  @prompt = none
}

pub fn App.cancel(edit self) {
  @prompt = none
  @notice = none
}

fn App.try_command(edit self, command: Command) fails Refusal {
  match command {
    :add_sibling => @prompt = Prompt { field: :sibling_name }
    :add_child => @ask_about_question(:child_name)
    :rename => @ask_about_question(:question_name, @outline().questions[@selected()].name)
    :delete => @delete_branch()
    :move_up => @move(:up)
    :move_down => @move(:down)
    :nest => @move(:nest)
    :unnest => @move(:unnest)
    :more_parts => @add_parts(1)
    :fewer_parts => @add_parts(-1)
    :set_parts => @ask_about_question(:parts)
    :set_allowance => @ask_about_question(:allowance)
    :step_rule => @step_rule()
    :set_start => @prompt = Prompt { field: :start }
    :edit_p_value => {
      p_value = @analysis.outcomes[@set_index].p_values[@selected()]
      @prompt = Prompt { field: :p_value, text: p_value.map(p => notation.as_exact(p)) else "" }
    }
    :clear_p_value => @clear_p_value()
    :new_set => @prompt = Prompt { field: :new_set_name }
    :copy_set => @prompt = Prompt { field: :copied_set_name }
    :rename_set => @prompt = Prompt { field: :set_name, text: @selected_set().name }
    :delete_set => @delete_set()
    :undo => {
      earlier = @past.pop() else fail Refusal { reason: "There's nothing to undo." }
      @future.push(@version())
      @restore(earlier, "Undone.")
    }
    :redo => {
      later = @future.pop() else fail Refusal { reason: "There's nothing to redo." }
      @past.push(@version())
      @restore(later, "Redone.")
    }
  }
}

fn App.try_answer(edit self, field: Field, text: Str) fails Refusal {
  var draft = @analysis.plan, row = @row, set_index = @set_index
  match field {
    :sibling_name if draft.outline.size() == 0 => _ = draft.outline.append(0, parse_name(text))
    :sibling_name => row = draft.outline.add_sibling(row, parse_name(text))
    :child_name => row = draft.outline.add_child(row, parse_name(text))
    :question_name => draft.outline.rename(row, parse_name(text))
    :parts => draft.outline.set_parts(row, parse_parts(text))
    :allowance => draft.outline = @outline_giving(parse_allowance(text))
    :start => draft.start = parse_start(text)
    :p_value => {
      draft.set_p_value(set_index, row, if text.is_empty() { none } else { parse_p_value(text) })

      // A set is usually typed from top to bottom.
      if row + 1 < draft.outline.size() { row += 1 }
    }
    :new_set_name => {
      set_index += 1
      row = 0
      draft.sets.insert(set_index, PValueSet { name: parse_name(text) })
    }
    :copied_set_name => {
      set_index += 1
      draft.sets.insert(set_index, PValueSet { ..@selected_set(), name: parse_name(text) })
    }
    :set_name => draft.sets[set_index].name = parse_name(text)
  }

  earlier = @analysis
  @adopt(draft)
  (@row, @set_index) = (row, set_index)
  if field == :allowance { @tell_of_figure(earlier.value) }
}

// Begins the message with what a typed allowance did. Any conclusions won or lost follow.
fn App.tell_of_figure(edit self, earlier: Analysis) {
  vital = commentary.describe_figure(earlier, @analysis.value, @row) else return
  text = if @notice is some(conclusions) { "{vital} {conclusions.text}" } else { vital }
  @notice = Notice { text, vital }
}

fn App.selected(self) -> Size fails Refusal {
  if @outline().size() == 0 {
    fail Refusal { reason: "There are no questions yet. Press a to add one." }
  }

  @row
}

fn App.ask_about_question(edit self, field: Field, take text: Text = "") fails Refusal {
  _ = @selected()
  @prompt = Prompt { field, text }
}

fn App.delete_branch(edit self) fails Refusal {
  at = @selected()
  var draft = @analysis.plan
  beneath = draft.outline.branch_end(at) - at - 1
  others = if beneath == 0 {
    ""
  } else {
    " and {beneath.with_noun("question", "questions")} beneath it"
  }

  text = "Deleted \"{draft.outline.questions[at].name}\"{others}."
  draft.outline.remove_branch(at)
  @adopt(draft, text)
  if at == @outline().size() and at > 0 { @row = at - 1 }
}

fn App.move(edit self, move: Move) fails Refusal {
  var draft = @analysis.plan
  row = draft.outline.move(@selected(), move) else fail Refusal { reason: why_stuck(move) }
  @adopt(draft)
  @row = row
}

table why_stuck(move: Move) -> Str {
  :up     => "It's already the first of its siblings."
  :down   => "It's already the last of its siblings."
  :nest   => "There's no sibling above it to nest it under."
  :unnest => "It's already at the top level."
}

fn App.add_parts(edit self, extra: Int) fails Refusal {
  at = @selected()
  var draft = @analysis.plan
  sum = draft.outline.questions[at].parts.checked_add(extra)
    else fail Refusal { reason: "That's the most parts that a question can have." }

  parts = Parts.of(sum) else fail Refusal {
    reason: "A question has at least one part. To shrink its share, give its siblings more.",
  }

  draft.outline.set_parts(at, parts)
  @adopt(draft)
}

fn App.outline_giving(self, figure: Allowance) -> Outline fails Refusal {
  figures.outline_giving(@analysis.value, @row, figure) catch misfit {
    fail Refusal { reason: @why_not(misfit) }
  }
}

fn App.why_not(self, misfit: Misfit) -> Text {
  match misfit {
    :no_siblings => {
      stake = @analysis.stakes[@row]
      origin = procedure.origin(@outline().questions[@row], stake)
      "It has no siblings to make up the difference, so it has {origin}, {notation.in_prose(stake.allowance)}."
    }
    :leaves_none_below(room) =>
      "That leaves nothing for the siblings below it. Enter less than {notation.in_prose(room)}."
    :leaves_none_above(room) =>
      "That leaves nothing for the siblings above it. Enter less than {notation.in_prose(room)}."
    :too_many_parts => "To give exactly that figure would take more parts than a question can have. You can press Esc, set each of the family's parts to 1 with s and type the figures from the top down, or use a shorter figure."
  }
}

fn App.step_rule(edit self) fails Refusal {
  parent = @analysis.stakes[@selected()].parent
  var draft = @analysis.plan
  rule = rule_after(draft.outline.rule_under(parent))
  draft.outline.set_rule(parent, rule)
  family = if parent is some(at) { "{label(at)}'s children" } else { "the top level" }
  @adopt(draft, "The rule for {family} is now {rule.name}.")
}

table rule_after(rule: Rule) -> Rule {
  :keep  => :next
  :next  => :share
  :share => :keep
}

fn App.clear_p_value(edit self) fails Refusal {
  var draft = @analysis.plan
  draft.set_p_value(@set_index, @selected(), none)
  @adopt(draft)
}

fn App.delete_set(edit self) fails Refusal {
  var draft = @analysis.plan
  if draft.sets.size == 1 {
    fail Refusal { reason: "This is the only set, so it has to stay." }
  }

  deleted = draft.sets.remove(@set_index)
  @adopt(draft, "Deleted the set \"{deleted.name}\".")
  if @set_index == @analysis.outcomes.size { @set_index -= 1 }
}

// Every edit ends here. `remark` says what it did, if the screen doesn't make that plain.
fn App.adopt(edit self, take draft: Plan, take remark: Text? = none) {
  claim @analysis.plan.outline == (old draft).outline and @analysis.plan.start == (old draft).start
  claim identical(@analysis, old @analysis) or identical(@analysis.plan, old draft)

  if draft == @analysis.plan { return }
  @past.push(@version())
  @future.clear()
  @analyze(draft, remark)
}

fn App.version(self) -> Version {
  Version { plan: Frozen.of(@analysis.plan), row: @row, set_index: @set_index }
}

fn App.restore(edit self, version: Version, take remark: Text) {
  @analyze(version.plan.value, remark)
  (@row, @set_index) = (version.row, version.set_index)
}

fn App.analyze(edit self, take plan: Plan, take remark: Text?) {
  analysis = Analysis(plan)
  @changes = analysis.changes_since(@analysis.value)
  var sentences = commentary.describe_changes(analysis, @changes)
  if take remark is some(first) { sentences.insert(0, first) }
  @notice = if sentences.is_empty() { none } else { Notice { text: sentences.join(" ") } }
  @analysis = Frozen.of(analysis)
  @revision += 1
}

fn parse_name(text: Str) -> Name fails Refusal {
  Name.of(text) else fail Refusal { reason: "A name is one line of text that isn't blank." }
}

fn parse_parts(text: Str) -> Parts fails Refusal {
  if text.to_int() is some(number) and number >= 1 { return number }
  fail Refusal {
    reason: "Parts are a whole number from 1 up. For 80% and 20%, give two siblings 4 and 1, or 80 and 20.",
  }
}

fn parse_start(text: Str) -> Allowance fails Refusal {
  plan.parse_allowance(text) else fail Refusal {
    reason: "The starting allowance is above 0 and below 1, such as 0.05, 2.5% or 1/40.",
  }
}

fn parse_allowance(text: Str) -> Allowance fails Refusal {
  plan.parse_allowance(text) else fail Refusal {
    reason: "An allowance is a number above 0 and below 1, such as 0.035, 3% or 1/60.",
  }
}

fn parse_p_value(text: Str) -> Probability fails Refusal {
  if bound_signs.chars.any(sign => text.starts_with("{sign}")) {
    fail Refusal { reason: "A bound can't be tested. Enter one number, such as 0.001." }
  }

  notation.parse(text)
    else fail Refusal { reason: "A p-value is a number from 0 to 1, such as 0.03, 5e-8 or 1/60." }
}
