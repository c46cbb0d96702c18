// What the user is doing, and what each command does to the plan. Nothing here draws.
import unicode
import ./analysis { Analysis, Change }
import ./commands { Command }
import ./commentary { Remark }
import ./figures
import ./history { History, Version }
import ./message { Message }
import ./notation
import ./outline { Move, Outline, Parts, Rule }
import ./plan { Plan, PValueSet }
import ./prompts { Field, Prompt, read_allowance, read_name, read_p_value, read_parts }
import ./proportions { takes_figure }
import ./refusals { Refusal }

pub type Page = questions | procedure | help

// `row` is the selected question, or 0 if there are none, and `set_index` is the selected set of
// p-values. `changes` are the conclusions that the last edit won or lost. `message` says what the
// last command did or why it was refused, in place of the selected verdict's explanation.
pub type App {
  pub readonly analysis: Frozen<Analysis>,
  pub readonly row: Size = 0,
  pub readonly set_index: Size = 0,
  pub readonly changes: List<Change> = [],
  pub message: Message? = none,
  pub prompt: Prompt? = none,
  pub readonly page: Page = :questions,
  pub is_confirming_export: Bool = false,
  pub save_problem: Text? = none,
  pub readonly revision: Int = 0,  // goes up whenever the plan changes
  history: History = History(),
}
  // No edit goes unnoticed by the save.
  claim every method {
    @revision > old @revision
      or (@revision == old @revision and identical(@analysis, old @analysis))
  }

pub fn App.new(take plan: Plan) -> App { App { analysis: Frozen.of(Analysis(plan)) } }

pub fn App.outline(self) -> read Outline { @analysis.plan.outline }

pub fn App.selected_set(self) -> read PValueSet { @analysis.plan.sets[@set_index] }

// Does nothing if there's no such question.
pub fn App.select_row(edit self, row: Int) {
  if 0 <= row < @outline().size() and row != @row {
    @row = row
    @message = none
  }
}

// Does nothing if there's no such set.
pub fn App.select_set(edit self, set_index: Int) {
  if 0 <= set_index < @analysis.outcomes.size {
    @set_index = set_index
    @message = none
  }
}

pub fn App.turn_to(edit self, page: Page) {
  @page = page
  @message = none
}

// Starts a new p-value with the key that was pressed, as a spreadsheet does.
pub fn App.type_p_value(edit self, first: Char) {
  @run(:edit_p_value)
  if edit @prompt is some(prompt) { prompt.text = "{first}" }
}

pub fn App.run(edit self, command: Command) {
  @message = none
  @try_command(command) catch refusal {
    @message = Message { tone: :refusal, rest: refusal.reason(@analysis.value, @row) }
  }
}

// Acts on what's been typed. If that's refused, the prompt stays open for a correction.
pub fn App.submit(edit self) {
  // Whatever is typed as a p-value, all that the procedure depends on stays as it was.
  claim if (old @prompt)?.field == :p_value {
    @analysis.plan.outline == (old @analysis).plan.outline
      and @analysis.plan.start == (old @analysis).plan.start
  }

  // A figure that's accepted is the chosen question's allowance, and changes only its family's
  // parts. One that's refused leaves the prompt open, and changes nothing.
  claim if old @prompt is some(asked) and asked.field == :allowance {
    if @prompt is none {
      takes_figure((old @analysis).value, @analysis.value, @row, unicode.trim(asked.text))
        and @row == old @row
    } else {
      identical(self, App { ..old self, message: @message })
    }
  }

  prompt = copy (@prompt else return)
  @message = none
  @try_answer(prompt.field, unicode.trim(prompt.text)) catch refusal {
    // The reason ends with what she can type instead, so it mustn't be cut short.
    @message = Message { tone: :refusal, vital: refusal.reason(@analysis.value, @row) }
    return
  }

  @prompt = none
}

pub fn App.cancel(edit self) {
  @prompt = none
  @message = none
}

fn App.try_command(edit self, command: Command) fails Refusal {
  match command {
    :add_sibling => @prompt = Prompt { field: :sibling_name }
    :add_child => @ask_about_question(:child_name)
    :rename => @ask_about_question(:question_name, @outline().questions[@selected()].name)
    :delete => @delete_branch()
    :move_up => @move(:up)
    :move_down => @move(:down)
    :nest => @move(:nest)
    :unnest => @move(:unnest)
    :more_parts => @add_parts(1)
    :fewer_parts => @add_parts(-1)
    :set_parts => @ask_about_question(:parts)
    :set_allowance => @ask_about_question(:allowance)
    :step_rule => @step_rule()
    :set_start => @prompt = Prompt { field: :start }
    :edit_p_value => {
      p_value = @analysis.outcomes[@set_index].p_values[@selected()]
      @prompt = Prompt { field: :p_value, text: p_value.map(p => notation.as_exact(p)) else "" }
    }
    :clear_p_value => @clear_p_value()
    :new_set => @prompt = Prompt { field: :new_set_name }
    :copy_set => @prompt = Prompt { field: :copied_set_name }
    :rename_set => @prompt = Prompt { field: :set_name, text: @selected_set().name }
    :delete_set => @delete_set()
    :undo => {
      if not @history.can_undo() { fail Refusal.nothing_to_undo }
      earlier = @history.undo(@version())
      @restore(earlier, :undone)
    }
    :redo => {
      if not @history.can_redo() { fail Refusal.nothing_to_redo }
      later = @history.redo(@version())
      @restore(later, :redone)
    }
  }
}

fn App.try_answer(edit self, field: Field, text: Str) fails Refusal {
  var draft = @analysis.plan, row = @row, set_index = @set_index, remark: Remark? = none
  match field {
    :sibling_name if draft.outline.size() == 0 => _ = draft.outline.append(0, read_name(text))
    :sibling_name => row = draft.outline.add_sibling(row, read_name(text))
    :child_name => row = draft.outline.add_child(row, read_name(text))
    :question_name => draft.outline.rename(row, read_name(text))
    :parts => draft.outline.set_parts(row, read_parts(text))
    :allowance => {
      figure = read_allowance(text, :not_an_allowance)
      draft.outline = figures.outline_giving(@analysis.value, row, figure) catch misfit {
        fail Refusal.misfit(misfit)
      }

      remark = :gave_figure(row)
    }
    :start => draft.start = read_allowance(text, :not_a_starting_allowance)
    :p_value => {
      draft.set_p_value(set_index, row, read_p_value(text))

      // A set is usually typed from top to bottom.
      if row + 1 < draft.outline.size() { row += 1 }
    }
    :new_set_name => {
      set_index += 1
      row = 0
      draft.sets.insert(set_index, PValueSet { name: read_name(text) })
    }
    :copied_set_name => {
      set_index += 1
      draft.sets.insert(set_index, PValueSet { ..@selected_set(), name: read_name(text) })
    }
    :set_name => draft.sets[set_index].name = read_name(text)
  }

  @adopt(draft, remark)
  (@row, @set_index) = (row, set_index)
}

fn App.selected(self) -> Size fails Refusal {
  if @outline().size() == 0 { fail Refusal.no_questions }
  @row
}

fn App.ask_about_question(edit self, field: Field, take text: Text = "") fails Refusal {
  _ = @selected()
  @prompt = Prompt { field, text }
}

fn App.delete_branch(edit self) fails Refusal {
  at = @selected()
  var draft = @analysis.plan
  draft.outline.remove_branch(at)
  @adopt(draft, :deleted_branch(at))
  if at == @outline().size() and at > 0 { @row = at - 1 }
}

fn App.move(edit self, move: Move) fails Refusal {
  var draft = @analysis.plan
  row = draft.outline.move(@selected(), move) else fail Refusal.nowhere_to_go(move)
  @adopt(draft)
  @row = row
}

fn App.add_parts(edit self, extra: Int) fails Refusal {
  at = @selected()
  var draft = @analysis.plan
  sum = draft.outline.questions[at].parts.checked_add(extra) else fail Refusal.most_parts
  parts = Parts.of(sum) else fail Refusal.fewest_parts
  draft.outline.set_parts(at, parts)
  @adopt(draft)
}

fn App.step_rule(edit self) fails Refusal {
  parent = @analysis.stakes[@selected()].parent
  var draft = @analysis.plan
  draft.outline.set_rule(parent, rule_after(draft.outline.rule_under(parent)))
  @adopt(draft, :stepped_rule(parent))
}

table rule_after(rule: Rule) -> Rule {
  :keep  => :next
  :next  => :share
  :share => :keep
}

fn App.clear_p_value(edit self) fails Refusal {
  var draft = @analysis.plan
  draft.set_p_value(@set_index, @selected(), none)
  @adopt(draft)
}

fn App.delete_set(edit self) fails Refusal {
  var draft = @analysis.plan
  if draft.sets.size == 1 { fail Refusal.only_set }
  _ = draft.sets.remove(@set_index)
  @adopt(draft, :deleted_set(@set_index))
  if @set_index == @analysis.outcomes.size { @set_index -= 1 }
}

// Every edit ends here.
fn App.adopt(edit self, take draft: Plan, remark: Remark? = none) {
  claim @analysis.plan.outline == (old draft).outline and @analysis.plan.start == (old draft).start
  claim identical(@analysis, old @analysis) or identical(@analysis.plan, old draft)

  if draft == @analysis.plan { return }
  @history.record(@version())
  @analyze(draft, remark)
}

fn App.version(self) -> Version {
  Version { plan: Frozen.of(@analysis.plan), row: @row, set_index: @set_index }
}

fn App.restore(edit self, version: Version, remark: Remark) {
  @analyze(version.plan.value, remark)
  (@row, @set_index) = (version.row, version.set_index)
}

fn App.analyze(edit self, take plan: Plan, remark: Remark?) {
  analysis = Analysis(plan)
  @changes = analysis.changes_since(@analysis.value)
  @message = commentary.describe_edit(@analysis.value, analysis, remark, @changes)
  @analysis = Frozen.of(analysis)
  @revision += 1
}
