// What the screen shows, and what each key does.
import extra/term_ui as ui
import extra/tui { Style }
import ./app { App }
import ./commands { Command, bound_signs }
import ./commentary
import ./grid
import ./message { Message, Tone }
import ./notation
import ./procedure

pub const theme = ui.Theme {
  selection: Style { bold: true },
  inactive_selection: Style { bold: true },
}

const p_value_starts: Text = "0123456789.,{bound_signs}"

const welcome = """
  A trial has a small allowance for false positives, to share among its questions. A question passes if its p-value is within its allowance, and then hands that down to the questions nested beneath it.

  Press a to add the first question.
  """

const legend = """
  Siblings divide their parent's allowance in proportion to their parts.
  ✓ passes   ✗ fails   ? needs a p-value   · no allowance reaches it
  ✓» passes above its Allowance column, on what finished branches handed on
  ▲ and ▼ mark the conclusions that the last edit won and lost.
  """

const rules_legend = """
  A branch is finished when its question and all beneath it have passed. Each family of siblings has a rule for a finished member's parts:
  keep: they lie idle.
  next: they go to the nearest unfinished sibling below, if there is one.
  share: the unfinished siblings divide the family's whole allowance.
  The Rule column shows next or share on each member. The Allowance column is before anything is handed on.
  """

// This runs again after every key, so it changes the state only inside a handler.
pub fn show(edit app: App) {
  ui.row(gap: 2, () => {
    ui.label("Order of Trial Questions", style: Style { bold: true }, width: :fill)
    ui.label("Starting allowance {notation.in_prose(app.analysis.plan.start)}", style: Style {
      color: :cyan,
    })
  })

  if app.save_problem is some(reason) {
    ui.text(
      "Not saved: {reason}. If it's still unsaved when this run ends, the plan will go to a new .unsaved file beside it, or be printed if that fails too.",
      style: Style { color: :red, bold: true },
    )
  }

  ui.separator()
  match app.page {
    :questions => questions_page(edit app)
    :procedure => procedure_page(edit app)
    :help => help_page(edit app)
  }

  if app.prompt is none and ui.is_pressed(:char('q')) { ui.quit() }
}

fn questions_page(edit app: App) {
  ui.with_size((columns, rows) => {
    layout = grid.lay_out(app, columns)
    if app.outline().size() == 0 {
      ui.column(height: :fill, padding: (2, 1), () => ui.text(welcome))
    } else {
      // On a short screen, the table gives way to the message and the prompt.
      ui.with_size((_, _) => grid.show(edit app, layout))
    }

    ui.separator()
    set_name = if grid.names_selected_set(app, layout) { "" } else { "{app.selected_set().name}: " }
    current = current_message(app, set_name)
    ui.column(
      height: :fixed(message_rows(current, set_name, columns, rows)),
      () => show_message(current),
    )
    ui.column(height: :fixed(2), () => if app.prompt is none {
      command_keys(edit app)
    } else {
      prompt_line(edit app)
    })
  })
}

// Returns the last command's message, or else the explanation of the selected verdict.
fn current_message(app: App, set_name: Str) -> Message {
  if app.message is some(latest) { return latest }
  if app.outline().size() == 0 { return Message { tone: :explanation } }
  commentary.explain(app.analysis.value, app.set_index, app.row, opening: set_name)
}

// A message takes rows from the table for its vital part, for as long as that keeps a question.
fn message_rows(current: Message, set_name: Str, columns: Size, rows: Size) -> Size {
  // Any message gets the rows that an explanation would, so that the table doesn't jump.
  usual = rows_for(set_name, columns) + 1

  // The mark for what's cut off mustn't take the place of a vital word.
  needed = rows_for("{current.vital}{if current.rest.is_empty() { "" } else { " …" }}", columns)
  other_rows = 6  // the headings, one question, the totals, a separator and the hints
  max(min(max(usual, needed), rows - other_rows), 2)
}

fn rows_for(text: Str, columns: Size) -> Size {
  tui.wrap([tui.Run { text, style: Style {} }], columns).size
}

fn show_message(shown: Message) { ui.text(shown.text(), style: tone_style(shown.tone)) }

table tone_style(tone: Tone) -> Style {
  :explanation => Style {}
  :news        => Style { color: :yellow }
  :refusal     => Style { color: :red }
}

fn prompt_line(edit app: App) {
  var is_submitted = false
  if edit app.prompt is some(prompt) {
    ui.row(() => {
      ui.label("{prompt.field.title}: ", style: Style { bold: true })
      is_submitted = ui.text_input("answer", edit prompt.text)
      ui.autofocus("answer")
    })
  }

  hints("Enter accept  Esc cancel")
  if is_submitted { app.submit() }
  if ui.is_pressed(:escape) { app.cancel() }
}

fn command_keys(edit app: App) {
  for command in Command.all {
    if ui.is_pressed(:char(command.key)) { app.run(command) }
  }

  if ui.is_pressed(:char('k')) { app.select_row(app.row - 1) }
  if ui.is_pressed(:char('j')) { app.select_row(app.row + 1) }
  if ui.is_pressed(:char('h')) or ui.is_pressed(:left) { app.select_set(app.set_index - 1) }
  if ui.is_pressed(:char('l')) or ui.is_pressed(:right) { app.select_set(app.set_index + 1) }
  if ui.is_pressed(:enter) { app.run(:edit_p_value) }

  // A comma or a bound opens the prompt only to be refused there, or the digits after it would pass
  // for the p-value.
  for first in p_value_starts.chars {
    if ui.is_pressed(:char(first)) { app.type_p_value(first) }
  }

  if ui.is_pressed(:char('p')) { app.turn_to(:procedure) }
  if ui.is_pressed(:char('?')) { app.turn_to(:help) }
  hints("a add  c child  J/K move  H/L nest  +/- parts  A allowance  r rename  d delete")
  hints("f rule  0-9 p-value  n new set  ←/→ set  u undo  p procedure  ? help  q quit")
}

fn procedure_page(edit app: App) {
  sentences = procedure.sentences(app.analysis.value)
  number_width = "{sentences.size}.".size
  ui.scroll_list("procedure", sentences.size, index => ui.row(gap: 1, padding: (1, 0), () => {
    ui.label(
      "{index + 1}.",
      style: Style { bold: true },
      align: :right,
      width: :fixed(number_width),
    )
    ui.text(sentences[index], width: :fill)
  }))

  ui.separator()
  if app.message is some(latest) { show_message(latest) }
  hints("w write to a file  ↑/↓ scroll  Esc back  q quit")
  if ui.is_pressed(:escape) or ui.is_pressed(:char('p')) { app.turn_to(:questions) }
}

fn help_page(edit app: App) {
  ui.scroll("help", () => ui.column(gap: 1, padding: (1, 0), () => {
    ui.text(legend)
    ui.column(() => {
      help_line("↑ ↓ j k", "choose a question")
      help_line("← → h l", "choose a set of p-values")
      help_line("0-9 .", "type a p-value, such as .03, 5e-8 or 1/60")
      help_line("< > ≤ ≥", "start a p-value too, but a bound such as <0.001 is refused")
      for command in Command.all { help_line("{command.key}", command.help) }
      help_line("p", "read the procedure, and then w writes it to a file")
    })

    ui.text(rules_legend)
  }))

  ui.separator()
  hints("↑/↓ scroll  Esc back  q quit")
  if ui.is_pressed(:escape) or ui.is_pressed(:char('?')) { app.turn_to(:questions) }
}

fn help_line(keys: Str, meaning: Str) {
  ui.row(() => {
    ui.label(keys, style: Style { bold: true }, width: :fixed(9))
    ui.text(meaning, width: :fill)
  })
}

// Shows a line of hints, which are two spaces apart, and each begin with their keys.
fn hints(line: Str) {
  var runs = List<tui.Run>()
  for hint in line.split_text("  ") {
    (keys, meaning) = hint.cut(' ')
    runs.push(tui.Run { text: keys, style: Style { bold: true } })
    runs.push(tui.Run { text: " {meaning else ""}  ", style: Style { dim: true } })
  }

  ui.styled_text(runs, wraps: false)
}
