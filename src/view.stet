// What the screen shows, and what each key does.
import extra/term_ui as ui
import extra/tui { Style }
import ./app { App, Command }
import ./commentary
import ./grid
import ./notation

pub const theme = ui.Theme {
  selection: Style { bold: true },
  inactive_selection: Style { bold: true },
}

const welcome = """
  A trial has a small allowance for false positives, to share among its questions. A question passes if its p-value is within its allowance, and then hands that down to the questions nested beneath it.

  Press a to add the first question.
  """

// This runs again after every key, so it changes the state only inside a handler.
pub fn show(edit app: App) {
  ui.row(gap: 2, () => {
    ui.label("Order of Trial Questions", style: Style { bold: true }, width: :fill)
    ui.label("Starting allowance {notation.in_prose(app.analysis.plan.start)}", style: Style {
      color: :cyan,
    })
  })

  ui.separator()
  if app.outline().size() == 0 {
    ui.column(height: :fill, padding: (2, 1), () => ui.text(welcome))
  } else {
    grid.show(edit app)
  }

  ui.separator()
  ui.column(height: :fixed(2), () => message(app))
  ui.column(height: :fixed(2), () => if app.prompt is none {
    command_keys(edit app)
  } else {
    prompt_line(edit app)
  })
}

fn message(app: App) {
  if app.notice is some(latest) {
    ui.text(latest.text, style: Style { color: if latest.is_refusal { :red } else { :yellow } })
  } else if app.outline().size() > 0 {
    ui.text(commentary.explain(app.analysis.value, app.set, app.row))
  }
}

fn prompt_line(edit app: App) {
  var is_submitted = false
  if edit app.prompt is some(prompt) {
    ui.row(() => {
      ui.label("{prompt.field.title}: ", style: Style { bold: true })
      is_submitted = ui.text_input("answer", edit prompt.text)
      ui.autofocus("answer")
    })
  }

  hints("Enter accept  Esc cancel")
  if is_submitted { app.submit() }
  if ui.is_pressed(:escape) { app.cancel() }
}

fn command_keys(edit app: App) {
  for command in Command.all {
    if ui.is_pressed(:char(command.key)) { app.run(command) }
  }

  if ui.is_pressed(:char('k')) { app.select_row(app.row - 1) }
  if ui.is_pressed(:char('j')) { app.select_row(app.row + 1) }
  if ui.is_pressed(:char('h')) or ui.is_pressed(:left) { app.select_set(app.set - 1) }
  if ui.is_pressed(:char('l')) or ui.is_pressed(:right) { app.select_set(app.set + 1) }
  if ui.is_pressed(:enter) { app.run(:edit_p_value) }
  for first in "0123456789.".chars {
    if ui.is_pressed(:char(first)) { app.type_p_value(first) }
  }

  if ui.is_pressed(:char('q')) { ui.quit() }
  hints("a add  c child  J/K move  </> nest  +/- share  A allowance  d delete")
  hints("0-9 p-value  n new set  ←/→ set  u undo  q quit")
}

// Shows a line of hints, which are two spaces apart, and each begin with their keys.
fn hints(line: Str) {
  var runs = List<tui.Run>()
  for hint in line.split_text("  ") {
    (keys, meaning) = hint.cut(' ')
    runs.push(tui.Run { text: keys, style: Style { bold: true } })
    runs.push(tui.Run { text: " {meaning else ""}  ", style: Style { dim: true } })
  }

  ui.styled_text(runs, wraps: false)
}
