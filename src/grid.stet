// The table of questions: the tree, and each question's share and allowance.
import extra/term_ui as ui
import extra/tui { Run, Style }
import ./app { App }
import ./notation { Probability }
import ./outline { Outline, label }

// Each width includes the gap after its column.
const share_width = 10
const allowance_width = 17
const min_name_width = 12

const heading = Style { bold: true }
const muted = Style { dim: true }

data Layout { label_width: Size, name_width: Size }

pub fn show(edit app: App) {
  ui.with_size((columns, _) => {
    layout = lay_out(app, columns)
    ui.styled_text(headings(layout), wraps: false)
    selected = ui.list(
      "questions",
      app.outline().size(),
      app.row,
      takes_focus: app.prompt is none,
      at => { ui.styled_text(question_row(app, layout, at), wraps: false) },
    )

    // A prompt is about the selected question, so the selection stays put while one is open.
    if app.prompt is none { app.select_row(selected) }
  })
}

fn lay_out(app: App, columns: Size) -> Layout {
  tree = app.outline()
  label_width = label(tree.size()).size + 3
  var wanted = 0
  for at, question in tree.questions {
    wanted = max(wanted, 2 * tree.depths[at] + tui.display_width(question.name) + 2)
  }

  room = columns - label_width - share_width - allowance_width
  Layout { label_width, name_width: max(min(wanted, room), min_name_width) }
}

fn headings(layout: Layout) -> List<Run> {
  [
    cell("", layout.label_width),
    cell("Question", layout.name_width, heading),
    cell("Parts", share_width, heading),
    cell("Allowance", allowance_width, heading),
  ]
}

fn question_row(app: App, layout: Layout, at: Size) -> List<Run> {
  question = app.outline().questions[at]
  share = app.analysis.shares[at]
  is_selected = at == app.row
  lines = tree_lines(app.outline(), at, max_levels: layout.name_width / 4)
  [
    cell("{if is_selected { "›" } else { " " }} {label(at)}", layout.label_width, Style {
      dim: not is_selected,
    }),
    Run { text: lines, style: muted },
    cell(question.name, layout.name_width - lines.char_count()),
    cell("{question.parts} of {share.family_parts}", share_width),
    cell(allowance_text(share.allowance), allowance_width, Style { color: :cyan }),
  ]
}

// Returns the lines that join a question to its parent, two columns for each level. The outermost
// give way to an ellipsis if there are too many.
fn tree_lines(tree: Outline, at: Size, max_levels: Size) -> Text {
  depth = tree.depths[at]
  var lines = List<Str>(), next = at + 1
  for level in reverse max(depth - max_levels, 0) + 1..depth + 1 {
    while next < tree.size() and tree.depths[next] > level { next += 1 }
    goes_on = tree.depths.get(next) == level
    lines.push(match (level == depth, goes_on) {
      (true, true) => "├ "
      (true, false) => "└ "
      (false, true) => "│ "
      (false, false) => "  "
    })
  }

  if depth > max_levels { lines[lines.size - 1] = "… " }
  lines.reversed().join("")
}

// A fraction that doesn't fit is left out, since part of one would read as another number.
fn allowance_text(allowance: Probability) -> Text {
  short = notation.as_short_decimal(allowance)
  decimal = if short.is_exact { short.text } else { "{short.text}…" }
  both = "{notation.as_fraction(allowance).pad_end(5)} {decimal}"
  if both.char_count() < allowance_width { both } else { decimal }
}

// Fits text to a column, and leaves at least one space after it.
fn cell(text: Str, width: Size, style: Style = Style {}) -> Run {
  shown = tui.truncate(text, width - 1)
  Run { text: shown + " ".repeat(width - tui.display_width(shown)), style }
}
