// The table of questions: the tree, each question's parts, rule and allowance, and a column of
// verdicts for each set of p-values.
import extra/term_ui as ui
import extra/tui { Run, Style }
import ./allowances { Stake }
import ./app { App }
import ./notation { Probability }
import ./outline { Outline, label }
import ./verdicts { Outcome, Verdict }

// Each width includes the gap after its column.
const full_parts_width = 10
const full_rule_width = 6
const full_allowance_width = 17
const min_set_width = 12
const min_name_width = 12

const heading = Style { bold: true }
const muted = Style { dim: true }

// `set_columns` are those that are on the screen. Any other column that's left out has a width
// of 0.
pub type Layout {
  label_width: Size,
  name_width: Size,
  parts_width: Size,
  rule_width: Size,
  allowance_width: Size,
  set_columns: List<SetColumn>,
}

data SetColumn { set_index: Size, width: Size }

// Each has a mark of its own, so that it can be read without color.
table verdict_look(verdict: Verdict) -> (Str, Style) {
  :passed     => ("✓", Style { color: :green })
  :failed     => ("✗", Style { color: :red })
  :no_p_value => ("?", Style { color: :yellow })
  :blocked    => ("·", Style { dim: true })
}

pub fn show(edit app: App, layout: Layout) {
  ui.styled_text(headings(app, layout), wraps: false)
  selected = ui.list(
    "questions",
    app.outline().size(),
    app.row,
    takes_focus: app.prompt is none,
    at => { ui.styled_text(question_row(app, layout, at), wraps: false) },
  )

  ui.styled_text(totals(app, layout), wraps: false)

  // A prompt is about the selected question, so the selection stays put while one is open.
  if app.prompt is none { app.select_row(selected) }
}

pub fn lay_out(app: App, columns: Size) -> Layout {
  tree = app.outline()
  label_width = label(tree.size()).size + 3
  var wanted = 0
  for at, question in tree.questions {
    wanted = max(wanted, 2 * tree.depths[at] + tui.display_width(question.name) + 2)
  }

  // The screen's edge would cut a number short, so whole columns give way: the parts, then the
  // rule, then the allowance, and the verdicts last.
  spare = columns - label_width - min_name_width - min_set_width
  has_rules = app.analysis.stakes.any(stake => stake.rule != :keep)
  rule_wanted = if has_rules { full_rule_width } else { 0 }
  parts_width = if spare >= full_allowance_width + rule_wanted + full_parts_width {
    full_parts_width
  } else {
    0
  }

  rule_width = if spare >= full_allowance_width + rule_wanted { rule_wanted } else { 0 }
  allowance_width = if spare >= full_allowance_width { full_allowance_width } else { 0 }

  // Long names give way until two sets can be compared.
  room = columns - label_width - parts_width - rule_width - allowance_width
  set_count = app.analysis.outcomes.size
  name_width = max(min(wanted, room - min_set_width * min(set_count, 2)), min_name_width)
  sets_shown = max((room - name_width) / min_set_width, 0)
  first_index = max(app.set_index + 1 - sets_shown, 0)
  end_index = min(first_index + sets_shown, set_count)
  set_columns = fit_set_columns(app, first_index, end_index, room - name_width)
  Layout { label_width, name_width, parts_width, rule_width, allowance_width, set_columns }
}

// Width that's left over goes to the shortest names first, so that the most are whole.
fn fit_set_columns(app: App, first_index: Size, end_index: Size, room: Int) -> List<SetColumn> {
  var columns = List<SetColumn>()
  for set_index in first_index..end_index {
    columns.push(SetColumn { set_index, width: min_set_width })
  }

  var left_over = room - min_set_width * columns.size
  for set_index in columns
      .map(column => column.set_index)
      .sorted_by(set_index => heading_width(app, set_index)) {
    extra = (heading_width(app, set_index) - min_set_width).clamp(0, left_over)
    columns[set_index - first_index].width += extra
    left_over -= extra
  }

  columns
}

fn set_heading(app: App, set_index: Size) -> Text { " {app.analysis.plan.sets[set_index].name}" }

fn heading_width(app: App, set_index: Size) -> Size {
  tui.display_width(set_heading(app, set_index)) + 1
}

// Whether the selected set's heading has the whole of its name.
pub fn names_selected_set(app: App, layout: Layout) -> Bool {
  layout.set_columns.any(
    column => column.set_index == app.set_index
      and column.width >= heading_width(app, app.set_index)
  )
}

fn headings(app: App, layout: Layout) -> List<Run> {
  var runs: List<Run> = [
    cell("", layout.label_width),
    cell("Question", layout.name_width, heading),
    cell("Parts", layout.parts_width, heading),
    cell("Rule", layout.rule_width, heading),
    cell("Allowance", layout.allowance_width, heading),
  ]

  for SetColumn { set_index, width } in layout.set_columns {
    style = Style { bold: true, color: if set_index == app.set_index { :yellow } else { :usual } }
    runs.push(cell(set_heading(app, set_index), width, style))
  }

  runs
}

fn totals(app: App, layout: Layout) -> List<Run> {
  set_count = app.analysis.outcomes.size
  are_all_shown = layout.set_columns.size == set_count
  place = if are_all_shown { "" } else { "‹ set {app.set_index + 1} of {set_count} ›" }
  var runs: List<Run> = [
    cell("", layout.label_width),
    cell("Conclusions", layout.name_width + layout.parts_width + layout.rule_width, heading),
    cell(place, layout.allowance_width, muted),
  ]

  for SetColumn { set_index, width } in layout.set_columns {
    passes = app.analysis.outcomes[set_index].pass_count()
    total = out_of(passes, "{app.outline().size()}", min_set_width - 1)
    runs.push(cell(" {total}", width, heading))
  }

  runs
}

fn question_row(app: App, layout: Layout, at: Size) -> List<Run> {
  question = app.outline().questions[at]
  stake = app.analysis.stakes[at]
  is_selected = at == app.row
  lines = tree_lines(app.outline(), at, max_levels: layout.name_width / 4)
  var runs: List<Run> = [
    cell("{if is_selected { "›" } else { " " }} {label(at)}", layout.label_width, Style {
      dim: not is_selected,
    }),
    Run { text: lines, style: muted },
    cell(question.name, layout.name_width - lines.char_count()),
    cell(out_of(question.parts, "{stake.family_parts}", full_parts_width), layout.parts_width),
    cell(if stake.rule == :keep { "" } else { stake.rule.name }, layout.rule_width),
    cell(allowance_text(stake.allowance), layout.allowance_width, Style { color: :cyan }),
  ]

  for SetColumn { set_index, width } in layout.set_columns {
    outcome = app.analysis.outcomes[set_index]
    (text, style) = verdict_text(outcome, stake, at, room: width - 2)
    runs.push(Run {
      text: change_mark(app, set_index, at),
      style: Style { color: :yellow, bold: true },
    })

    is_cursor = is_selected and set_index == app.set_index
    runs.push(cell(text, width - 1, Style { ..style, reverse: is_cursor }))
  }

  runs
}

fn verdict_text(outcome: Outcome, stake: Stake, at: Size, room: Int) -> (Text, Style) {
  (mark, style) = verdict_look(outcome.verdicts[at])
  p_value = outcome.p_values[at] else return ("{mark}", style)
  number = p_value_text(p_value)
  if outcome.verdicts[at] != :passed or p_value.is_at_most(stake.allowance) {
    return ("{mark} {number}", style)
  }

  // It passed on what was handed on. The space gives way, since a digit can't.
  spaced = "{mark}» {number}"
  (if spaced.char_count() <= room { spaced } else { "{mark}»{number}" }, style)
}

fn change_mark(app: App, set_index: Size, at: Size) -> Str {
  change = app.changes.first_where(change => change.set_index == set_index and change.at == at)
    else return " "
  if change.is_gained { "▲" } else { "▼" }
}

// Returns the lines that join a question to its parent, two columns for each level. The outermost
// give way to an ellipsis if there are too many.
fn tree_lines(tree: Outline, at: Size, max_levels: Size) -> Text {
  depth = tree.depths[at]
  var lines = List<Str>(), next = at + 1
  for level in reverse max(depth - max_levels, 0) + 1..depth + 1 {
    while next < tree.size() and tree.depths[next] > level { next += 1 }
    goes_on = tree.depths.get(next) == level
    lines.push(match (level == depth, goes_on) {
      (true, true) => "├ "
      (true, false) => "└ "
      (false, true) => "│ "
      (false, false) => "  "
    })
  }

  if depth > max_levels { lines[lines.size - 1] = "… " }
  lines.reversed().join("")
}

// Here and below, what doesn't fit is left out, since part of a number would read as another one.
fn out_of(count: Int, total: Str, width: Size) -> Text {
  both = "{count} of {total}"
  if both.size < width { both } else { "{count}" }
}

fn allowance_text(allowance: Probability) -> Text {
  decimal = short_decimal(allowance)
  both = "{notation.as_fraction(allowance).pad_end(5)} {decimal}"
  if both.char_count() < full_allowance_width { both } else { decimal }
}

// Digits give way before an exponent does, since 1.25e-100 cut to 1.25e-1 is a far larger number.
fn p_value_text(p_value: Probability) -> Text {
  var text = notation.as_exact(p_value)
  for digits in reverse 1..notation.short_digits + 1 {
    if text.char_count() <= min_set_width - 4 { break }
    text = short_decimal(p_value, digits)
  }

  text
}

fn short_decimal(value: Probability, digits: Size = notation.short_digits) -> Text {
  short = notation.as_short_decimal(value, digits)
  if short.is_exact { short.text } else { "{short.text}…" }
}

// Fits text to a column, and leaves at least one space after it.
fn cell(text: Str, width: Size, style: Style = Style {}) -> Run {
  if width == 0 { return Run { text: "", style } }
  shown = tui.truncate(text, width - 1)
  Run { text: shown + " ".repeat(width - tui.display_width(shown)), style }
}
