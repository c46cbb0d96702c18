// Helpers that press keys and read the screen. A Session runs the view with no terminal or files.
import extra/term_ui as ui
import ./app { App }
import ./keys { end, home }
import ./plan { Plan }
import ./plan_format
import ./sketches { from_sketch, heart_json, plan_of, to_sketch }
import ./view

pub data Screen { app: App, session: ui.Session, text: Text = "" }

pub type TableWidth = Int where 20 <= it <= 170

pub fn open(sketch: Str, sets: [Str] = [""], size: (Int, Int) = (80, 24)) -> Screen {
  open_plan(plan_of(from_sketch(sketch), sets), size)
}

pub fn open_heart(columns: Int = 80) -> Screen {
  open_plan(plan_format.decode(heart_json), (columns, 24))
}

pub fn open_plan(take opened: Plan, size: (Int, Int)) -> Screen {
  var screen = Screen { app: App(opened), session: ui.Session(size, view.theme) }
  screen.press("")
  screen
}

pub fn Screen.press(edit self, keys: Str) {
  @session.send_keys(keys)
  @text =
    @session.render((edit provider) => with ui.View = edit provider { view.show(edit @app) }).text()
}

pub fn Screen.sketch(self) -> Text { to_sketch(@app.outline()) }

// Whether a line has these words, however they're spaced.
pub fn Screen.shows(self, words: Str) -> Bool {
  @text.lines().any(line => line.words().list().join(" ").contains(words))
}

// Returns the marks of each question's verdicts, as in "▲✓» ✗".
pub fn Screen.marks(self) -> Text {
  table_rows = @text.lines()[3..3 + @app.outline().size()].join(" ")
  table_rows.words().filter(word => ["✓", "✗", "·", "?"].any(mark => word.contains(mark))).join(" ")
}

// Returns the words that follow `name` on its line, apart from the marks of scrolling.
pub fn Screen.words_after(self, name: Str) -> List<Text> {
  rest = @text.cut_text(name).1 else return []
  rest.cut('\n').0.replace("┃", "").replace("‹ set 1 of 2 ›", "").words().map(word => "{word}")
}

// Returns the rows between the table and the hints, as they're drawn.
pub fn Screen.beneath_table(self) -> Str {
  (@text.split_text("─").last() else "").cut_text("a add").0.trim_prefix("\n")
}

// Returns what's beneath the table, as one line.
pub fn Screen.message(self) -> Text { @beneath_table().words().list().join(" ") }

// Chooses a question, and returns its explanation as one line.
pub fn Screen.explanation(edit self, number: Int) -> Text {
  @press("{end}k{home}{"j".repeat(number - 1)}")
  @message()
}
