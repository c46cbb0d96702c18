// Undo and redo.
import /src/commands { Command }
import /src/keys { end, erase_line, escape }
import /src/screens { Screen, open, open_heart }

type Step = command(Command, Answer) | previous_row | next_row | previous_set | next_set
type Width = Int where 0 <= it <= 100
type Height = Int where 0 <= it <= 30

table Answer | text: Str {
  blank      | ""
  small      | "0.01"
  third      | "1/3"
  whole      | "3"
  wide       | "生存期間 at five years, in everyone who was treated"
}

fn Screen.take_step(edit self, step: Step) {
  match step {
    :command(command, answer) => {
      @press("{command.key}")
      if @app.prompt is not none { @press("{erase_line}{answer.text}\r{escape}") }
    }
    :previous_row => @press("k")
    :next_row => @press("j")
    :previous_set => @press("h")
    :next_set => @press("l")
  }
}

test "undo brings back a deleted branch with its p-values" {
  var screen = open("A B -C", ["0.5 0.01 0.02"])
  screen.press("jdu")
  expect screen.sketch() == "A B -C" and screen.shows("› Q2 B") and screen.shows("✓ 0.02")
  screen.press("u")
  expect screen.shows("nothing to undo")
  screen.press("U")
  expect screen.sketch() == "A"
}

test "a new edit ends redo, and one that changes nothing isn't a step" {
  var screen = open("A B")
  screen.press("+ur\rU")
  expect screen.sketch() == "A*2 B"
  screen.press("uJU")
  expect screen.sketch() == "B A" and screen.shows("nothing to redo")
}

test "any session, on a screen of any size, can be undone and redone" (
  steps: List<Step>,
  width: Width,
  height: Height,
) {
  var screen = open("A*3 -B --C -D E", ["0.01 0.01 0.5 ? 0.01", ""], (width, height))
  first = copy screen.app.analysis.plan
  for step in steps { screen.take_step(step) }

  screen.press("U".repeat(steps.size))
  last = copy screen.app.analysis.plan
  screen.press("u".repeat(steps.size))
  expect screen.app.analysis.plan == first
  screen.press("U".repeat(steps.size))
  expect screen.app.analysis.plan == last
}

test "a deletion, its undoing and its redoing each say what they win, and choose a question" {
  var screen = open_heart()
  screen.press("{end}d")
  expect screen.message() == `Deleted "Stroke". Near miss gains Q1, Q2, Q3.`
  expect screen.shows("› Q6")
  screen.press("u")
  expect screen.message() == "Undone. Near miss loses Q1, Q2, Q3." and screen.shows("› Q7")
  screen.press("U")
  expect screen.message() == "Redone. Near miss gains Q1, Q2, Q3." and screen.shows("› Q6")
}
