// A p-value that's typed with a sign or a comma before it.
import tasks
import /src/keys { erase_line, escape }
import /src/main { run_with, screen_text, start_with_heart }
import /src/procedure
import /src/screens { open, open_heart }
import /src/sketches { heart_json }

const not_testable = "A bound can't be tested. Enter one number"
const not_a_number = "A p-value is a number from 0 to 1"

// A p-value as a paper might give it. Not all of them are in range.
data Reported { form: Form, digits: u8 }
type Form = decimal | bare_point | percent | exponent | fraction

fn Reported.text(self) -> Text {
  match @form {
    :decimal => "0.{@digits}"
    :bare_point => ".0{@digits}"
    :percent => "{@digits}%"
    :exponent => "5e-{@digits}"
    :fraction => "1/{@digits}"
  }
}

test "a p-value with any sign or none leaves the procedure alone, in the table or at its prompt" (
  reported: Reported,
  row: u8,
) {
  set_time_limit(120s)
  sign = each("", ",", "<", ">", "< ", ">=", "≤", "≥", "≦", "≧", "⩽", "⩾")
  var direct = open("A*4 -B --C -D*2 E", ["0.01 0.01 0.5 ? 0.01"])
  var prompted = open("A*4 -B --C -D*2 E", ["0.01 0.01 0.5 ? 0.01"])
  before = copy direct.app.analysis.value
  direct.press("{"j".repeat(row % 5)}{sign}{reported.text()}\r")
  prompted.press("{"j".repeat(row % 5)}e{erase_line}{sign}{reported.text()}\r")
  expect direct.text == prompted.text

  after = direct.app.analysis.value
  expect after.plan.outline == before.plan.outline
  expect procedure.numbered(after) == procedure.numbered(before)

  // Nor is a sign ever taken for nothing.
  if sign != "" {
    expect after.plan == before.plan and direct.app.revision == 0
  }

  if sign is not "" | "," { expect direct.shows(not_testable) }
}

test "a p-value with a sign is refused and stays to be corrected, however its prompt was opened" {
  var screen = open("A B", ["0.01 0.02"])
  (typed, reason) = each(
    (each("<0.001", ">0.5", "<", "> 5%", "≥0.01", "≤0.001"), not_testable),
    (",01", not_a_number),
  )
  opening = each("", "e{erase_line}", "\r{erase_line}", "7{erase_line}", "e{erase_line} ")
  screen.press("j{opening}{typed}\r")
  expect screen.shows(reason) and screen.shows("p-value: {typed}") and screen.app.revision == 0

  screen.press("{erase_line}0.001\r")
  expect screen.shows("B 1 of 2 1/40 0.025 ✓ 0.001") and screen.app.prompt is none
}

test "giving up on a p-value with a sign leaves nothing to undo, and the file as it was" with main {
  start_with_heart()
  (down, row) = each(("jj", "› Q3 │ └ Walking distance"), ("jjj", "› Q4 └ Quality of life"))
  (typed, reason) =
    each((each("<0.001", ">0.5", "≥0.01", "≤0.001"), not_testable), (",01", not_a_number))
  Stdin.after(1s, "{down}{typed}\r")
  Stdin.after(2500ms, escape)
  Stdin.after(3s, "u")
  Stdin.after(5s, "q")
  expect run_with(() => {
    expect [row, reason, "p-value: {typed}"].all(text => screen_text().contains(text))
    _ = tasks.sleep(2s)
    expect screen_text().contains(row) and screen_text().contains("There's nothing to undo.")
    expect screen_text().contains("Walking distance  1 of 1    1/50  0.02        ✓ 0.018")
  }) == 0

  expect Fs.files["heart.json"] == heart_json
}

test "a key before a p-value is ignored if it's no command, and carried out if it is one" {
  var screen = open_heart()
  (typed, row) = each(
    ("~0.01", "Q1 Survival 4 of 5 1/25 0.04 ✓ 0.01 ✗ 0.045"),
    ("-0.03", "Q1 Survival 3 of 4 3/80 0.0375 ✓ 0.03 ✗ 0.045"),
  )

  screen.press("{typed}\r")
  expect screen.shows(row)
}
