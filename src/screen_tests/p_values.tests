// Typing a p-value, with or without a sign before it.
import /src/keys { erase_line, escape }
import /src/procedure
import /src/screens { open, open_heart }

// A p-value as a paper might give it. Not all of them are in range.
data Reported { form: Form, digits: u8 }
type Form = decimal | bare_point | percent | exponent | fraction

fn Reported.text(self) -> Text {
  match @form {
    :decimal => "0.{@digits}"
    :bare_point => ".0{@digits}"
    :percent => "{@digits}%"
    :exponent => "5e-{@digits}"
    :fraction => "1/{@digits}"
  }
}

test "p-values are typed down a column, and judged at once" {
  var screen = open("A -B C -D E")
  screen.press(".01\r0.02\r1/3\r5e-8\r")
  expect screen.shows("A 1 of 3 1/60 0.01666… ✓ 0.01")
  expect screen.shows("B 1 of 1 1/60 0.01666… ✗ 0.02")
  expect screen.shows("C 1 of 3 1/60 0.01666… ✗ 1/3")
  expect screen.shows("D 1 of 1 1/60 0.01666… · 5e-8")
  expect screen.shows("› Q5 E 1 of 3 1/60 0.01666… ?")
  expect screen.shows("Conclusions 1 of 5")
}

test "a p-value is edited or cleared" {
  var screen = open("A", ["0.01"])
  screen.press("\r5\r")
  expect screen.shows("✓ 0.015")
  screen.press(each("x", "e{erase_line}\r"))
  expect screen.shows("0.05 ▼?")
}

test "a p-value that's refused stays to be corrected" {
  var screen = open("A", ["0.01"])
  screen.press("1.5\r")
  expect screen.shows("from 0 to 1") and screen.shows("p-value: 1.5") and screen.shows("✓ 0.01")
}

test "typing a p-value never changes the questions, their parts or the procedure" (
  reported: Reported,
  row: u8,
) {
  set_time_limit(120s)
  var screen = open("A*4 -B --C -D*2 E", ["0.01 0.01 0.5 ? 0.01"])
  before = copy screen.app.analysis.value
  sign = each("", "<", ">", "< ", ">=", "≤", "≥", ",")
  screen.press("{"j".repeat(row % 5)}{sign}{reported.text()}\r")
  after = screen.app.analysis.value
  expect after.plan.outline == before.plan.outline
  expect procedure.numbered(after) == procedure.numbered(before)

  // Nor is a bound taken for the number that's in it.
  if sign != "" { expect after.plan == before.plan }
}

test "a bound is refused and stays to be corrected, however its prompt was opened" {
  var screen = open("A B", ["0.01 0.02"])
  bound = each("<0.001", ">0.5", "<", "> 5%")
  opening = each("", "e{erase_line}", "\r{erase_line}", "7{erase_line}", "e{erase_line} ")
  screen.press("j{opening}{bound}\r")
  expect screen.shows("A bound can't be tested. Enter one number")
  expect screen.shows("p-value: {bound}") and screen.app.revision == 0

  screen.press("{erase_line}0.001\r")
  expect screen.shows("B 1 of 2 1/40 0.025 ✓ 0.001") and screen.app.prompt is none
}

test "a sign or a comma before a p-value is kept, and refused" {
  var screen = open_heart()
  (typed, reason) = each(
    ("≥0.01", "A bound can't be tested."),
    ("≤0.001", "A bound can't be tested."),
    (",01", "A p-value is a number from 0 to 1"),
  )

  screen.press("jj{typed}\r")
  expect screen.shows("p-value: {typed}") and screen.shows(reason)
  screen.press(escape)
  screen.press("u")
  expect screen.shows("Walking distance 1 of 1 1/50 0.02 ✓ 0.018")
  expect screen.shows("There's nothing to undo.")
}

test "a reported p-value means the same typed into the table as into its prompt" (
  reported: Reported,
) {
  set_time_limit(120s)
  sign = each("", ",", "<", ">", "≤", "≥", "≦", "≧", "⩽", "⩾")
  var direct = open("A B"), prompted = open("A B")
  direct.press("{sign}{reported.text()}\r")
  prompted.press("e{sign}{reported.text()}\r")
  expect direct.text == prompted.text

  // And a sign is never taken for nothing.
  if sign != "" { expect direct.app.revision == 0 }
  if sign is not "" | "," { expect direct.shows("A bound can't be tested.") }
}
