// A Session runs the view with no terminal.
import big { Nat }
import ./keys { down, end, erase_line, escape, left, right }
import ./screens { Screen, TableWidth, open, open_heart, open_plan }

test "p-values are typed down a column, and judged at once" {
  var screen = open("A -B C -D E")
  screen.press(".01\r0.02\r1/3\r5e-8\r")
  expect screen.shows("A 1 of 3 1/60 0.01666… ✓ 0.01")
  expect screen.shows("B 1 of 1 1/60 0.01666… ✗ 0.02")
  expect screen.shows("C 1 of 3 1/60 0.01666… ✗ 1/3")
  expect screen.shows("D 1 of 1 1/60 0.01666… · 5e-8")
  expect screen.shows("› Q5 E 1 of 3 1/60 0.01666… ?")
  expect screen.shows("Conclusions 1 of 5")
}

test "a p-value is edited or cleared" {
  var screen = open("A", ["0.01"])
  screen.press("\r5\r")
  expect screen.shows("✓ 0.015")
  screen.press(each("x", "e{erase_line}\r"))
  expect screen.shows("0.05 ▼?")
}

test "a p-value that's refused stays to be corrected" {
  var screen = open("A", ["0.01"])
  screen.press("1.5\r")
  expect screen.shows("from 0 to 1") and screen.shows("p-value: 1.5") and screen.shows("✓ 0.01")
}

// A p-value as a paper might give it. Not all of them are in range.
data Reported { form: Form, digits: u8 }
type Form = decimal | bare_point | percent | exponent | fraction

fn Reported.text(self) -> Text {
  match @form {
    :decimal => "0.{@digits}"
    :bare_point => ".0{@digits}"
    :percent => "{@digits}%"
    :exponent => "5e-{@digits}"
    :fraction => "1/{@digits}"
  }
}

test "typing a p-value never changes the questions, their parts or the procedure" (
  reported: Reported,
  row: u8,
) {
  set_time_limit(120s)
  var screen = open("A*4 -B --C -D*2 E", ["0.01 0.01 0.5 ? 0.01"])
  before = copy screen.app.analysis.value
  sign = each("", "<", ">", "< ", ">=", "≤", "≥", ",")
  screen.press("{"j".repeat(row % 5)}{sign}{reported.text()}\r")
  after = screen.app.analysis.value
  expect after.plan.outline == before.plan.outline
  expect procedure.numbered(after) == procedure.numbered(before)

  // Nor is a bound taken for the number that's in it.
  if sign != "" { expect after.plan == before.plan }
}

test "a bound is refused and stays to be corrected, however its prompt was opened" {
  var screen = open("A B", ["0.01 0.02"])
  bound = each("<0.001", ">0.5", "<", "> 5%")
  opening = each("", "e{erase_line}", "\r{erase_line}", "7{erase_line}", "e{erase_line} ")
  screen.press("j{opening}{bound}\r")
  expect screen.shows("A bound can't be tested. Enter one number")
  expect screen.shows("p-value: {bound}") and screen.app.revision == 0

  screen.press("{erase_line}0.001\r")
  expect screen.shows("B 1 of 2 1/40 0.025 ✓ 0.001") and screen.app.prompt is none
}

test "a sign or a comma before a p-value is kept, and refused" {
  var screen = open_heart()
  (typed, reason) = each(
    ("≥0.01", "A bound can't be tested."),
    ("≤0.001", "A bound can't be tested."),
    (",01", "A p-value is a number from 0 to 1"),
  )

  screen.press("jj{typed}\r")
  expect screen.shows("p-value: {typed}") and screen.shows(reason)
  screen.press(escape)
  screen.press("u")
  expect screen.shows("Walking distance 1 of 1 1/50 0.02 ✓ 0.018")
  expect screen.shows("There's nothing to undo.")
}

test "a reported p-value means the same typed into the table as into its prompt" (
  reported: Reported,
) {
  set_time_limit(120s)
  sign = each("", ",", "<", ">", "≤", "≥", "≦", "≧", "⩽", "⩾")
  var direct = open("A B"), prompted = open("A B")
  direct.press("{sign}{reported.text()}\r")
  prompted.press("e{sign}{reported.text()}\r")
  expect direct.text == prompted.text

  // And a sign is never taken for nothing.
  if sign != "" { expect direct.app.revision == 0 }
  if sign is not "" | "," { expect direct.shows("A bound can't be tested.") }
}

test "the procedure is shown for the tree as it stands, and keys there don't edit it" {
  var screen = open("A B", size: (100, 24))
  screen.press("jLpd")
  expect screen.shows(
    `4. If Q1 passes, test Q2, "B", at 1/20 (0.05), which is all of Q1's allowance.`
  )
  screen.press(each(escape, "p"))
  expect screen.shows("› Q2 └ B")
}

test "the procedure that's shown follows the starting allowance, and its undoing" {
  var screen = open("A B", size: (100, 24))
  screen.press("A1/40\rp")
  expect screen.shows("positives is 1/40 (0.025).") and screen.shows(`"B", at 1/80 (0.0125)`)
  screen.press("pup")
  expect screen.shows("positives is 1/20 (0.05).") and screen.shows(`"B", at 1/40 (0.025)`)
}

test "a long procedure scrolls" {
  var screen = open("A ".repeat(60))
  screen.press("p{end}")
  expect screen.shows("63. A question that does not pass")
}

test "help lists every command, and each has a key of its own" {
  var screen = open("", size: (80, 40))
  screen.press("?")
  for command in Command.all { expect screen.shows("{command.key} {command.help}") }
  expect Set.of(Command.all.map(command => command.key)).size == Command.all.size
  screen.press("q")
  expect screen.session.has_quit()
}

test "the hints and the help say parts for parts, and keep share for the rule" {
  var screen = open("A B", size: (80, 50))
  expect screen.shows("+/- parts") and screen.shows("d delete") and not screen.shows("share")
  screen.press("?")
  expect screen.shows("s type its parts")
  expect screen.text.lines()
    .all(line => not line.contains("share") or line.contains("next") or line.contains("share: "))
}

test "a number that doesn't fit its column is shortened honestly" {
  screen = open("A*333 B*667", ["0.0166500001 ?"])
  expect screen.shows("Q1 A 333 0.01665 ✗ 0.01665…")
  expect screen.shows("Q1 fails: 0.0166500001 is above 333/20000 (0.01665)")
}

test "a p-value's exponent is never cut short, which would read as a larger number" {
  (typed, shown) = each(
    ("1.25e-100", "✓ 1e-100…"),
    ("1.2e-1000", "✓ 1e-1000…"),
    ("1.234e-10", "✓ 1.2e-10…"),
    ("1/30000000", "✓ 3.33e-8…"),
    ("1.234e-8", "✓ 1.234e-8"),
  )

  expect open("A", [typed]).shows("0.05 {shown}")
}

test "a p-value of a few millionths keeps its digits" {
  (typed, shown) = each(("1.5e-6", "1.5e-6"), ("0.0000095", "9.5e-6"), ("10/3000001", "3.33e-6…"))
  expect open("A", [typed]).shows("0.05 ✓ {shown}")
}

test "a p-value in its column is exact, or marked and just below its value" (
  top: u16,
  exponent: u8,
) {
  // Notation changes within the first few exponents, so each of those is always tried.
  typed = "0.{top}e-{each(Int(exponent), each(0..8))}"
  value = notation.parse(typed) else panic("{typed} is a p-value")
  row = open("A", [typed]).text.lines().first_where(line => line.starts_with("› Q1"))
  word = row?.words().last() else panic("it's shown")
  shown = notation.parse(word.trim_suffix("…")) else panic("{word} isn't a number")
  expect shown.is_at_most(value) and word.ends_with("…") == (shown != value)
  expect value.portion(Nat.from_u64(1), Nat.from_u64(2)).is_at_most(shown)
}

test "a narrow screen doesn't cut a p-value down to a larger one" {
  p_value = each("5e-100", "1/1200")
  expect open("A", [p_value], size: (53, 24)).shows("✓ {p_value}")
}

test "a screen of any width shows each number in the table whole, or not at all" {
  set_time_limit(120s)
  sketch = "{each("", ":share")} First*1000 Second*25 {each("", "Other ".repeat(30))}"
  sets: List<Str> = each(["1.25e-10 1/120000"], ["1.25e-10 1/120000", "5e-100 ?"])
  wide = open(sketch, sets, size: (200, 24))
  width = each(0..=90)
  narrow = open(sketch, sets, size: (width, 24))
  for name in ["First", "Second", "Conclusions"] {
    whole_words = wide.words_after(name)
    numbers = narrow.words_after(name).filter(word => word.bytes.any(byte => byte.is_digit()))
    expect numbers.all(number => whole_words.has(number))
  }

  // The verdicts are the last thing to give way.
  if width >= 30 {
    expect narrow.shows("✓ 1.25e-10") and narrow.shows("✓ 1/120000")
  }
}

test "on a narrow screen, the parts give way, then the rule, and then the allowance" {
  (width, row) = each(
    (62, "Q2 B 1 of 2 share 1/40 0.025 ✓»0.031251"),
    (61, "Q2 B share 1/40 0.025 ✓»0.031251"),
    (52, "Q2 B share 1/40 0.025 ✓»0.031251"),
    (51, "Q2 B 1/40 0.025 ✓»0.031251"),
    (45, "Q2 B ✓»0.031251"),
  )

  expect open(":share A B", ["0 0.031251"], size: (width, 24)).shows(row)
}

test "on a short screen, the table gives way to the prompt" {
  var screen = open("A B C", size: (80, each(7..12)))
  screen.press("<0.001\r")
  expect screen.shows("A bound can't be tested.") and screen.shows("p-value: <0.001")
}

test "keys still work on a screen with no room to draw" {
  var screen = open("A B", size: (each(0, 80), each(0..4)))
  screen.press("jL")
  expect screen.sketch() == "A -B"
}

test "a very deep question keeps its name in view" {
  sketch = List.filled_by(40, depth => "{"-".repeat(depth)}N{depth}").join(" ")
  var screen = open(sketch)
  screen.press(end)
  expect screen.shows("› Q40 … └ N39 1 of 1 1/20 0.05")
}
