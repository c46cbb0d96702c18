// A Session runs the view with no terminal.
import big { Nat }
import ./keys { down, end, erase_line, escape, left, right }
import ./screens { Screen, TableWidth, open, open_heart, open_plan }
import ./sketches { from_sketch, plan_of }

test "f steps a family through the rules, even an only child's, and says which it has" {
  var screen = open("A -B C")
  expect screen.shows("f rule") and screen.shows("q quit")
  screen.press("f")
  expect screen.sketch() == ":next A -B C" and screen.shows("rule for the top level is now next.")
  screen.press("jff")
  expect screen.sketch() == ":next A:share -B C"
  expect screen.shows("The rule for Q1's children is now share.")
  screen.press("f")
  expect screen.sketch() == ":next A -B C" and screen.shows("is now keep.")
  screen.press("uu")
  expect screen.sketch() == ":next A:next -B C"
  screen.press("U")
  expect screen.sketch() == ":next A:share -B C"
}

test "the table names each family's rule at 80 columns, unless all have keep" {
  var screen = open_heart()
  before = copy screen.text
  screen.press("ffjf")
  expect screen.text.lines()[2..10] == [
    "     Question          Parts     Rule  Allowance         Hopeful     Near miss",
    "  Q1 Survival          4 of 5    share 1/25  0.04        ✓ 0.004     ✓» 0.045",
    "› Q2 ├ Hospital stays  1 of 2    next  1/50  0.02        ✓ 0.011     ✓ 0.002",
    "  Q3 │ └ Walking dist… 1 of 1          1/50  0.02        ✓ 0.018     ✓ 0.01",
    "  Q4 └ Quality of life 1 of 2    next  1/50  0.02        ✓ 0.015    ▲✓» 0.03",
    "  Q5   ├ Fatigue       1 of 2          1/100 0.01        ✓ 0.008    ▲✓ 0.001",
    "  Q6   └ Sleep         1 of 2          1/100 0.01        ✗ 0.03      ✗ 0.2",
    "  Q7 Stroke            1 of 5    share 1/100 0.01        ✓ 0.006     ✓ 0.004",
  ]

  screen.press("uuu")
  expect screen.text.lines()[2] == before.lines()[2] and not screen.shows("Rule")
}

test "a pass on what was handed on is marked, and keeps its p-value's digits" {
  (typed, shown) = each(
    ("0.05", "✓» 0.05"),
    ("0.03125", "✓» 0.03125"),
    ("1/30000", "✓ 1/30000"),
    ("0.031251", "✓»0.031251"),
    ("0.0312511", "✓»0.03125…"),
    ("0.025", "✓ 0.025"),
    ("0.051", "✗ 0.051"),
  )
  var screen = open(":next A B", ["0 {typed}", "0 {typed}"], size: (80, 50))
  expect screen.shows("B 1 of 2 next 1/40 0.025 {shown} {shown}")
  screen.press("?")
  expect screen.shows("✓» passes above its Allowance column")
    and screen.shows("share: the unfinished")
}

test "a rule stays with its parent through a move, and while it has no children" {
  var screen = open_heart()
  screen.press("jjjjfkH")
  rest = "Survival*4 -Hospital stays --Walking distance Quality of life:next"
  expect screen.sketch() == "{rest} -Fatigue -Sleep Stroke"
  screen.press("jddkcA\raB\r")
  expect screen.sketch() == "{rest} -A -B Stroke"
}

test "p-values are typed down a column, and judged at once" {
  var screen = open("A -B C -D E")
  screen.press(".01\r0.02\r1/3\r5e-8\r")
  expect screen.shows("A 1 of 3 1/60 0.01666… ✓ 0.01")
  expect screen.shows("B 1 of 1 1/60 0.01666… ✗ 0.02")
  expect screen.shows("C 1 of 3 1/60 0.01666… ✗ 1/3")
  expect screen.shows("D 1 of 1 1/60 0.01666… · 5e-8")
  expect screen.shows("› Q5 E 1 of 3 1/60 0.01666… ?")
  expect screen.shows("Conclusions 1 of 5")
}

test "a p-value is edited or cleared" {
  var screen = open("A", ["0.01"])
  screen.press("\r5\r")
  expect screen.shows("✓ 0.015")
  screen.press(each("x", "e{erase_line}\r"))
  expect screen.shows("0.05 ▼?")
}

test "a p-value that's refused stays to be corrected" {
  var screen = open("A", ["0.01"])
  screen.press("1.5\r")
  expect screen.shows("from 0 to 1") and screen.shows("p-value: 1.5") and screen.shows("✓ 0.01")
}

// A p-value as a paper might give it. Not all of them are in range.
data Reported { form: Form, digits: u8 }
type Form = decimal | bare_point | percent | exponent | fraction

fn Reported.text(self) -> Text {
  match @form {
    :decimal => "0.{@digits}"
    :bare_point => ".0{@digits}"
    :percent => "{@digits}%"
    :exponent => "5e-{@digits}"
    :fraction => "1/{@digits}"
  }
}

test "typing a p-value never changes the questions, their parts or the procedure" (
  reported: Reported,
  row: u8,
) {
  set_time_limit(120s)
  var screen = open("A*4 -B --C -D*2 E", ["0.01 0.01 0.5 ? 0.01"])
  before = copy screen.app.analysis.value
  sign = each("", "<", ">", "< ", ">=", "≤", "≥", ",")
  screen.press("{"j".repeat(row % 5)}{sign}{reported.text()}\r")
  after = screen.app.analysis.value
  expect after.plan.outline == before.plan.outline
  expect procedure.numbered(after) == procedure.numbered(before)

  // Nor is a bound taken for the number that's in it.
  if sign != "" { expect after.plan == before.plan }
}

test "a bound is refused and stays to be corrected, however its prompt was opened" {
  var screen = open("A B", ["0.01 0.02"])
  bound = each("<0.001", ">0.5", "<", "> 5%")
  opening = each("", "e{erase_line}", "\r{erase_line}", "7{erase_line}", "e{erase_line} ")
  screen.press("j{opening}{bound}\r")
  expect screen.shows("A bound can't be tested. Enter one number")
  expect screen.shows("p-value: {bound}") and screen.app.revision == 0

  screen.press("{erase_line}0.001\r")
  expect screen.shows("B 1 of 2 1/40 0.025 ✓ 0.001") and screen.app.prompt is none
}

test "a sign or a comma before a p-value is kept, and refused" {
  var screen = open_heart()
  (typed, reason) = each(
    ("≥0.01", "A bound can't be tested."),
    ("≤0.001", "A bound can't be tested."),
    (",01", "A p-value is a number from 0 to 1"),
  )

  screen.press("jj{typed}\r")
  expect screen.shows("p-value: {typed}") and screen.shows(reason)
  screen.press(escape)
  screen.press("u")
  expect screen.shows("Walking distance 1 of 1 1/50 0.02 ✓ 0.018")
  expect screen.shows("There's nothing to undo.")
}

test "a reported p-value means the same typed into the table as into its prompt" (
  reported: Reported,
) {
  set_time_limit(120s)
  sign = each("", ",", "<", ">", "≤", "≥", "≦", "≧", "⩽", "⩾")
  var direct = open("A B"), prompted = open("A B")
  direct.press("{sign}{reported.text()}\r")
  prompted.press("e{sign}{reported.text()}\r")
  expect direct.text == prompted.text

  // And a sign is never taken for nothing.
  if sign != "" { expect direct.app.revision == 0 }
  if sign is not "" | "," { expect direct.shows("A bound can't be tested.") }
}

test "sets are added, copied, renamed and deleted" {
  var screen = open("A", ["0.01"])
  screen.press("NCopy\rnBlank\r{left}{left}R{erase_line}First\r")
  expect screen.shows("First Copy Blank") and screen.shows("✓ 0.01 ✓ 0.01 ?")
  screen.press("{right}0.2\r")
  expect screen.shows("✓ 0.01 ▼✗ 0.2 ?")
  screen.press("DDD")
  expect screen.shows("the only set") and screen.app.scenario().name == "First"
}

fn open_optimistic(columns: Int) -> Screen {
  var screen = open_heart(columns)
  screen.press("R{erase_line}Optimistic A\rNOptimistic B\r")
  screen
}

test "sets with long names are told apart by their headings, where there's room" {
  screen = open_optimistic(each(100, 160))
  expect screen.shows("Optimistic A Optimistic B Near miss")
  expect screen.beneath_table().starts_with("Q1 passes")
}

test "where there's no room for the chosen set's name, the explanation begins with it" {
  screen = open_optimistic(78)
  expect screen.shows("Allowance Optimisti… Optimisti…")
  expect screen.beneath_table().starts_with("Optimistic B: Q1 passes")
}

data DrawnName { length: NameLength, is_wide: Bool }
type NameLength = Int where 0 <= it <= 40
type DrawnNames = List<DrawnName> where 1 <= it.size <= 5

// Opens a plan whose first question passes in each of these sets.
fn open_sets(names: [Text], sketch: Str, chosen: Size, width: Int) -> Screen {
  var draft = plan_of(from_sketch(sketch), List<Str>.filled(names.size, "0.001"))
  for set, name in names { draft.scenarios[set].name = name }
  var screen = open_plan(draft, (width, 24))
  screen.press("l".repeat(chosen))
  screen
}

// Returns where each set's column begins, going by the first question's row.
fn Screen.set_columns(self) -> List<Int> {
  var starts = List<Int>()
  for at, mark in @text.lines()[3].char_list() {
    if mark == '✓' { starts.push(at - 1) }
  }

  starts
}

test "long names of sets use all the spare width and no more, and the chosen one is whole" (
  drawn: DrawnNames,
  choice: u8,
  width: TableWidth,
  scrolls: Bool,
) {
  set_time_limit(120s)
  letters = List.filled_by(drawn.size, set => "{Char(u8('V' + set))}")
  names = List.filled_by(drawn.size, set => {
    "{letters[set]}{(if drawn[set].is_wide { "生" } else { "n" }).repeat(drawn[set].length)}!"
  })

  chosen = choice % names.size
  sketch = "First {if scrolls { "-Other ".repeat(30) } else { "" }}"
  plain = open_sets(letters, sketch, chosen, width)
  screen = open_sets(names, sketch, chosen, width)

  // All that shows with names of one letter still does, and the sets begin at the same place.
  starts = screen.set_columns()
  expect starts.size == plain.set_columns().size and starts.first() == plain.set_columns().first()
  for name in ["First", "Conclusions"] {
    expect screen.words_after(name) == plain.words_after(name)
  }

  headings = screen.text.lines()[2]
  shown = List
    .filled_by(names.size, set => set)
    .filter(set => plain.text.lines()[2].contains(letters[set]))
  are_all_whole = shown.all(set => headings.contains(names[set]))
  for at, set in shown {
    room = (starts.get(at + 1) else width) - starts[at]
    needed = max(tui.display_width(names[set]) + 2, 12)
    expect room >= 12 and headings.contains(names[set]) == (room >= needed)
    if at + 1 < shown.size or not are_all_whole { expect room <= needed }
  }

  expect screen.message()
    .replace(" ", "")
    .starts_with(if headings.contains(names[chosen]) { "Q1" } else { "{names[chosen]}:Q1" })
}

test "sets that don't fit scroll into view" {
  var screen = open("A", ["0.1", "0.2", "0.3", "0.4", "0.5"])
  expect screen.shows("set 1 of 5") and not screen.shows("0.5")
  screen.press("llllll")
  expect screen.shows("set 5 of 5") and screen.shows("✗ 0.5")
}

test "the selected verdict is explained" {
  var screen = open("A*4 -B -C --D ---E F -G", ["0.04 0.001 0.03 0 0 ? 0"])
  expect screen.shows(
    "Q1 passes: 0.04 is within 1/25 (0.04), which is 4/5 of the starting allowance."
  )
  screen.press("jj")
  expect screen.shows("Q3 fails: 0.03 is above 1/50 (0.02), which is 1/2 of Q1's allowance.")
  screen.press("jj")
  expect screen.shows("Q5 isn't tested, since Q3 failed. It would hold 1/50 (0.02).")
  screen.press("j")
  expect screen.shows("Q6 needs a p-value. It holds 1/100 (0.01)")
  screen.press("j")
  expect screen.shows("Q7 isn't tested, since Q6 has no p-value.")
}

// Checks that the explanations give these allowances, from Q1 on.
fn Screen.check_allowances(edit self, allowances: Str) {
  for at, allowance in allowances.words().list() {
    expect @explanation(at + 1).cut_text(" (").0.ends_with(" {allowance}")
  }
}

test "the high dose hands its allowance to the low dose, once all of its questions pass" {
  var screen = open("High -B --C Low -E --F", [".0001 .001 .004 .03 .002 .04"])
  expect screen.shows("Conclusions 3 of 6")
  screen.press("f")
  expect screen.shows("Conclusions 6 of 6") and screen.marks() == "✓ ✓ ✓ ▲✓» ▲✓ ▲✓»"
  expect screen.text.lines()[3..9].all(line => line.contains(" 1/40  0.025 "))
  expect screen.shows("The rule for the top level is now next. Set 1 gains Q4, Q5, Q6.")
  expect screen.explanation(4)
    == "Q4 passes: 0.03 is within 1/20 (0.05), up from 1/40 (0.025) with what the finished branch Q1 handed on."

  screen.press("kx")
  expect screen.shows("Conclusions 2 of 6") and screen.marks() == "✓ ✓ ▼? ▼✗ ▼· ▼·"
  expect screen.explanation(4)
    == "Q4 fails: 0.03 is above 1/40 (0.025), which is 1/2 of the starting allowance."
}

test "each verdict of the fallback and of Holm's procedure has the allowance of its round" {
  var screen = open("A B C", [".05 1/60 .025"])
  expect screen.marks() == "✗ ✓ ✗"
  screen.press("f")
  expect screen.marks() == "✗ ✓ ▲✓»"
  screen.check_allowances("1/60 1/60 1/30")
  screen.press("f")
  expect screen.marks() == "▲✓» ✓ ✓»"
  screen.check_allowances("1/20 1/60 1/40")
  screen.press(".0251\r")
  expect screen.marks() == "▼✗ ✓ ▼✗"
  screen.check_allowances("1/40 1/60 1/40")
}

test "parts go past a finished sibling, and unequal ones are shared in proportion" {
  (sketch, p_values, marks, allowances) = each(
    (":next A B C", ".01 .01 .05", "✓ ✓ ✓»", "1/60 1/60 1/20"),
    (":next A*3 B*2 C", ".04 .01 .02", "✗ ✓ ✓»", "1/40 1/60 1/40"),
    (":share A*3 B*2 C", ".04 .01 .02", "✗ ✓ ✗", "3/80 1/60 1/80"),
  )

  var screen = open(sketch, [p_values])
  expect screen.marks() == marks
  screen.check_allowances(allowances)
}

test "rules work within rules, and are undone one at a time" {
  var screen = open_heart()
  expect screen.shows("Conclusions 6 of 7 1 of 7")
  screen.press("ffl")
  expect screen.shows("Conclusions 6 of 7 4 of 7")
  expect screen.explanation(1).starts_with("Q1 passes: 0.045 is within 1/20 ")
  expect screen.explanation(4).starts_with("Q4 fails: 0.03 is above 1/40 ")

  screen.press("kkf")
  expect screen.shows("Conclusions 6 of 7 6 of 7")
  expect screen.explanation(4).starts_with("Q4 passes: 0.03 is within 1/20 ")
  screen.press("h")
  expect screen.explanation(6).starts_with("Q6 fails: 0.03 is above 1/40 ")

  screen.press("kf")
  expect screen.shows("Conclusions 7 of 7 6 of 7")
  expect screen.marks() == "✓ ✓» ✓ ✓ ✓ ✓ ✓ ✓» ✓ ✓ ▲✓» ✗ ✓ ✓"
  expect screen.explanation(5)
    == "Q5 passes: 0.008 is within 1/80 (0.0125), up from 1/100 (0.01) with what the finished branch Q7 handed on."
  expect screen.explanation(6)
    == "Q6 passes: 0.03 is within 1/20 (0.05), up from 1/100 (0.01) with what the finished branches Q2, Q5 and Q7 handed on."

  screen.press("uuuu")
  expect screen.shows("Conclusions 6 of 7 1 of 7")
    and screen.app.analysis.plan == open_heart().app.analysis.plan
}

test "a question that waits is told what it holds, and only of the branches that added to it" {
  var screen = open(":next A B C D -E F", ["0 1 0 ? 0 0"])
  added = "1/50 (0.02), up from 1/100 (0.01) with what the finished branch Q3 handed on."
  expect screen.explanation(4) == "Q4 needs a p-value. It holds {added}"
  expect screen.explanation(5) == "Q5 isn't tested, since Q4 has no p-value. It would hold {added}"
}

test "many neighbors are named as a range, and a long list takes rows from the table" {
  var screen = open(":share A -B C D E F G H I J", ["0 0 0 0 0 0 1 0 0 1"])
  expect screen.explanation(7).ends_with("the finished branches Q1 to Q6, Q8 and Q9 handed on.")

  screen = open(":share {"A B ".repeat(50)}", ["0 1 ".repeat(50)])
  odd = List.filled_by(49, at => "Q{2 * at + 1}").join(", ")
  expect screen.explanation(100).ends_with("the finished branches {odd} and Q99 handed on.")
  expect screen.shows("› Q100 B")
}

test "a move marks and names the conclusions that it wins and loses" {
  var screen = open("A B -C", ["0.04 0.5 0.5", "0.5 0.01 0.02", "0.01 0.01 0.01"], size: (100, 24))
  screen.press("jL")
  expect screen.shows("Set 1 gains Q1. Set 2 loses Q2, Q3.")
  expect screen.shows("▲✓ 0.04 ✗ 0.5 ✓ 0.01") and screen.shows("· 0.5 ▼· 0.02 ✓ 0.01")
}

test "one edit can both win and lose in a set" {
  var screen = open("A B", ["0.03 0.02"])
  screen.press("+")
  expect screen.shows("Set 1 gains Q1 and loses Q2.")
}

test "undo brings back a deleted branch with its p-values" {
  var screen = open("A B -C", ["0.5 0.01 0.02"])
  screen.press("jdu")
  expect screen.sketch() == "A B -C" and screen.shows("› Q2 B") and screen.shows("✓ 0.02")
  screen.press("u")
  expect screen.shows("nothing to undo")
  screen.press("U")
  expect screen.sketch() == "A"
}

test "a new edit ends redo, and one that changes nothing isn't a step" {
  var screen = open("A B")
  screen.press("+ur\rU")
  expect screen.sketch() == "A*2 B"
  screen.press("uJU")
  expect screen.sketch() == "B A" and screen.shows("nothing to redo")
}

type Step = command(Command, Answer) | previous_row | next_row | previous_set | next_set
type Width = Int where 0 <= it <= 100
type Height = Int where 0 <= it <= 30

table Answer | text: Str {
  blank      | ""
  small      | "0.01"
  third      | "1/3"
  whole      | "3"
  wide       | "生存期間 at five years, in everyone who was treated"
}

fn Screen.take_step(edit self, step: Step) {
  match step {
    :command(command, answer) => {
      @press("{command.key}")
      if @app.prompt is not none { @press("{erase_line}{answer.text}\r{escape}") }
    }
    :previous_row => @press("k")
    :next_row => @press("j")
    :previous_set => @press("h")
    :next_set => @press("l")
  }
}

test "any session, on a screen of any size, can be undone and redone" (
  steps: List<Step>,
  width: Width,
  height: Height,
) {
  var screen = open("A*3 -B --C -D E", ["0.01 0.01 0.5 ? 0.01", ""], (width, height))
  first = copy screen.app.analysis.plan
  for step in steps { screen.take_step(step) }

  screen.press("U".repeat(steps.size))
  last = copy screen.app.analysis.plan
  screen.press("u".repeat(steps.size))
  expect screen.app.analysis.plan == first
  screen.press("U".repeat(steps.size))
  expect screen.app.analysis.plan == last
}

test "the procedure is shown for the tree as it stands, and keys there don't edit it" {
  var screen = open("A B", size: (100, 24))
  screen.press("jLpd")
  expect screen.shows(
    `4. If Q1 passes, test Q2, "B", at 1/20 (0.05), which is all of Q1's allowance.`
  )
  screen.press(each(escape, "p"))
  expect screen.shows("› Q2 └ B")
}

test "the procedure that's shown follows the starting allowance, and its undoing" {
  var screen = open("A B", size: (100, 24))
  screen.press("A1/40\rp")
  expect screen.shows("positives is 1/40 (0.025).") and screen.shows(`"B", at 1/80 (0.0125)`)
  screen.press("pup")
  expect screen.shows("positives is 1/20 (0.05).") and screen.shows(`"B", at 1/40 (0.025)`)
}

test "a long procedure scrolls" {
  var screen = open("A ".repeat(60))
  screen.press("p{end}")
  expect screen.shows("63. A question that does not pass")
}

test "help lists every command, and each has a key of its own" {
  var screen = open("", size: (80, 40))
  screen.press("?")
  for command in Command.all { expect screen.shows("{command.key} {command.help}") }
  expect Set.of(Command.all.map(command => command.key)).size == Command.all.size
  screen.press("q")
  expect screen.session.has_quit()
}

test "the hints and the help say parts for parts, and keep share for the rule" {
  var screen = open("A B", size: (80, 50))
  expect screen.shows("+/- parts") and screen.shows("d delete") and not screen.shows("share")
  screen.press("?")
  expect screen.shows("s type its parts")
  expect screen.text.lines()
    .all(line => not line.contains("share") or line.contains("next") or line.contains("share: "))
}

test "a number that doesn't fit its column is shortened honestly" {
  screen = open("A*333 B*667", ["0.0166500001 ?"])
  expect screen.shows("Q1 A 333 0.01665 ✗ 0.01665…")
  expect screen.shows("Q1 fails: 0.0166500001 is above 333/20000 (0.01665)")
}

test "a p-value's exponent is never cut short, which would read as a larger number" {
  (typed, shown) = each(
    ("1.25e-100", "✓ 1e-100…"),
    ("1.2e-1000", "✓ 1e-1000…"),
    ("1.234e-10", "✓ 1.2e-10…"),
    ("1/30000000", "✓ 3.33e-8…"),
    ("1.234e-8", "✓ 1.234e-8"),
  )

  expect open("A", [typed]).shows("0.05 {shown}")
}

test "a p-value of a few millionths keeps its digits" {
  (typed, shown) = each(("1.5e-6", "1.5e-6"), ("0.0000095", "9.5e-6"), ("10/3000001", "3.33e-6…"))
  expect open("A", [typed]).shows("0.05 ✓ {shown}")
}

test "a p-value in its column is exact, or marked and just below its value" (
  top: u16,
  exponent: u8,
) {
  // Notation changes within the first few exponents, so each of those is always tried.
  typed = "0.{top}e-{each(Int(exponent), each(0..8))}"
  value = notation.parse(typed) else panic("{typed} is a p-value")
  row = open("A", [typed]).text.lines().first_where(line => line.starts_with("› Q1"))
  word = row?.words().last() else panic("it's shown")
  shown = notation.parse(word.trim_suffix("…")) else panic("{word} isn't a number")
  expect shown.is_at_most(value) and word.ends_with("…") == (shown != value)
  expect value.portion(Nat.from_u64(1), Nat.from_u64(2)).is_at_most(shown)
}

test "a narrow screen doesn't cut a p-value down to a larger one" {
  p_value = each("5e-100", "1/1200")
  expect open("A", [p_value], size: (53, 24)).shows("✓ {p_value}")
}

test "a screen of any width shows each number in the table whole, or not at all" {
  set_time_limit(120s)
  sketch = "{each("", ":share")} First*1000 Second*25 {each("", "Other ".repeat(30))}"
  sets: List<Str> = each(["1.25e-10 1/120000"], ["1.25e-10 1/120000", "5e-100 ?"])
  wide = open(sketch, sets, size: (200, 24))
  width = each(0..=90)
  narrow = open(sketch, sets, size: (width, 24))
  for name in ["First", "Second", "Conclusions"] {
    whole_words = wide.words_after(name)
    numbers = narrow.words_after(name).filter(word => word.bytes.any(byte => byte.is_digit()))
    expect numbers.all(number => whole_words.has(number))
  }

  // The verdicts are the last thing to give way.
  if width >= 30 {
    expect narrow.shows("✓ 1.25e-10") and narrow.shows("✓ 1/120000")
  }
}

test "on a narrow screen, the parts give way, then the rule, and then the allowance" {
  (width, row) = each(
    (62, "Q2 B 1 of 2 share 1/40 0.025 ✓»0.031251"),
    (61, "Q2 B share 1/40 0.025 ✓»0.031251"),
    (52, "Q2 B share 1/40 0.025 ✓»0.031251"),
    (51, "Q2 B 1/40 0.025 ✓»0.031251"),
    (45, "Q2 B ✓»0.031251"),
  )

  expect open(":share A B", ["0 0.031251"], size: (width, 24)).shows(row)
}

test "on a short screen, the table gives way to the prompt" {
  var screen = open("A B C", size: (80, each(7..12)))
  screen.press("<0.001\r")
  expect screen.shows("A bound can't be tested.") and screen.shows("p-value: <0.001")
}

test "keys still work on a screen with no room to draw" {
  var screen = open("A B", size: (each(0, 80), each(0..4)))
  screen.press("jL")
  expect screen.sketch() == "A -B"
}

test "a very deep question keeps its name in view" {
  sketch = List.filled_by(40, depth => "{"-".repeat(depth)}N{depth}").join(" ")
  var screen = open(sketch)
  screen.press(end)
  expect screen.shows("› Q40 … └ N39 1 of 1 1/20 0.05")
}
