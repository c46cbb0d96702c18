// Stepping a family's rule, and the verdicts that follow from handing on.
import /src/screens { Screen, open, open_heart }

// Checks that the explanations give these allowances, from Q1 on.
fn Screen.check_allowances(edit self, allowances: Str) {
  for at, allowance in allowances.words().list() {
    expect @explanation(at + 1).cut_text(" (").0.ends_with(" {allowance}")
  }
}

test "f steps a family through the rules, even an only child's, and says which it has" {
  var screen = open("A -B C")
  expect screen.shows("f rule") and screen.shows("q quit")
  screen.press("f")
  expect screen.sketch() == ":next A -B C" and screen.shows("rule for the top level is now next.")
  screen.press("jff")
  expect screen.sketch() == ":next A:share -B C"
  expect screen.shows("The rule for Q1's children is now share.")
  screen.press("f")
  expect screen.sketch() == ":next A -B C" and screen.shows("is now keep.")
  screen.press("uu")
  expect screen.sketch() == ":next A:next -B C"
  screen.press("U")
  expect screen.sketch() == ":next A:share -B C"
}

test "the table names each family's rule at 80 columns, unless all have keep" {
  var screen = open_heart()
  before = copy screen.text
  screen.press("ffjf")
  expect screen.text.lines()[2..10] == [
    "     Question          Parts     Rule  Allowance         Hopeful     Near miss",
    "  Q1 Survival          4 of 5    share 1/25  0.04        ✓ 0.004     ✓» 0.045",
    "› Q2 ├ Hospital stays  1 of 2    next  1/50  0.02        ✓ 0.011     ✓ 0.002",
    "  Q3 │ └ Walking dist… 1 of 1          1/50  0.02        ✓ 0.018     ✓ 0.01",
    "  Q4 └ Quality of life 1 of 2    next  1/50  0.02        ✓ 0.015    ▲✓» 0.03",
    "  Q5   ├ Fatigue       1 of 2          1/100 0.01        ✓ 0.008    ▲✓ 0.001",
    "  Q6   └ Sleep         1 of 2          1/100 0.01        ✗ 0.03      ✗ 0.2",
    "  Q7 Stroke            1 of 5    share 1/100 0.01        ✓ 0.006     ✓ 0.004",
  ]

  screen.press("uuu")
  expect screen.text.lines()[2] == before.lines()[2] and not screen.shows("Rule")
}

test "a pass on what was handed on is marked, and keeps its p-value's digits" {
  (typed, shown) = each(
    ("0.05", "✓» 0.05"),
    ("0.03125", "✓» 0.03125"),
    ("1/30000", "✓ 1/30000"),
    ("0.031251", "✓»0.031251"),
    ("0.0312511", "✓»0.03125…"),
    ("0.025", "✓ 0.025"),
    ("0.051", "✗ 0.051"),
  )
  var screen = open(":next A B", ["0 {typed}", "0 {typed}"], size: (80, 50))
  expect screen.shows("B 1 of 2 next 1/40 0.025 {shown} {shown}")
  screen.press("?")
  expect screen.shows("✓» passes above its Allowance column")
    and screen.shows("share: the unfinished")
}

test "a rule stays with its parent through a move, and while it has no children" {
  var screen = open_heart()
  screen.press("jjjjfkH")
  rest = "Survival*4 -Hospital stays --Walking distance Quality of life:next"
  expect screen.sketch() == "{rest} -Fatigue -Sleep Stroke"
  screen.press("jddkcA\raB\r")
  expect screen.sketch() == "{rest} -A -B Stroke"
}

test "the high dose hands its allowance to the low dose, once all of its questions pass" {
  var screen = open("High -B --C Low -E --F", [".0001 .001 .004 .03 .002 .04"])
  expect screen.shows("Conclusions 3 of 6")
  screen.press("f")
  expect screen.shows("Conclusions 6 of 6") and screen.marks() == "✓ ✓ ✓ ▲✓» ▲✓ ▲✓»"
  expect screen.text.lines()[3..9].all(line => line.contains(" 1/40  0.025 "))
  expect screen.shows("The rule for the top level is now next. Set 1 gains Q4, Q5, Q6.")
  expect screen.explanation(4)
    == "Q4 passes: 0.03 is within 1/20 (0.05), up from 1/40 (0.025) with what the finished branch Q1 handed on."

  screen.press("kx")
  expect screen.shows("Conclusions 2 of 6") and screen.marks() == "✓ ✓ ▼? ▼✗ ▼· ▼·"
  expect screen.explanation(4)
    == "Q4 fails: 0.03 is above 1/40 (0.025), which is 1/2 of the starting allowance."
}

test "each verdict of the fallback and of Holm's procedure has the allowance of its round" {
  var screen = open("A B C", [".05 1/60 .025"])
  expect screen.marks() == "✗ ✓ ✗"
  screen.press("f")
  expect screen.marks() == "✗ ✓ ▲✓»"
  screen.check_allowances("1/60 1/60 1/30")
  screen.press("f")
  expect screen.marks() == "▲✓» ✓ ✓»"
  screen.check_allowances("1/20 1/60 1/40")
  screen.press(".0251\r")
  expect screen.marks() == "▼✗ ✓ ▼✗"
  screen.check_allowances("1/40 1/60 1/40")
}

test "parts go past a finished sibling, and unequal ones are shared in proportion" {
  (sketch, p_values, marks, allowances) = each(
    (":next A B C", ".01 .01 .05", "✓ ✓ ✓»", "1/60 1/60 1/20"),
    (":next A*3 B*2 C", ".04 .01 .02", "✗ ✓ ✓»", "1/40 1/60 1/40"),
    (":share A*3 B*2 C", ".04 .01 .02", "✗ ✓ ✗", "3/80 1/60 1/80"),
  )

  var screen = open(sketch, [p_values])
  expect screen.marks() == marks
  screen.check_allowances(allowances)
}

test "rules work within rules, and are undone one at a time" {
  var screen = open_heart()
  expect screen.shows("Conclusions 6 of 7 1 of 7")
  screen.press("ffl")
  expect screen.shows("Conclusions 6 of 7 4 of 7")
  expect screen.explanation(1).starts_with("Q1 passes: 0.045 is within 1/20 ")
  expect screen.explanation(4).starts_with("Q4 fails: 0.03 is above 1/40 ")

  screen.press("kkf")
  expect screen.shows("Conclusions 6 of 7 6 of 7")
  expect screen.explanation(4).starts_with("Q4 passes: 0.03 is within 1/20 ")
  screen.press("h")
  expect screen.explanation(6).starts_with("Q6 fails: 0.03 is above 1/40 ")

  screen.press("kf")
  expect screen.shows("Conclusions 7 of 7 6 of 7")
  expect screen.marks() == "✓ ✓» ✓ ✓ ✓ ✓ ✓ ✓» ✓ ✓ ▲✓» ✗ ✓ ✓"
  expect screen.explanation(5)
    == "Q5 passes: 0.008 is within 1/80 (0.0125), up from 1/100 (0.01) with what the finished branch Q7 handed on."
  expect screen.explanation(6)
    == "Q6 passes: 0.03 is within 1/20 (0.05), up from 1/100 (0.01) with what the finished branches Q2, Q5 and Q7 handed on."

  screen.press("uuuu")
  expect screen.shows("Conclusions 6 of 7 1 of 7")
    and screen.app.analysis.plan == open_heart().app.analysis.plan
}
