// Typing a question's allowance after =.
import /src/keys { escape }
import /src/screens { TableWidth, open, open_heart }

const way_on = "set each of the family's parts to 1 with s and type the figures from the top down, or use a shorter figure."

test "a family's allowances are typed from the top down, and later edits go by the parts" {
  var screen = open("A B C")
  screen.press("=")
  expect screen.app.prompt?.text == "" and screen.shows("Allowance of this question:")
  screen.press(".035\r")
  expect screen.sketch() == "A*14 B*3 C*3" and screen.shows("› Q1 A 14 of 20 7/200 0.035")
  screen.press("j=.0125\r")
  expect screen.shows("Q1 A 14 of 20 7/200 0.035") and screen.shows("› Q2 B 5 of 20 1/80 0.0125")
  expect screen.shows("Q3 C 1 of 20 1/400 0.0025")

  // The last has its figure already, so typing that isn't an edit.
  screen.press("j=.0025\r")
  expect screen.app.prompt is none and screen.app.revision == 2

  screen.press("A2.5%\r")
  expect screen.sketch() == "A*14 B*5 C" and screen.shows("Q1 A 14 of 20 7/400")
}

test "a typed allowance is one edit, which marks what it wins and loses" {
  var screen = open_heart()
  screen.press("=4.5%\r")
  expect screen.shows("› Q1 Survival 9 of 10 9/200") and screen.shows("Stroke 1 of 10 1/200")
  expect screen.shows("Hospital stays 1 of 2 9/400") and screen.shows("Conclusions 5 of 7 4 of 7")
  expect screen.message()
    == "Q1's allowance is now 9/200 (0.045), which lowers Q7. Hopeful loses Q7. Near miss gains Q1, Q2, Q3."
  expect screen.marks() == "✓ ▲✓ ✓ ▲✓ ✓ ▲✓ ✓ ✗ ✓ · ✗ · ▼✗ ✓"

  screen.press("u")
  expect screen.shows("Survival 4 of 5") and screen.shows("Stroke 1 of 5")
  expect screen.shows("Conclusions 6 of 7 1 of 7")
  screen.press("U")
  expect screen.shows("Survival 9 of 10")
}

test "a child's allowance is typed out of its parent's" {
  var screen = open_heart()
  screen.press("jjj=3e-2\r")
  expect screen.shows("Hospital stays 1 of 4 1/100")
  expect screen.shows("› Q4 └ Quality of life 3 of 4 3/100")
  expect screen.shows("Fatigue 1 of 2 3/200") and screen.shows("Sleep 1 of 2 3/200")
  expect screen.shows("Survival 4 of 5 1/25") and screen.shows("Stroke 1 of 5 1/100")
  expect screen.shows("Hopeful loses Q2, Q3.")
}

test "an allowance is typed in the middle of a family, or for its last" {
  var screen = open("A B C*2 D")
  screen.press("j=1/60\r")
  expect screen.sketch() == "A*9 B*15 C*14 D*7" and screen.shows("Q1 A 9 of 45 1/100")

  screen = open("A*3 B C")
  screen.press("jj=.002\r")
  expect screen.sketch() == "A*18 B*6 C" and screen.shows("› Q3 C 1 of 25 1/500 0.002")
}

test "a typed allowance is the one before anything is handed on, and the rules stay" {
  var screen = open_heart()
  screen.press("ffjf=.01\r")
  expect screen.shows("Survival 4 of 5 share") and screen.shows("Quality of life 3 of 4 next")
  expect screen.shows("Hospital stays 1 of 4 next 1/100 0.01 ✓» 0.011")
  expect screen.shows("Conclusions 5 of 7 6 of 7")
  expect screen.explanation(2).starts_with("Q2 passes: 0.011 is within 1/80 ")
  expect screen.explanation(3).starts_with("Q3 fails: 0.018 is above 1/80 ")
}

test "a typed allowance says which siblings made up the difference, unless nothing changed" {
  var screen = open("A B C")
  screen.press("=.03\r")
  expect screen.message() == "Q1's allowance is now 3/100 (0.03), which lowers Q2 and Q3."
  screen.press("j=.01\r")
  expect screen.message().starts_with("Q2 needs a p-value.")
  screen.press("j=.005\r")
  expect screen.message() == "Q3's allowance is now 1/200 (0.005), which raises Q1 and Q2."
  expect screen.sketch() == "A*27 B*9 C*4"

  screen = open("A ".repeat(8))
  screen.press("=.015\r")
  expect screen.message() == "Q1's allowance is now 3/200 (0.015), which lowers Q2 to Q8."

  screen = open("A*80 B*20")
  screen.press("=4%\r")
  expect screen.sketch() == "A*4 B" and screen.app.message is none
}

test "an allowance that was meant as a p-value says what it did, and is undone at once" {
  var screen = open_heart()
  expect screen.shows("Q7 Stroke 1 of 5 1/100 0.01")
  screen.press("P=0.03\r")
  expect screen.shows("Q7 Stroke 2 of 5 1/50 0.02")
  expect screen.message()
    == "Q1's allowance is now 3/100 (0.03), which raises Q7. Hopeful loses Q3, Q5."
  screen.press("u")
  expect screen.shows("Survival 4 of 5") and screen.shows("Stroke 1 of 5")
}

test "the siblings that a figure moves are named on a screen of any width" (width: TableWidth) {
  set_time_limit(120s)
  (sketch, keys, ending) = each(
    ("A ".repeat(5), "=.001", "raises Q2, Q3, Q4 and Q5."),
    ("A B", "j=1/184467440737095516160", "raises Q1."),
    ("A ".repeat(300), "=.04", "lowers Q2 to Q300."),
  )

  var screen = open(sketch, ["1e-4 ".repeat(sketch.words().count())], size: (width, 24))
  screen.press("{keys}\r")
  expect screen.message().contains(", which {ending}") and screen.shows("› Q")
}

test "an allowance that's refused says why, stays to be corrected and changes nothing" {
  takes = "An allowance is a number above 0 and below 1, such as 0.035, 3% or 1/60."
  (keys, typed, reason) = each(
    ("", "abc", takes),
    ("", each("", "0", "1", "-.01", "<.01"), takes),
    ("", "5%", "That leaves nothing for the siblings below it. Enter less than 1/20 (0.05)."),
    ("jjj", ".045", "That leaves nothing for the siblings above it. Enter less than 1/25 (0.04)."),
    ("jj", ".01", "It has no siblings to make up the difference, so it has all of Q2's allowance,"),
    ("", "1e-30", "To give exactly that figure would take more parts than a question can have."),
  )

  var screen = open_heart()
  screen.press("{keys}={typed}\r")
  expect screen.shows(reason) and screen.app.prompt?.text == typed
  screen.press(escape)
  expect screen.app.prompt is none and screen.app.revision == 0
  screen.press("u")
  expect screen.shows("There's nothing to undo.")
    and screen.app.analysis.plan == open_heart().app.analysis.plan
}

test "a figure that would take too many parts is refused with a way on, which works" {
  var screen = open("A B C D")
  screen.press("jjj=.007\rkkk=.001\rjjj=.012\rkk=.006\rjj=.011\rkk")
  expect screen.app.revision == 5
  screen.press("=.015\r")
  expect screen.message().contains("more parts than a question can have.")
  expect screen.message().contains(way_on) and screen.shows("Allowance of this question: .015")
  expect screen.app.revision == 5

  screen.press(escape)
  screen.press("ks1\rjs1\rjs1\rjs1\rkkk=.001\rj=.015\rj=.023\r")
  expect screen.sketch() == "A B*15 C*23 D*11"
}

test "each refusal of a figure shows, to its last word, what she can type instead" (
  width: TableWidth,
) {
  set_time_limit(120s)
  (keys, ending) = each(
    ("=abc", "such as 0.035, 3% or 1/60."),
    ("=5%", "Enter less than 1/20 (0.05)."),
    ("jjj=.045", "Enter less than 1/25 (0.04)."),
    ("jj=.01", "all of Q2's allowance, 1/50 (0.02)."),
    ("=1e-30", way_on),
  )

  var screen = open_heart(each(80, width))
  screen.press("{keys}\r")
  expect screen.message().contains(ending) and screen.shows("› Q") and screen.shows("Enter accept")
}

test "Esc cancels an allowance that would have been accepted" {
  var screen = open("A B")
  screen.press("=.01{escape}")
  expect screen.app.prompt is none and screen.sketch() == "A B"
}

test "a lone question has the whole allowance, and typing that only reduces its parts" {
  var screen = open("A")
  screen.press("-")
  expect screen.message()
    == "A question has at least one part. To shrink its share, give its siblings more."
  screen.press("=.03\r")
  expect screen.message().starts_with(
    "It has no siblings to make up the difference, so it has all of the starting allowance, 1/20 (0.05)."
  )

  screen.press(escape)
  screen.press("s7\r=5%\r")
  expect screen.shows("Q1 A 1 of 1") and screen.message().starts_with("Q1 needs a p-value.")
  screen.press("u")
  expect screen.shows("Q1 A 7 of 7")
}

test "a range of siblings that a figure moves may span a child, which keeps its parts" {
  var screen = open("A B -C D E F G")
  screen.press("=.01\r")
  expect screen.message() == "Q1's allowance is now 1/100 (0.01), which lowers Q2 to Q7."
  expect screen.sketch() == "A*5 B*4 -C D*4 E*4 F*4 G*4"
}
