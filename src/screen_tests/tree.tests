// Adding, renaming, deleting and moving questions.
import /src/keys { down, erase_line, escape }
import /src/screens { open, open_heart }

test "an empty plan says how to begin" {
  var screen = open("")
  expect screen.shows("Press a to add the first question.")
  screen.press(each("c", "r", "d", "f", "="))
  expect screen.shows("There are no questions yet.") and screen.app.prompt is none
}

test "questions are added, and show their parts and allowances" {
  var screen = open("")
  screen.press("aSurvival\raQuality of life\rkcPain\raSleep\raMood\r")
  expect screen.shows("Q1 Survival 1 of 2 1/40 0.025")
  expect screen.shows("Q2 ├ Pain 1 of 3 1/120 0.008333…")
  expect screen.shows("› Q4 └ Mood")
  expect screen.shows("Q5 Quality of life 1 of 2")
}

test "the tree's lines join siblings across their branches" {
  screen = open("A -B --C -D --E")
  expect screen.text.contains("Q3 │ └ C") and screen.text.contains("Q5   └ E")
}

test "a question is renamed, and letters in a name aren't commands" {
  var screen = open("A B")
  screen.press("{down}r{erase_line} quad \r")
  expect screen.sketch() == "A quad" and not screen.session.has_quit()
}

test "a blank name is refused, and Esc gives up" {
  var screen = open("A")
  screen.press("a  \r")
  expect screen.shows("isn't blank") and screen.app.prompt is not none
  screen.press("B{escape}")
  expect screen.sketch() == "A" and screen.app.prompt is none
}

test "the selection stays put while a prompt is open" {
  var screen = open("A B")
  screen.press("r{down}x\r")
  expect screen.sketch() == "Ax B"
}

test "deleting says what went" {
  var screen = open("A B -C -D")
  screen.press("jd")
  expect screen.shows(`Deleted "B" and 2 questions beneath it.`) and screen.shows("› Q1 A")
}

test "the selection follows a question that's moved" {
  var screen = open("A B -C D")
  screen.press("jK")
  expect screen.sketch() == "B -C A D" and screen.shows("› Q1 B")
  screen.press("JJL")
  expect screen.sketch() == "A D -B --C" and screen.shows("› Q3 └ B 1 of 1 1/40")
  screen.press("H")
  expect screen.sketch() == "A D B -C" and screen.shows("› Q3 B 1 of 3 1/60")
}

test "H moves a branch out, and L nests it again" {
  var screen = open_heart()
  expect screen.shows("H/L nest")
  screen.press("jjH")
  names = ["Hospital stays", "Walking distance", "Quality of life"]
  expect names.all(name => screen.shows("{name} 1 of 3 1/75"))
  expect screen.shows("Conclusions 3 of 7")

  screen.press("L")
  expect screen.shows("Hospital stays 1 of 2 1/50") and screen.shows("Walking distance 1 of 1 1/50")
  expect screen.shows("Quality of life 1 of 2 1/50") and screen.shows("Conclusions 6 of 7")
}

test "a move that's impossible says why" {
  var screen = open("A")
  (key, reason) =
    each(("K", "first of its"), ("J", "last of its"), ("L", "no sibling above"), ("H", "top level"))
  screen.press(key)
  expect screen.shows(reason) and screen.sketch() == "A"
}
