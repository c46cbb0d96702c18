// What's said beneath the table about a verdict, or about what an edit won and lost.
import /src/screens { open }

test "the selected verdict is explained" {
  var screen = open("A*4 -B -C --D ---E F -G", ["0.04 0.001 0.03 0 0 ? 0"])
  expect screen.shows(
    "Q1 passes: 0.04 is within 1/25 (0.04), which is 4/5 of the starting allowance."
  )
  screen.press("jj")
  expect screen.shows("Q3 fails: 0.03 is above 1/50 (0.02), which is 1/2 of Q1's allowance.")
  screen.press("jj")
  expect screen.shows("Q5 isn't tested, since Q3 failed. It would hold 1/50 (0.02).")
  screen.press("j")
  expect screen.shows("Q6 needs a p-value. It holds 1/100 (0.01)")
  screen.press("j")
  expect screen.shows("Q7 isn't tested, since Q6 has no p-value.")
}

test "a question that waits is told what it holds, and only of the branches that added to it" {
  var screen = open(":next A B C D -E F", ["0 1 0 ? 0 0"])
  added = "1/50 (0.02), up from 1/100 (0.01) with what the finished branch Q3 handed on."
  expect screen.explanation(4) == "Q4 needs a p-value. It holds {added}"
  expect screen.explanation(5) == "Q5 isn't tested, since Q4 has no p-value. It would hold {added}"
}

test "many neighbors are named as a range, and a long list takes rows from the table" {
  var screen = open(":share A -B C D E F G H I J", ["0 0 0 0 0 0 1 0 0 1"])
  expect screen.explanation(7).ends_with("the finished branches Q1 to Q6, Q8 and Q9 handed on.")

  screen = open(":share {"A B ".repeat(50)}", ["0 1 ".repeat(50)])
  odd = List.filled_by(49, at => "Q{2 * at + 1}").join(", ")
  expect screen.explanation(100).ends_with("the finished branches {odd} and Q99 handed on.")
  expect screen.shows("› Q100 B")
}

test "a move marks and names the conclusions that it wins and loses" {
  var screen = open("A B -C", ["0.04 0.5 0.5", "0.5 0.01 0.02", "0.01 0.01 0.01"], size: (100, 24))
  screen.press("jL")
  expect screen.shows("Set 1 gains Q1. Set 2 loses Q2, Q3.")
  expect screen.shows("▲✓ 0.04 ✗ 0.5 ✓ 0.01") and screen.shows("· 0.5 ▼· 0.02 ✓ 0.01")
}

test "one edit can both win and lose in a set" {
  var screen = open("A B", ["0.03 0.02"])
  screen.press("+")
  expect screen.shows("Set 1 gains Q1 and loses Q2.")
}
