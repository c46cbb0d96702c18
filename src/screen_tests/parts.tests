// Setting the starting allowance, and a question's parts.
import /src/screens { open }

test "the starting allowance is changed, within its range" {
  var screen = open("A B")
  screen.press("A2.5%\r")
  expect screen.shows("Starting allowance 1/40 (0.025)") and screen.shows("A 1 of 2 1/80 0.0125")
  screen.press("A{each("0", "1", "5", "")}\r")
  expect screen.shows("above 0 and below 1") and screen.shows("1/40 (0.025)")
}

test "parts are stepped or typed" {
  var screen = open("A B")
  screen.press("++++-")
  expect screen.shows("A 4 of 5 1/25 0.04") and screen.shows("B 1 of 5 1/100 0.01")
  screen.press("s70\rjs30\r")
  expect screen.shows("A 70 of 100 7/200 0.035")
}

test "parts that are out of range are refused" {
  var screen = open("A")
  screen.press(each("-", "s0\r", "s-1\r", "s0.5\r", "s99999999999999999999\r"))
  expect screen.app.message?.tone == :refusal and screen.sketch() == "A"

  screen = open("A*{Int.max_value()}")
  screen.press("+")
  expect screen.shows("the most parts")
}
