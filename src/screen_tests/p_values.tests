// Typing, editing and clearing a p-value.
import /src/keys { erase_line }
import /src/screens { open, open_heart }

test "p-values are typed down a column, and judged at once" {
  var screen = open("A -B C -D E")
  screen.press(".01\r0.02\r1/3\r5e-8\r")
  expect screen.shows("A 1 of 3 1/60 0.01666… ✓ 0.01")
  expect screen.shows("B 1 of 1 1/60 0.01666… ✗ 0.02")
  expect screen.shows("C 1 of 3 1/60 0.01666… ✗ 1/3")
  expect screen.shows("D 1 of 1 1/60 0.01666… · 5e-8")
  expect screen.shows("› Q5 E 1 of 3 1/60 0.01666… ?")
  expect screen.shows("Conclusions 1 of 5")
}

test "a p-value is edited or cleared" {
  var screen = open("A", ["0.01"])
  screen.press("\r5\r")
  expect screen.shows("✓ 0.015")
  screen.press(each("x", "e{erase_line}\r"))
  expect screen.shows("0.05 ▼?")
}

test "a p-value that's refused stays to be corrected" {
  var screen = open("A", ["0.01"])
  screen.press("1.5\r")
  expect screen.shows("from 0 to 1") and screen.shows("p-value: 1.5") and screen.shows("✓ 0.01")
}

test "a p-value with a positive exponent is refused" {
  var screen = open_heart()
  screen.press("1.0E+00\r")
  expect screen.shows("A p-value is a number from 0 to 1, such as 0.03, 5e-8 or 1/60.")
  expect screen.shows("p-value: 1.0E+00")
}
