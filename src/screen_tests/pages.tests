// The pages that show the procedure and the help.
import /src/commands { Command }
import /src/keys { end, escape }
import /src/screens { open }

test "the procedure is shown for the tree as it stands, and keys there don't edit it" {
  var screen = open("A B", size: (100, 24))
  screen.press("jLpd")
  expect screen.shows(
    `4. If Q1 passes, test Q2, "B", at 1/20 (0.05), which is all of Q1's allowance.`
  )
  screen.press(each(escape, "p"))
  expect screen.shows("› Q2 └ B")
}

test "the procedure that's shown follows the starting allowance, and its undoing" {
  var screen = open("A B", size: (100, 24))
  screen.press("A1/40\rp")
  expect screen.shows("positives is 1/40 (0.025).") and screen.shows(`"B", at 1/80 (0.0125)`)
  screen.press("pup")
  expect screen.shows("positives is 1/20 (0.05).") and screen.shows(`"B", at 1/40 (0.025)`)
}

test "a long procedure scrolls" {
  var screen = open("A ".repeat(60))
  screen.press("p{end}")
  expect screen.shows("63. A question that does not pass")
}

test "help lists every command, and each has a key of its own" {
  var screen = open("", size: (80, 40))
  screen.press("?")
  for command in Command.all { expect screen.shows("{command.key} {command.help}") }
  expect Set.of(Command.all.map(command => command.key)).size == Command.all.size
  screen.press("q")
  expect screen.session.has_quit()
}

test "the hints and the help say parts for parts, and keep share for the rule" {
  var screen = open("A B", size: (80, 50))
  expect screen.shows("+/- parts") and screen.shows("d delete") and not screen.shows("share")
  screen.press("?")
  expect screen.shows("s type its parts")
  expect screen.text.lines()
    .all(line => not line.contains("share") or line.contains("next") or line.contains("share: "))
}
