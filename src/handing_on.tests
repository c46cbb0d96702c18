import ./allowances
import ./notation
import ./sketches { Line, Start, from_lines, from_sketch }
import ./outline { Rule }

// Lists what's held once the questions named in `passed` have, with - for nothing. The starting
// allowance is 1/20.
fn held_after(sketch: Str, passed: Str) -> Text {
  outline = from_sketch(sketch)
  start = Fraction.of(1, 20)
  has_passed = outline.questions.map(question => passed.contains(question.name))
  allowances_at(start, allowances.stakes_of(outline, start), has_passed)
    .map(
      held => held.map(
        product => notation.as_fraction(Fraction(product.numerator, product.denominator))
      ) else "-"
    )
    .join(" ")
}

test "under keep, a finished branch's parts lie idle" {
  expect held_after("A B C", "A") == "- 1/60 1/60"
}

test "under next, a finished branch's parts and any handed to it go to the nearest unfinished sibling" {
  expect held_after(":next A B C D", "A") == "- 1/40 1/80 1/80"
  expect held_after(":next A B C D", "AB") == "- - 3/80 1/80"
  expect held_after(":next A B C D", "AC") == "- 1/40 - 1/40"
  expect held_after(":next A B C D", "CD") == "1/80 1/80 - -"
}

test "under share, the unfinished siblings divide the whole, in proportion to their parts" {
  expect held_after(":share A*3 B*2 C", "B") == "3/80 - 1/80"
  expect held_after(":share A*3 B*2 C", "ABC") == "- - -"
}

test "an unfinished branch hands nothing to its siblings" {
  expect held_after(":{each("next", "share")} A -B --C D", "AB") == "1/40 1/40 1/40 1/40"
}

test "what reaches a question that has passed goes to its children, by their own rule" {
  expect held_after(":share A -B -C D", "ABD") == "1/20 - 1/40 -"
  expect held_after(":share A:next -B -C D", "ABD") == "1/20 - 1/20 -"
}

test "nothing is handed to a cousin" {
  expect held_after("A:next -B -C D:next -E -F", "ACD") == "1/40 1/80 - 1/40 1/80 1/80"
}

test "parts that total more than 64 bits are handed on" {
  most = Int.max_value()
  expect held_after(":{each("next", "share")} A*{most} B*{most} C*{most}", "AB") == "- - 1/20"
}

test "at any moment, the questions that are waiting hold no more than the start" (
  rows: List<(Line, Bool)>,
  rule: Rule,
  start: Start,
) {
  stakes = allowances.stakes_of(from_lines(rows.map(row => row.0), rule), start.allowance())
  var has_passed = List<Bool>()
  for at, stake in stakes {
    has_passed.push(rows[at].1 and (stake.parent.map(parent => has_passed[parent]) else true))
  }

  var total = Fraction.of(0, 1)
  for at, held in allowances_at(start.allowance(), stakes, has_passed) {
    if held is some(amount) and not has_passed[at] {
      total = Fraction(
        total.numerator.mul(amount.denominator).add(amount.numerator.mul(total.denominator)),
        total.denominator.mul(amount.denominator),
      )
    }
  }

  expect total.is_at_most(start.allowance())
}
