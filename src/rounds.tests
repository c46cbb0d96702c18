import sim
import ./allowances
import ./notation
import ./outline { Outline, Rule }
import ./sketches { Line, from_lines, from_sketch }

const start = Fraction.of(1, 20)

fn run_on(outline: Outline, p_values: [Probability?]) -> List<Size?> {
  Trial { start, stakes: allowances.stakes_of(outline, start), p_values }.run()
}

// Lists the round in which each question passes, counting from 1, or - if it never does.
fn rounds_of(sketch: Str, p_values: Str) -> Text {
  run_on(from_sketch(sketch), p_values.words().map(word => notation.parse(word)))
    .map(entry => entry.map(round => "{round + 1}") else "-")
    .join(" ")
}

expect rounds_of(":share", "") == ""

test "an allowance goes down one level in each round" {
  expect rounds_of(":{each(Rule.all).name} A -B --C -D E -F", "0 0 0 1 1 0") == "1 2 3 - - -"
}

test "a question that failed passes later, in the fallback and Holm's procedure" {
  expect rounds_of("A B C", "0.05 1/60 0.025") == "- 1 -"
  expect rounds_of(":next A B C", "0.05 1/60 0.025") == "- 1 2"
  expect rounds_of(":share A B C", "0.05 1/60 0.025") == "3 1 2"
  expect rounds_of(":share A B C", "0.05 1/60 0.0251") == "- 1 -"
}

test "allowances only move between rounds" {
  expect rounds_of(":next A B C", "0.01 0.03 0.05") == "1 2 3"
  expect rounds_of(":next A B C", "0.01 0.01 0.05") == "1 1 2"
}

test "a question with no p-value keeps its branch from finishing" {
  expect rounds_of(":{each("next", "share")} A -B C", "0 ? 0.03") == "1 - -"
}

// P-values up to the starting allowance, which often tie with a fraction of it.
type Divisor = Int where 1 <= it <= 24
data Row { line: Line, divisor: Divisor }

fn Row.p_value(self) -> Probability? { Fraction.of(1, u64(20 * @divisor)) }

test "whatever passes with keep throughout passes under any rules" (rows: List<Row>, rule: Rule) {
  p_values = rows.map(row => row.p_value())
  kept = run_on(from_lines(rows.map(row => Line { ..row.line, children_rule: :keep })), p_values)
  for at, entry in run_on(from_lines(rows.map(row => row.line), rule), p_values) {
    expect entry is not none or kept[at] is none
  }
}

test "testing one at a time, in any order, passes the same questions" (
  rows: List<Row>,
  rule: Rule,
) {
  outline = from_lines(rows.map(row => row.line), rule)
  stakes = allowances.stakes_of(outline, start)
  p_values = rows.map(row => row.p_value())
  var has_passed = List.filled(rows.size, false)
  loop {
    held = handing_on.allowances_at(start, stakes, has_passed)
    ready = List.filled_by(rows.size, at => at).filter(at => {
      allowance = held[at] else return false
      not has_passed[at] and p_values[at] is some(p) and allowance.covers(p)
    })

    if ready.is_empty() { break }
    has_passed[ready[Sim.below(ready.size)]] = true
  }

  expect has_passed == run_on(outline, p_values).map(entry => entry is not none)
}
