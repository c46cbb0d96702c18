import ./plan { Plan }
import ./sketches { Line, Start, from_lines, from_sketch, plan_of }

fn analysis_of(sketch: Str, start: Fraction) -> Analysis {
  Analysis(Plan { ..plan_of(from_sketch(sketch), [""]), start })
}

test "the procedure has a numbered sentence for each question" {
  expect numbered(analysis_of("Survival*2 -Pain*3 --Sleep -Mood Safety", Fraction.of(1, 20))) == """
    1. The starting allowance for false positives is 1/20 (0.05).
    2. A question passes only if a step below tests it, and its p-value is at or below the exact fraction that it is tested at.
    3. Test Q1, "Survival", at 1/30 (just over 0.03333), which is 2/3 of the starting allowance.
    4. If Q1 passes, test Q2, "Pain", at 1/40 (0.025), which is 3/4 of Q1's allowance.
    5. If Q2 passes, test Q3, "Sleep", at 1/40 (0.025), which is all of Q2's allowance.
    6. If Q1 passes, test Q4, "Mood", at 1/120 (just over 0.008333), which is 1/4 of Q1's allowance.
    7. Test Q5, "Safety", at 1/60 (just over 0.01666), which is 1/3 of the starting allowance.
    8. A question that does not pass hands nothing down, and no question beneath it is tested.

    """
}

test "the procedure shares out the plan's own starting allowance" {
  steps = sentences(analysis_of("Survival*4 -Pain Safety", Fraction.of(1, 40)))
  expect steps[0] == "The starting allowance for false positives is 1/40 (0.025)."
  expect steps[2].starts_with(`Test Q1, "Survival", at 1/50 (0.02),`)
  expect steps[3].starts_with(`If Q1 passes, test Q2, "Pain", at 1/50 (0.02),`)
  expect steps[4].starts_with(`Test Q3, "Safety", at 1/200 (0.005),`)
}

fn between(text: Str, opening: Str, closing: Str) -> Str? {
  rest = try text.cut_text(opening).1
  rest.cut_text(closing).0
}

// Follows the sentences as a reader would, with nothing but their words and the p-values, which are
// in thousandths. Returns the numbers of the questions that pass.
fn follow(procedure: Str, thousandths: [Int]) -> List<Int> {
  var passed = List<Int>()
  for line in procedure.lines() {
    number = between(line, "est Q", ",")?.to_int() else continue
    if between(line, "If Q", " passes")?.to_int() is some(gate) and not passed.has(gate) {
      continue
    }

    threshold = between(line, "\", at ", " ") else panic("no threshold in {line}")
    top = Nat.parse_decimal(threshold.cut('/').0) else panic("no numerator in {line}")
    bottom = Nat.parse_decimal(threshold.cut('/').1 else "") else panic("no denominator in {line}")
    p_value = Nat.from_u64(u64(thousandths[number - 1]))
    if p_value.mul(bottom).compare(top.mul(Nat.from_u64(1000))) <= 0 { passed.push(number) }
  }

  passed
}

type Thousandths = Int where 0 <= it <= 50

test "following the sentences gives the conclusions that the plan showed" (
  rows: List<(Line, Thousandths)>,
  start: Start,
) {
  p_values = rows.map(row => Int(row.1))
  var draft = plan_of(from_lines(rows.map(row => row.0)), [p_values.map(p => "{p}/1000").join(" ")])
  draft.start = start.allowance()
  var shown = List<Int>()
  for at, verdict in Analysis(draft).outcomes[0].verdicts {
    if verdict == :passed { shown.push(at + 1) }
  }

  expect follow(numbered(Analysis(draft)), p_values) == shown
}
