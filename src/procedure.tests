import ./outline { Rule }
import ./plan { Plan }
import ./sketches { Line, Start, from_lines, from_sketch, plan_of }

fn analysis_of(sketch: Str, start: Fraction) -> Analysis {
  Analysis(Plan { ..plan_of(from_sketch(sketch), [""]), start })
}

test "the procedure has a numbered sentence for each question" {
  expect numbered(analysis_of("Survival*2 -Pain*3 --Sleep -Mood Safety", Fraction.of(1, 20))) == """
    1. The starting allowance for false positives is 1/20 (0.05).
    2. A question passes only if a step below tests it, and its p-value is at or below the exact fraction that it is tested at.
    3. Test Q1, "Survival", at 1/30 (just over 0.03333), which is 2/3 of the starting allowance.
    4. If Q1 passes, test Q2, "Pain", at 1/40 (0.025), which is 3/4 of Q1's allowance.
    5. If Q2 passes, test Q3, "Sleep", at 1/40 (0.025), which is all of Q2's allowance.
    6. If Q1 passes, test Q4, "Mood", at 1/120 (just over 0.008333), which is 1/4 of Q1's allowance.
    7. Test Q5, "Safety", at 1/60 (just over 0.01666), which is 1/3 of the starting allowance.
    8. A question that does not pass hands nothing down, and no question beneath it is tested.

    """
}

test "the procedure divides the plan's own starting allowance" {
  steps = sentences(analysis_of("Survival*4 -Pain Safety", Fraction.of(1, 40)))
  expect steps[0] == "The starting allowance for false positives is 1/40 (0.025)."
  expect steps[2].starts_with(`Test Q1, "Survival", at 1/50 (0.02),`)
  expect steps[3].starts_with(`If Q1 passes, test Q2, "Pain", at 1/50 (0.02),`)
  expect steps[4].starts_with(`Test Q3, "Safety", at 1/200 (0.005),`)
}

test "a family of two or more that hands on has a sentence, and the rounds are explained" {
  text = numbered(analysis_of(":share A*4:next -B:share --C -D*2 -E F", Fraction.of(1, 20)))
  plain = numbered(analysis_of("A*4 -B --C -D*2 -E F", Fraction.of(1, 20)))
  expect text.strip_prefix(plain) == """
    10. The fractions in the tests above are those before anything is handed on, and a question is tested at the exact allowance that it holds at the time, which the steps below may raise.
    11. A question's children are those that are tested if it passes, and a family is either one question's children or the top level, which is the questions that wait for no other.
    12. A question's branch is finished when that question and every question beneath it have passed, and an unfinished branch hands nothing to the other members of its family.
    13. Whatever allowance reaches a question that has passed, then or later, adds to that question's allowance, which its children divide.
    14. The family at the top level, Q1 (4 parts) and Q6 (1 part), has the rule "share": the members whose branches are unfinished divide the whole of the starting allowance in proportion to their parts.
    15. The family of Q1's children, Q2 (1 part), Q4 (2 parts) and Q5 (1 part), has the rule "next": they divide Q1's allowance in proportion to their parts, and when a member's branch is finished, its parts and any that it was handed go to the nearest member later in this list whose branch is unfinished, or lie idle if there is none.
    16. In any other family, each member has the proportion that its test gives of the allowance that the family divides, and what a finished branch has lies idle.
    17. Testing goes in rounds, each of which tests every question that holds an allowance and has not passed, and then moves the allowances as the steps above say.
    18. A question that fails in one round may pass in a later one, and testing ends when a round passes nothing.

    """
}

test "a rule for an only child, or for no children, leaves the text as it was" {
  expect numbered(analysis_of(":share A:next -B:share", Fraction.of(1, 20)))
    == numbered(analysis_of("A -B", Fraction.of(1, 20)))
}

fn between(text: Str, opening: Str, closing: Str) -> Str? {
  rest = try text.cut_text(opening).1
  rest.cut_text(closing).0
}

fn fraction_between(line: Str, opening: Str) -> Fraction {
  text = between(line, opening, " ") else panic("there's no {opening} in {line}")
  notation.parse(text.replace("all", "1")) else panic("{text} isn't a fraction")
}

// What a reader notes about one question. `gate` has to pass first, or is 0. `rule` and `parts` are
// only known if a sentence gives them.
data Noted {
  number: Int,
  gate: Int,
  threshold: Fraction,
  proportion: Fraction,
  rule: Text = "",
  parts: Int = 0,
  has_passed: Bool = false,
}

fn read_steps(procedure: Str) -> List<Noted> {
  var notes = List<Noted>()
  for line in procedure.lines() {
    if between(line, "est Q", ",")?.to_int() is some(number) {
      notes.push(Noted {
        number,
        gate: between(line, "If Q", " passes")?.to_int() else 0,
        threshold: fraction_between(line, "\", at "),
        proportion: fraction_between(line, ", which is "),
      })
    } else if between(line, "has the rule \"", "\"") is some(rule) {
      for edit note in notes {
        note.parts = between(line, " Q{note.number} (", " part")?.to_int() else continue
        note.rule = rule
      }
    }
  }

  notes
}

fn is_finished(notes: [Noted], note: Noted) -> Bool {
  note.has_passed and notes.all(other => other.gate != note.number or is_finished(notes, other))
}

// Returns what an unfinished branch holds.
fn held_by(notes: [Noted], note: Noted, start: Fraction) -> Fraction {
  source = if note.gate == 0 { start } else { held_by(notes, notes[note.gate - 1], start) }
  if note.rule == "" {
    return source.portion(note.proportion.numerator, note.proportion.denominator)
  }

  family = notes.filter(other => other.gate == note.gate)
  (parts, whole) = if note.rule == "share" {
    (note.parts, family.filter(other => not is_finished(notes, other)).sum(other => other.parts))
  } else {
    givers = family.filter(giver => {
      heir =
        family.first_where(other => other.number >= giver.number and not is_finished(notes, other))
      heir?.number == note.number
    })

    (givers.sum(giver => giver.parts), family.sum(other => other.parts))
  }

  source.portion(Nat.from_u64(u64(parts)), Nat.from_u64(u64(whole)))
}

// Follows the sentences as a reader would, with nothing but their words and the p-values, which are
// in thousandths. Returns the numbers of the questions that pass.
fn follow(procedure: Str, thousandths: [Int]) -> List<Int> {
  start = fraction_between(procedure, "false positives is ")
  goes_in_rounds = procedure.contains("Testing goes in rounds")
  var notes = read_steps(procedure)
  loop {
    passing = notes.filter(note => {
      if note.has_passed or (note.gate > 0 and not notes[note.gate - 1].has_passed) { return false }
      allowance = if goes_in_rounds { held_by(notes, note, start) } else { note.threshold }
      Fraction.of(u64(thousandths[note.number - 1]), 1000).is_at_most(allowance)
    })

    if passing.is_empty() {
      return notes.filter(note => note.has_passed).map(note => note.number)
    }

    for note in passing { notes[note.number - 1].has_passed = true }
  }
}

type Thousandths = Int where 0 <= it <= 50

test "following the sentences gives the conclusions that the plan showed" (
  rows: List<(Line, Thousandths)>,
  rule: Rule,
  start: Start,
) {
  p_values = rows.map(row => Int(row.1))
  var draft =
    plan_of(from_lines(rows.map(row => row.0), rule), [p_values.map(p => "{p}/1000").join(" ")])
  draft.start = start.allowance()
  var shown = List<Int>()
  for at, verdict in Analysis(draft).outcomes[0].verdicts {
    if verdict == :passed { shown.push(at + 1) }
  }

  expect follow(numbered(Analysis(draft)), p_values) == shown
}
