// Writes the procedure as numbered sentences, for a protocol. Its gates and thresholds are the
// analysis's own, which the screen shows and the verdicts go by.
import big { Nat }
import ./allowances { Share }
import ./analysis { Analysis }
import ./fraction { Fraction }
import ./notation { Probability, as_fraction, in_prose }
import ./numerals { fraction_text }
import ./outline { Question, label }

// Whether the text begins with `opening`, and then gives exactly this fraction.
pub spec fn gives_amount(text: [u8], opening: [u8], amount: Fraction) -> Bool {
  lead = opening + fraction_text(amount)
  text.starts_with(lead + " (") or text.starts_with(lead + ", ") or text == lead + "."
}

// Whether a sentence tests the question at `at` at its allowance, and only once its parent passes.
pub spec fn is_test_of(sentence: [u8], at: Int, name: [u8], share: Share) -> Bool {
  subject = "Q" + decimal(at + 1) + ", \"" + name + "\", at "
  if share.parent is some(parent) {
    gives_amount(
      sentence,
      "If Q" + decimal(parent + 1) + " passes, test " + subject,
      share.allowance,
    )
  } else {
    gives_amount(sentence, "Test " + subject, share.allowance)
  }
}

// Whether the steps give the starting allowance, and a test of each question in turn.
pub spec fn is_procedure_of(
  steps: [Text],
  start: Fraction,
  questions: [Question],
  shares: [Share],
) -> Bool {
  steps.size == questions.size + 3
    and shares.size == questions.size
    and gives_amount(steps[0], "The starting allowance for false positives is ", start)
    and every at, question in questions { is_test_of(steps[at + 2], at, question.name, shares[at]) }
}

pub spec fn as_numbered_lines(steps: [Text]) -> [u8] {
  last = steps.last() else return []
  as_numbered_lines(steps[..steps.size - 1]) + decimal(steps.size) + ". " + last + "\n"
}

// Returns the sentences, without their numbers.
pub fn sentences(analysis: Analysis) -> List<Text> {
  claim is_procedure_of(
    result, analysis.plan.start, analysis.plan.outline.questions, analysis.shares,
  )

  write_steps(analysis.plan.start, analysis.plan.outline.questions, analysis.shares)
}

// Returns a line for each sentence.
pub fn numbered(analysis: Analysis) -> Text {
  claim result == as_numbered_lines(sentences(analysis))

  steps = sentences(analysis)
  var text = ""
  for index, sentence in steps { text.add("{index + 1}. {sentence}\n") }

  text
}

// The procedure has to be fixed before any results are seen.
pub proof fn p_values_change_nothing(first: Analysis, second: Analysis) {
  require first.plan.outline == second.plan.outline and first.plan.start == second.plan.start
  claim sentences(first) == sentences(second)
}

fn write_steps(start: Probability, questions: [Question], shares: [Share]) -> List<Text> {
  proved require shares.size == questions.size
  claim is_procedure_of(result, start, questions, shares)

  var steps: List<Text> = [
    "The starting allowance for false positives is {in_prose(start)}.",
    "A question passes only if a step below tests it, and its p-value is at or below the exact fraction that it is tested at.",
  ]

  for at, share in shares { steps.push(test_step(at, questions[at], share)) }
  steps.push(
    "A question that does not pass hands nothing down, and no question beneath it is tested."
  )
  steps
}

fn test_step(at: Size, question: Question, share: Share) -> Text {
  claim is_test_of(result, at, question.name, share)

  opening = if share.parent is some(parent) { "If {label(parent)} passes, test" } else { "Test" }
  threshold = in_prose(share.allowance)
  "{opening} {label(at)}, \"{question.name}\", at {threshold}, which is {origin(question, share)}."
}

// Says where an allowance comes from, as in "1/2 of Q1's allowance".
pub fn origin(question: Question, share: Share) -> Text {
  portion = Fraction(Nat.from_u64(u64(question.parts)), share.family_parts)
  amount = if portion == Fraction.of(1, 1) { "all" } else { as_fraction(portion) }
  source = if share.parent is some(parent) { "{label(parent)}'s" } else { "the starting" }
  "{amount} of {source} allowance"
}
