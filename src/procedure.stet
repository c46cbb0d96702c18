// Writes the procedure as numbered sentences, for a protocol. It's given no p-values, because the
// procedure has to be fixed before any results are seen.
import big { Nat }
import ./allowances { Share }
import ./fraction { Fraction }
import ./notation { Probability, as_fraction, in_prose }
import ./outline { Outline, Question, label }

// Returns the sentences, without their numbers.
pub fn sentences(outline: Outline, start: Probability) -> List<Text> {
  var steps: List<Text> = [
    "The starting allowance for false positives is {in_prose(start)}.",
    "A question passes only if a step below tests it, and its p-value is at or below the exact fraction that it is tested at.",
  ]

  for at, share in allowances.share_out(outline, start) {
    steps.push(test_step(at, outline.questions[at], share))
  }

  steps.push(
    "A question that does not pass hands nothing down, and no question beneath it is tested."
  )
  steps
}

// Returns a line for each sentence.
pub fn numbered(outline: Outline, start: Probability) -> Text {
  var text = ""
  for index, sentence in sentences(outline, start) { text.add("{index + 1}. {sentence}\n") }
  text
}

fn test_step(at: Size, question: Question, share: Share) -> Text {
  opening = if share.parent is some(parent) { "If {label(parent)} passes, test" } else { "Test" }
  threshold = in_prose(share.allowance)
  "{opening} {label(at)}, \"{question.name}\", at {threshold}, which is {origin(question, share)}."
}

// Says where an allowance comes from, as in "1/2 of Q1's allowance".
pub fn origin(question: Question, share: Share) -> Text {
  portion = Fraction(Nat.from_u64(u64(question.parts)), share.family_parts)
  amount = if portion == Fraction.of(1, 1) { "all" } else { as_fraction(portion) }
  source = if share.parent is some(parent) { "{label(parent)}'s" } else { "the starting" }
  "{amount} of {source} allowance"
}
