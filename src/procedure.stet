// Writes the procedure as numbered sentences, for a protocol. Its gates and thresholds are the
// analysis's own, which the screen shows and the verdicts go by.
import big { Nat }
import ./allowances { Stake, is_tree }
import ./analysis { Analysis }
import ./fraction { Fraction }
import ./notation { Probability, as_fraction, in_prose }
import ./numerals { fraction_text }
import ./outline { Question, label }

// Whether the text begins with `opening`, and then gives exactly this fraction.
pub spec fn gives_amount(text: [u8], opening: [u8], amount: Fraction) -> Bool {
  lead = opening + fraction_text(amount)
  text.starts_with(lead + " (") or text.starts_with(lead + ", ") or text == lead + "."
}

// Whether a sentence tests the question at `at` at its allowance, and only once its parent passes.
pub spec fn is_test_of(sentence: [u8], at: Int, name: [u8], stake: Stake) -> Bool {
  subject = "Q" + decimal(at + 1) + ", \"" + name + "\", at "
  if stake.parent is some(parent) {
    gives_amount(
      sentence,
      "If Q" + decimal(parent + 1) + " passes, test " + subject,
      stake.allowance,
    )
  } else {
    gives_amount(sentence, "Test " + subject, stake.allowance)
  }
}

// Whether a family of two or more has next or share.
pub spec fn hands_on(stakes: [Stake]) -> Bool {
  any at, stake in stakes {
    stake.rule != :keep and any earlier in 0..at { stakes[earlier].parent == stake.parent }
  }
}

// Whether the steps give the starting allowance, and a test of each question in turn. There are
// only more of them if something can be handed on.
pub spec fn is_procedure_of(
  steps: [Text],
  start: Fraction,
  questions: [Question],
  stakes: [Stake],
) -> Bool {
  steps.size >= questions.size + 3
    and (steps.size > questions.size + 3) == hands_on(stakes)
    and stakes.size == questions.size
    and gives_amount(steps[0], "The starting allowance for false positives is ", start)
    and every at, question in questions { is_test_of(steps[at + 2], at, question.name, stakes[at]) }
}

pub spec fn as_numbered_lines(steps: [Text]) -> [u8] {
  last = steps.last() else return []
  as_numbered_lines(steps[..steps.size - 1]) + decimal(steps.size) + ". " + last + "\n"
}

// Returns the sentences, without their numbers.
pub fn sentences(analysis: Analysis) -> List<Text> {
  claim is_procedure_of(
    result, analysis.plan.start, analysis.plan.outline.questions, analysis.stakes,
  )

  write_steps(analysis.plan.start, analysis.plan.outline.questions, analysis.stakes)
}

// Returns a line for each sentence.
pub fn numbered(analysis: Analysis) -> Text {
  claim result == as_numbered_lines(sentences(analysis))

  steps = sentences(analysis)
  var text = ""
  for index, sentence in steps { text.add("{index + 1}. {sentence}\n") }

  text
}

fn write_steps(start: Probability, questions: [Question], stakes: [Stake]) -> List<Text> {
  proved require stakes.size == questions.size and is_tree(stakes)
  claim is_procedure_of(result, start, questions, stakes)

  var steps: List<Text> = [
    "The starting allowance for false positives is {in_prose(start)}.",
    "A question passes only if a step below tests it, and its p-value is at or below the exact fraction that it is tested at.",
  ]

  for at, stake in stakes { steps.push(test_step(at, questions[at], stake)) }
  steps.push(
    "A question that does not pass hands nothing down, and no question beneath it is tested."
  )

  families = families_that_hand_on(stakes)
  if families.is_empty() { return steps }
  steps.extend(terms_of_handing_on)
  for members in families { steps.push(family_step(stakes, members)) }
  steps.extend(rules_of_rounds)
  steps
}

const terms_of_handing_on: List<Text> = [
  "The fractions in the tests above are those before anything is handed on, and a question is tested at the exact allowance that it holds at the time, which the steps below may raise.",
  "A question's children are those that are tested if it passes, and a family is either one question's children or the top level, which is the questions that wait for no other.",
  "A question's branch is finished when that question and every question beneath it have passed, and an unfinished branch hands nothing to the other members of its family.",
  "Whatever allowance reaches a question that has passed, then or later, adds to that question's allowance, which its children divide.",
]

const rules_of_rounds: List<Text> = [
  "In any other family, each member has the proportion that its test gives of the allowance that the family divides, and what a finished branch has lies idle.",
  "Testing goes in rounds, each of which tests every question that holds an allowance and has not passed, and then moves the allowances as the steps above say.",
  "A question that fails in one round may pass in a later one, and testing ends when a round passes nothing.",
]

// Returns the members of each family of two or more that has next or share.
fn families_that_hand_on(stakes: [Stake]) -> List<List<Size>> {
  proved require is_tree(stakes)
  claim result.is_empty() == not hands_on(stakes)

  var families = Map<Size?, List<Size>>()
  for at, stake in stakes {
    invariant every parent, members in families {
      members.size > 0 and any done in 0..at { stakes[done].parent == parent }
    }

    invariant every done in 0..at {
      stakes[done].rule == :keep or families.has(stakes[done].parent)
    }

    invariant (any _, members in families { members.size >= 2 }) == any done in 0..at {
      stakes[done].rule != :keep
        and any earlier in 0..done { stakes[earlier].parent == stakes[done].parent }
    }

    if stake.rule != :keep { families.get_or_insert(stake.parent, []).push(at) }
  }

  families.values().filter(members => members.size >= 2)
}

fn family_step(stakes: [Stake], members: [Size]) -> Text {
  first = stakes[members[0]]
  family = if first.parent is some(parent) {
    "of {label(parent)}'s children"
  } else {
    "at the top level"
  }

  listed = members.map(at => "{label(at)} ({stakes[at].parts.with_noun("part", "parts")})")
  meaning = match first.rule {
    :keep => panic("keep hands nothing on")
    :next => "they divide {source(first)} in proportion to their parts, and when a member's branch is finished, its parts and any that it was handed go to the nearest member later in this list whose branch is unfinished, or lie idle if there is none"
    :share => "the members whose branches are unfinished divide the whole of {source(first)} in proportion to their parts"
  }

  "The family {family}, {as_list(listed)}, has the rule \"{first.rule.name}\": {meaning}."
}

// Returns text such as "Q1, Q2 and Q5".
pub fn as_list(items: [Text]) -> Text {
  require items.size > 0

  last = items.size - 1
  if last == 0 { items[0] } else { "{items[..last].join(", ")} and {items[last]}" }
}

fn test_step(at: Size, question: Question, stake: Stake) -> Text {
  claim is_test_of(result, at, question.name, stake)

  opening = if stake.parent is some(parent) { "If {label(parent)} passes, test" } else { "Test" }
  threshold = in_prose(stake.allowance)
  "{opening} {label(at)}, \"{question.name}\", at {threshold}, which is {origin(question, stake)}."
}

// Says where an allowance comes from, as in "1/2 of Q1's allowance".
pub fn origin(question: Question, stake: Stake) -> Text {
  portion = Fraction(Nat.from_u64(u64(question.parts)), stake.family_parts)
  amount = if portion == Fraction.of(1, 1) { "all" } else { as_fraction(portion) }
  "{amount} of {source(stake)}"
}

fn source(stake: Stake) -> Text {
  "{if stake.parent is some(parent) { "{label(parent)}'s" } else { "the starting" }} allowance"
}
