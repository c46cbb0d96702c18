// Says in words why a question has its verdict, and what an edit has done to the conclusions.
import ./analysis { Analysis, Change }
import ./notation { as_exact, in_prose }
import ./outline { label }
import ./procedure

pub fn explain(analysis: Analysis, set: Size, at: Size) -> Text {
  outcome = analysis.outcomes[set]
  share = analysis.shares[at]
  allowance = in_prose(share.allowance)
  origin = procedure.origin(analysis.plan.outline.questions[at], share)
  p_value = outcome.p_values[at].map(p => as_exact(p)) else ""
  match outcome.verdicts[at] {
    :passed => "{label(at)} passes: {p_value} is within {allowance}, which is {origin}."
    :failed => "{label(at)} fails: {p_value} is above {allowance}, which is {origin}."
    :no_p_value => "{label(at)} needs a p-value. It holds {allowance}, which is {origin}."
    :blocked =>
      "{label(at)} isn't tested, since {blocker(analysis, set, at)}. It would hold {allowance}."
  }
}

// Names the question at which the allowance stopped.
fn blocker(analysis: Analysis, set: Size, blocked: Size) -> Text {
  verdicts = analysis.outcomes[set].verdicts
  var at = blocked
  while verdicts[at] == :blocked {
    at = analysis.shares[at].parent else panic("a top-level question is never blocked")
  }

  "{label(at)} {if verdicts[at] == :failed { "failed" } else { "has no p-value" }}"
}

// Returns a sentence for each set that has changed, such as "Hopeful gains Q2 and loses Q4, Q5."
pub fn describe_changes(analysis: Analysis, changes: [Change]) -> List<Text> {
  var sentences = List<Text>()
  for set, in_set in changes.group_by(change => change.set) {
    var clauses = List<Text>()
    for (verb, is_gained) in [("gains", true), ("loses", false)] {
      labels =
        in_set.filter(change => change.is_gained == is_gained).map(change => label(change.at))
      if not labels.is_empty() { clauses.push("{verb} {labels.join(", ")}") }
    }

    sentences.push("{analysis.plan.scenarios[set].name} {clauses.join(" and ")}.")
  }

  sentences
}
