// Says in words why a question has its verdict, and what an edit has done to the plan.
import ./analysis { Analysis, Change }
import ./handing_on
import ./message { Message }
import ./notation { as_exact, in_prose }
import ./outline { Outline, label }
import ./procedure

// This many neighboring siblings, or more, are named as a range.
const shortest_range = 5

// `opening` goes before the explanation.
pub fn explain(analysis: Analysis, set_index: Size, at: Size, opening: Str = "") -> Message {
  outcome = analysis.outcomes[set_index]
  stake = analysis.stakes[at]
  moment = outcome.moment_of(at)
  givers = handing_on.givers_to(analysis.stakes, moment, at)
  column = in_prose(stake.allowance)
  allowance = if not givers.is_empty() {
    held = in_prose(handing_on.allowance_at(analysis.plan.start, analysis.stakes, moment, at))
    "{held}, up from {column} with what {name_givers(analysis.plan.outline, givers)} handed on"
  } else if outcome.verdicts[at] == :blocked {
    column
  } else {
    "{column}, which is {procedure.origin(analysis.plan.outline.questions[at], stake)}"
  }

  p_value = outcome.p_values[at].map(p => as_exact(p)) else ""
  text = match outcome.verdicts[at] {
    :passed => "{label(at)} passes: {p_value} is within {allowance}."
    :failed => "{label(at)} fails: {p_value} is above {allowance}."
    :no_p_value => "{label(at)} needs a p-value. It holds {allowance}."
    :blocked => "{label(at)} isn't tested, since {blocker(analysis, set_index, at)}. It would hold {allowance}."
  }

  // The finished branches come last, where they'd be the first thing to be cut off.
  if givers.is_empty() {
    Message { tone: :explanation, rest: "{opening}{text}" }
  } else {
    Message { tone: :explanation, vital: "{opening}{text}" }
  }
}

// Returns text such as "the finished branches Q1 to Q8, Q10 and Q11".
fn name_givers(tree: Outline, givers: [Size]) -> Text {
  "the finished {if givers.size == 1 { "branch" } else { "branches" }} {name_all(tree, givers)}"
}

// Returns text such as "Q1 to Q8, Q10 and Q11".
fn name_all(tree: Outline, places: [Size]) -> Text {
  var names = List<Text>(), first = 0
  for index, place in places {
    after = tree.branch_end(place)
    if places.get(index + 1) == after and tree.depths[after] == tree.depths[place] { continue }
    neighbors = places[first..index + 1]
    if neighbors.size >= shortest_range {
      names.push("{label(neighbors[0])} to {label(place)}")
    } else {
      names.append(neighbors.map(at => label(at)))
    }

    first = index + 1
  }

  procedure.as_list(names)
}

// Names the question at which the allowance stopped.
fn blocker(analysis: Analysis, set_index: Size, blocked: Size) -> Text {
  verdicts = analysis.outcomes[set_index].verdicts
  var at = blocked
  while verdicts[at] == :blocked {
    at = analysis.stakes[at].parent else panic("a top-level question is never blocked")
  }

  "{label(at)} {if verdicts[at] == :failed { "failed" } else { "has no p-value" }}"
}

// An edit that's put into words, since the table doesn't make plain what it did. Positions are
// those before the edit.
pub type Remark =
  | deleted_branch(at: Size)
  | deleted_set(set_index: Size)
  | stepped_rule(parent: Size?)
  | gave_figure(at: Size)
  | undone
  | redone

// Says what an edit did, and then which conclusions it won and lost, if there's anything to say.
pub fn describe_edit(
  earlier: Analysis,
  later: Analysis,
  remark: Remark?,
  changes: [Change],
) -> Message? {
  var vital = "", sentences = describe_changes(later, changes)
  if remark is some(made) and describe_remark(earlier, later, made) is some(sentence) {
    if is_vital(made) { vital = sentence } else { sentences.insert(0, sentence) }
  }

  if vital.is_empty() and sentences.is_empty() { return none }
  Message { tone: :news, vital, rest: sentences.join(" ") }
}

// She has to be told of allowances that changed without her choosing their questions.
fn is_vital(remark: Remark) -> Bool { remark is :gave_figure(_) }

fn describe_remark(earlier: Analysis, later: Analysis, remark: Remark) -> Text? {
  match remark {
    :deleted_branch(at) => describe_deletion(earlier.plan.outline, at)
    :deleted_set(set_index) => "Deleted the set \"{earlier.plan.sets[set_index].name}\"."
    :stepped_rule(parent) => {
      family = if parent is some(at) { "{label(at)}'s children" } else { "the top level" }
      "The rule for {family} is now {later.plan.outline.rule_under(parent).name}."
    }
    :gave_figure(at) => describe_figure(earlier, later, at)
    :undone => "Undone."
    :redone => "Redone."
  }
}

fn describe_deletion(tree: Outline, at: Size) -> Text {
  beneath = tree.branch_end(at) - at - 1
  others = if beneath == 0 {
    ""
  } else {
    " and {beneath.with_noun("question", "questions")} beneath it"
  }

  "Deleted \"{tree.questions[at].name}\"{others}."
}

// Says what a figure that was typed for the question at `at` has done to its family, if anything.
fn describe_figure(earlier: Analysis, later: Analysis, at: Size) -> Text? {
  var moved = List<Size>()
  for other, stake in later.stakes {
    is_sibling = other != at and stake.parent == later.stakes[at].parent
    if is_sibling and stake.allowance != earlier.stakes[other].allowance { moved.push(other) }
  }

  if moved.is_empty() { return none }
  figure = later.stakes[at].allowance
  verb = if figure.is_at_most(earlier.stakes[at].allowance) { "raises" } else { "lowers" }
  "{label(at)}'s allowance is now {in_prose(figure)}, which {verb} {name_all(later.plan.outline, moved)}."
}

// Returns a sentence for each set that has changed, such as "Hopeful gains Q2 and loses Q4, Q5."
fn describe_changes(analysis: Analysis, changes: [Change]) -> List<Text> {
  var sentences = List<Text>()
  for set_index, in_set in changes.group_by(change => change.set_index) {
    var clauses = List<Text>()
    for (verb, is_gained) in [("gains", true), ("loses", false)] {
      labels =
        in_set.filter(change => change.is_gained == is_gained).map(change => label(change.at))
      if not labels.is_empty() { clauses.push("{verb} {labels.join(", ")}") }
    }

    sentences.push("{analysis.plan.sets[set_index].name} {clauses.join(" and ")}.")
  }

  sentences
}
