// Says in words why a question has its verdict, and what an edit has done to the plan.
import ./analysis { Analysis, Change }
import ./handing_on
import ./notation { as_exact, in_prose }
import ./outline { Outline, label }
import ./procedure

// This many neighboring siblings, or more, are named as a range.
const shortest_range = 5

pub data Explanation { text: Text, names_givers: Bool }

pub fn explain(analysis: Analysis, set_index: Size, at: Size) -> Explanation {
  outcome = analysis.outcomes[set_index]
  stake = analysis.stakes[at]
  moment = outcome.moment_of(at)
  givers = handing_on.givers_to(analysis.stakes, moment, at)
  column = in_prose(stake.allowance)
  allowance = if not givers.is_empty() {
    held = in_prose(handing_on.allowance_at(analysis.plan.start, analysis.stakes, moment, at))
    "{held}, up from {column} with what {name_givers(analysis.plan.outline, givers)} handed on"
  } else if outcome.verdicts[at] == :blocked {
    column
  } else {
    "{column}, which is {procedure.origin(analysis.plan.outline.questions[at], stake)}"
  }

  p_value = outcome.p_values[at].map(p => as_exact(p)) else ""
  text = match outcome.verdicts[at] {
    :passed => "{label(at)} passes: {p_value} is within {allowance}."
    :failed => "{label(at)} fails: {p_value} is above {allowance}."
    :no_p_value => "{label(at)} needs a p-value. It holds {allowance}."
    :blocked => "{label(at)} isn't tested, since {blocker(analysis, set_index, at)}. It would hold {allowance}."
  }

  Explanation { text, names_givers: not givers.is_empty() }
}

// Returns text such as "the finished branches Q1 to Q8, Q10 and Q11".
fn name_givers(tree: Outline, givers: [Size]) -> Text {
  "the finished {if givers.size == 1 { "branch" } else { "branches" }} {name_all(tree, givers)}"
}

// Returns text such as "Q1 to Q8, Q10 and Q11".
fn name_all(tree: Outline, places: [Size]) -> Text {
  var names = List<Text>(), first = 0
  for index, place in places {
    after = tree.branch_end(place)
    if places.get(index + 1) == after and tree.depths[after] == tree.depths[place] { continue }
    neighbors = places[first..index + 1]
    if neighbors.size >= shortest_range {
      names.push("{label(neighbors[0])} to {label(place)}")
    } else {
      names.append(neighbors.map(at => label(at)))
    }

    first = index + 1
  }

  procedure.as_list(names)
}

// Names the question at which the allowance stopped.
fn blocker(analysis: Analysis, set_index: Size, blocked: Size) -> Text {
  verdicts = analysis.outcomes[set_index].verdicts
  var at = blocked
  while verdicts[at] == :blocked {
    at = analysis.stakes[at].parent else panic("a top-level question is never blocked")
  }

  "{label(at)} {if verdicts[at] == :failed { "failed" } else { "has no p-value" }}"
}

// Says what a figure that was typed for the question at `at` has done to its family, if anything.
pub fn describe_figure(earlier: Analysis, later: Analysis, at: Size) -> Text? {
  var moved = List<Size>()
  for other, stake in later.stakes {
    is_sibling = other != at and stake.parent == later.stakes[at].parent
    if is_sibling and stake.allowance != earlier.stakes[other].allowance { moved.push(other) }
  }

  if moved.is_empty() { return none }
  figure = later.stakes[at].allowance
  verb = if figure.is_at_most(earlier.stakes[at].allowance) { "raises" } else { "lowers" }
  "{label(at)}'s allowance is now {in_prose(figure)}, which {verb} {name_all(later.plan.outline, moved)}."
}

// Returns a sentence for each set that has changed, such as "Hopeful gains Q2 and loses Q4, Q5."
pub fn describe_changes(analysis: Analysis, changes: [Change]) -> List<Text> {
  var sentences = List<Text>()
  for set_index, in_set in changes.group_by(change => change.set_index) {
    var clauses = List<Text>()
    for (verb, is_gained) in [("gains", true), ("loses", false)] {
      labels =
        in_set.filter(change => change.is_gained == is_gained).map(change => label(change.at))
      if not labels.is_empty() { clauses.push("{verb} {labels.join(", ")}") }
    }

    sentences.push("{analysis.plan.sets[set_index].name} {clauses.join(" and ")}.")
  }

  sentences
}
