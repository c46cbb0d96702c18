// A plan as JSON. Probabilities are strings, since other programs would round them as numbers.
import json { Json }
import ./notation { Probability }
import ./outline { Name, Outline, Parts, QuestionId, label }
import ./plan { Plan, Scenario, Scenarios, StartingAllowance }

data SavedPlan { starting_allowance: Text, questions: List<SavedQuestion>, sets: List<SavedSet> }
data SavedQuestion { name: Name, depth: Size, parts: Parts }

// `p_values` has an entry for each question, in the same order.
data SavedSet { name: Name, p_values: List<Text?> }

SavedPlan is Json { is_saved = true }

pub data InvalidPlan { reason: Text }

pub fn encode(plan: Plan) -> Text {
  var questions = List<SavedQuestion>()
  for at, question in plan.outline.questions {
    depth = plan.outline.depths[at]
    questions.push(SavedQuestion { name: question.name, depth, parts: question.parts })
  }

  sets = plan.scenarios.map(scenario => SavedSet {
    name: scenario.name,
    p_values: scenario.in_order(plan.outline).map(entry => entry.map(p => notation.as_exact(p))),
  })

  saved = SavedPlan { starting_allowance: notation.as_exact(plan.start), questions, sets }
  json.pretty(json.encode(saved)) + "\n"
}

pub fn decode(contents: [u8]) -> Plan fails InvalidPlan {
  saved = json.decode_saved<SavedPlan>(contents) catch e { fail InvalidPlan { reason: "{e}" } }
  start = plan.parse_start(saved.starting_allowance)
    else fail InvalidPlan { reason: "the starting allowance must be between 0 and 1" }

  var outline = Outline()
  for at, question in saved.questions {
    if not outline.append(question.depth, question.name, question.parts) {
      fail InvalidPlan { reason: "{label(at)} is nested too deep to have a parent" }
    }
  }

  var scenarios = List<Scenario>()
  for set in saved.sets { scenarios.push(decode_set(set, outline)) }
  if scenarios.is_empty() { fail InvalidPlan { reason: "it has no set of p-values" } }
  Plan { start, outline, scenarios }
}

fn decode_set(set: SavedSet, outline: Outline) -> Scenario fails InvalidPlan {
  if set.p_values.size != outline.size() {
    fail InvalidPlan { reason: "{set.name} needs a p-value or a null for each question" }
  }

  var p_values = Map<QuestionId, Probability>()
  for at, entry in set.p_values {
    text = entry else continue
    p_values[outline.questions[at].id] = notation.parse(text) else fail InvalidPlan {
      reason: "the p-value of {label(at)} in {set.name} must be from 0 to 1",
    }
  }

  Scenario { name: set.name, p_values: Frozen.of(p_values) }
}
