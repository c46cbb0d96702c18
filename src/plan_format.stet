// A plan as JSON. Probabilities are strings, since other programs would round them as numbers.
import json { Json }
import ./notation { Probability }
import ./numerals { is_probability, stands_for }
import ./outline { Name, Outline, Parts, QuestionId, Rule, label }
import ./plan { Plan, PValueSet, PValueSets, Allowance }

// A rule that's left out is keep, so a plan that hands nothing on is saved as it always was.
data SavedPlan {
  starting_allowance: Text,
  top_level_rule: Rule?,
  questions: List<SavedQuestion>,
  sets: List<SavedSet>,
}

data SavedQuestion { name: Name, depth: Size, parts: Parts, children_rule: Rule? }

// `p_values` has an entry for each question, in the same order.
data SavedSet { name: Name, p_values: List<Text?> }

SavedPlan is Json { is_saved = true }

pub data InvalidPlan { reason: Text }

// Whether `saved` says all that the plan does, with every number exact.
spec fn is_record_of(saved: SavedPlan, plan: Plan) -> Bool {
  stands_for(saved.starting_allowance, plan.start)
    and (saved.top_level_rule else :keep) == plan.outline.top_level_rule
    and lists_questions(saved.questions, plan.outline)
    and saved.sets.size == plan.sets.size
    and every set_index, set in plan.sets {
      lists_p_values(saved.sets[set_index], set, plan.outline)
    }
}

spec fn lists_questions(saved: [SavedQuestion], outline: Outline) -> Bool {
  saved.size == outline.questions.size and every at, question in outline.questions {
    saved[at].name == question.name
      and saved[at].parts == question.parts
      and (saved[at].children_rule else :keep) == question.children_rule
      and saved[at].depth == outline.depths[at]
  }
}

spec fn lists_p_values(saved: SavedSet, set: PValueSet, outline: Outline) -> Bool {
  saved.name == set.name
    and saved.p_values.size == outline.questions.size
    and every at, question in outline.questions {
      is_entry_for(saved.p_values[at], set.p_values.get(question.id))
    }
}

spec fn is_entry_for(entry: Text?, p_value: Probability?) -> Bool {
  if p_value is some(value) {
    entry is some(text) and stands_for(text, value)
  } else {
    entry is none
  }
}

pub fn encode(plan: Plan) -> Text {
  claim any saved: SavedPlan {
    json.means_as_saved(result, saved) and is_record_of(saved, plan)
  }

  json.pretty(json.encode(to_saved(plan))) + "\n"
}

fn to_saved(plan: Plan) -> SavedPlan {
  claim is_record_of(result, plan)

  var questions = List<SavedQuestion>()
  for at, question in plan.outline.questions {
    questions.push(SavedQuestion {
      name: question.name,
      depth: plan.outline.depths[at],
      parts: question.parts,
      children_rule: unless_keep(question.children_rule),
    })
  }

  sets = plan.sets.map(set => SavedSet {
    name: set.name,
    p_values: set.in_order(plan.outline).map(entry => entry.map(p => notation.as_exact(p))),
  })

  top_level_rule = unless_keep(plan.outline.top_level_rule)
  SavedPlan { starting_allowance: notation.as_exact(plan.start), top_level_rule, questions, sets }
}

fn unless_keep(rule: Rule) -> Rule? {
  if rule == :keep { none } else { rule }
}

pub fn decode(contents: [u8]) -> Plan fails InvalidPlan {
  claim if succeeds {
    any saved: SavedPlan {
      json.means_as_saved(json.unmarked(contents), saved) and is_record_of(saved, result)
    }
  }

  claim every saved: SavedPlan {
    every original: Plan {
      if is_utf8(json.unmarked(contents))
          and json.means_as_saved(json.unmarked(contents), saved)
          and is_record_of(saved, original) {
        succeeds and is_record_of(saved, result)
      }
    }
  }

  saved = json.decode_saved<SavedPlan>(contents) catch e { fail InvalidPlan { reason: "{e}" } }
  from_saved(saved)
}

fn from_saved(saved: SavedPlan) -> Plan fails InvalidPlan {
  claim if succeeds { is_record_of(saved, result) }

  // Whatever a plan was saved as is accepted.
  claim every original: Plan {
    if is_record_of(saved, original) { succeeds }
  }

  start = plan.parse_allowance(saved.starting_allowance)
    else fail InvalidPlan { reason: "the starting allowance must be between 0 and 1" }

  var outline = Outline()
  for at, question in saved.questions {
    invariant lists_questions(saved.questions[..at], outline)

    if not outline.append(question.depth, question.name, question.parts) {
      fail InvalidPlan { reason: "{label(at)} is nested too deep to have a parent" }
    }

    outline.set_rule(at, question.children_rule else :keep)
  }

  outline.set_rule(none, saved.top_level_rule else :keep)

  var sets = List<PValueSet>()
  for saved_set in saved.sets { sets.push(decode_set(saved_set, outline)) }
  if sets.is_empty() { fail InvalidPlan { reason: "it has no set of p-values" } }
  Plan { start, outline, sets }
}

fn decode_set(saved: SavedSet, outline: Outline) -> PValueSet fails InvalidPlan {
  claim if succeeds { lists_p_values(saved, result, outline) }
  claim if saved.p_values.size == outline.questions.size
      and (every entry in saved.p_values { entry is none or is_probability(entry else "") }) {
    succeeds
  }

  if saved.p_values.size != outline.size() {
    fail InvalidPlan { reason: "{saved.name} needs a p-value or a null for each question" }
  }

  var p_values = Map<QuestionId, Probability>()
  for at, entry in saved.p_values {
    invariant every done in 0..at {
      is_entry_for(saved.p_values[done], p_values.get(outline.questions[done].id))
    }

    invariant every later in at..outline.questions.size {
      not p_values.has(outline.questions[later].id)
    }

    text = entry else continue
    p_values[outline.questions[at].id] = notation.parse(text) else fail InvalidPlan {
      reason: "the p-value of {label(at)} in {saved.name} must be from 0 to 1",
    }
  }

  PValueSet { name: saved.name, p_values: Frozen.of(p_values) }
}

// Whether two plans are the same to their user. Only their ids may differ.
pub spec fn is_same_plan(first: Plan, second: Plan) -> Bool {
  first.start.equals(second.start.top(), second.start.bottom())
    and first.outline.depths == second.outline.depths
    and first.outline.top_level_rule == second.outline.top_level_rule
    and first.sets.size == second.sets.size
    and (every set_index, set in first.sets { set.name == second.sets[set_index].name })
    and every at, question in first.outline.questions {
      other = second.outline.questions[at]
      question.name == other.name
        and question.parts == other.parts
        and question.children_rule == other.children_rule
        and every set_index, set in first.sets {
          is_same_p_value(
            set.p_values.get(question.id),
            second.sets[set_index].p_values.get(other.id),
          )
        }
    }
}

pub spec fn is_same_p_value(first: Probability?, second: Probability?) -> Bool {
  value = first else return second is none
  second is some(other) and value.equals(other.top(), other.bottom())
}

// Any plan that's saved can be opened, and is the same plan. Only the proof needs this function.
pub fn read_back(original: Plan) -> Plan fails InvalidPlan {
  claim succeeds and is_same_plan(result, original)

  loaded = decode(encode(original))
  prove every saved: SavedPlan {
    if is_record_of(saved, loaded) and is_record_of(saved, original) {
      is_same_plan(loaded, original)
    }
  } by {
    one_record_one_plan(saved, loaded, original)
  }

  loaded
}

proof fn one_record_one_plan(saved: SavedPlan, first: Plan, second: Plan) {
  require is_record_of(saved, first) and is_record_of(saved, second)
  claim is_same_plan(first, second)
}
