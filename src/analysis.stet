// A plan together with all that follows from it. The screen and the procedure read only this, and
// its claims keep it from going stale.
part guarantees

import ./allowances { Stake, are_stakes_of, is_divided }
import ./outline { QuestionId }
import ./plan { Plan }
import ./verdicts { Outcome, is_judged }

pub type Analysis {
  pub readonly plan: Plan,
  pub readonly stakes: List<Stake>,
  pub readonly outcomes: List<Outcome>,
}
  claim are_stakes_of(@plan.outline, @plan.start, @stakes) and is_divided(@plan.start, @stakes)
  claim @stakes == allowances.stakes_of(@plan.outline, @plan.start)
  claim @outcomes.size == @plan.sets.size
  claim every outcome in @outcomes { is_judged(@plan.start, @stakes, outcome) }

  // Each question is judged by its own p-value.
  claim every set_index, outcome in @outcomes {
    every at, question in @plan.outline.questions {
      outcome.p_values.get(at) == some(@plan.sets[set_index].p_values.get(question.id))
    }
  }

// A conclusion that an edit has won or lost: the question at `at`, in the set at `set_index`.
pub data Change { set_index: Size, at: Size, is_gained: Bool }

pub fn Analysis.new(take plan: Plan) -> Analysis {
  stakes = allowances.stakes_of(plan.outline, plan.start)
  var outcomes = List<Outcome>()
  for set in plan.sets {
    outcomes.push(verdicts.judge(plan.start, stakes, set.in_order(plan.outline)))
  }

  Analysis { plan, stakes, outcomes }
}

// Compares the questions that both plans have. If a set has come or gone, the rest can't be
// paired up, but nor has that edit changed them.
pub fn Analysis.changes_since(self, earlier: Analysis) -> List<Change> {
  if @outcomes.size != earlier.outcomes.size { return [] }

  var earlier_places = Map<QuestionId, Size>(), changes = List<Change>()
  for at, question in earlier.plan.outline.questions { earlier_places[question.id] = at }
  for set_index, outcome in @outcomes {
    for at, question in @plan.outline.questions {
      was_at = earlier_places.get(question.id) else continue
      passes = outcome.verdicts[at] == :passed
      passed = earlier.outcomes[set_index].verdicts[was_at] == :passed
      if passes != passed { changes.push(Change { set_index, at, is_gained: passes }) }
    }
  }

  changes
}
