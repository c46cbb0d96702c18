// A plan together with all that follows from it. The screen and the procedure read only this, and
// its claims keep it from going stale.
import ./allowances { Share, is_shared_out }
import ./notation { Probability }
import ./outline { QuestionId }
import ./plan { Plan }
import ./verdicts { Verdict, is_judged }

// What happens in one scenario. Both lists are in the outline's order.
pub data Outcome { p_values: List<Probability?>, verdicts: List<Verdict> }

pub type Analysis {
  pub readonly plan: Plan,
  pub readonly shares: List<Share>,
  pub readonly outcomes: List<Outcome>,
}
  claim is_shared_out(@plan.outline, @plan.start, @shares)
  claim @outcomes.size == @plan.scenarios.size
  claim every outcome in @outcomes { is_judged(@shares, outcome.p_values, outcome.verdicts) }

  // Each question is judged by its own p-value.
  claim every set, outcome in @outcomes {
    every at, question in @plan.outline.questions {
      outcome.p_values.get(at) == some(@plan.scenarios[set].p_values.get(question.id))
    }
  }

// A conclusion that an edit has won or lost: the question at `at`, in the scenario at `set`.
pub data Change { set: Size, at: Size, is_gained: Bool }

pub fn Analysis.new(take plan: Plan) -> Analysis {
  shares = allowances.share_out(plan.outline, plan.start)
  var outcomes = List<Outcome>()
  for scenario in plan.scenarios {
    p_values = scenario.in_order(plan.outline)
    outcomes.push(Outcome { verdicts: verdicts.judge(shares, p_values), p_values })
  }

  Analysis { plan, shares, outcomes }
}

pub fn Outcome.pass_count(self) -> Size { @verdicts.count(verdict => verdict == :passed) }

// Compares the questions that both plans have. If a scenario has come or gone, the rest can't be
// paired up, but nor has that edit changed them.
pub fn Analysis.changes_since(self, earlier: Analysis) -> List<Change> {
  if @outcomes.size != earlier.outcomes.size { return [] }

  var earlier_places = Map<QuestionId, Size>(), changes = List<Change>()
  for at, question in earlier.plan.outline.questions { earlier_places[question.id] = at }
  for set, outcome in @outcomes {
    for at, question in @plan.outline.questions {
      was_at = earlier_places.get(question.id) else continue
      passes = outcome.verdicts[at] == :passed
      passed = earlier.outcomes[set].verdicts[was_at] == :passed
      if passes != passed { changes.push(Change { set, at, is_gained: passes }) }
    }
  }

  changes
}
