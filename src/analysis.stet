// A plan together with all that follows from it. The screen and the procedure read only this, and
// its claims keep it from going stale.
part guarantees

import ./allowances { Stake, has_its_stake, is_divided, are_stakes_of, parts_in_family, source_for }
import ./budget { amounts_at }
import ./fraction { Ratio }
import ./growth
import ./handing_on { is_finished }
import ./outline { QuestionId }
import ./plan { Plan }
import ./rounds { Trial }
import ./totals { total_is_within }
import ./verdicts { Outcome, is_judged }
import ./lemmas/ratios

pub type Analysis {
  pub readonly plan: Plan,
  pub readonly stakes: List<Stake>,
  pub readonly outcomes: List<Outcome>,
}
  claim are_stakes_of(@plan.outline, @plan.start, @stakes) and is_divided(@plan.start, @stakes)
  claim @stakes == allowances.stakes_of(@plan.outline, @plan.start)
  claim @outcomes.size == @plan.sets.size
  claim every outcome in @outcomes { is_judged(@plan.start, @stakes, outcome) }

  // Each question is judged by its own p-value.
  claim every set_index, outcome in @outcomes {
    every at, question in @plan.outline.questions {
      outcome.p_values.get(at) == some(@plan.sets[set_index].p_values.get(question.id))
    }
  }

// A conclusion that an edit has won or lost: the question at `at`, in the set at `set_index`.
pub data Change { set_index: Size, at: Size, is_gained: Bool }

pub fn Analysis.new(take plan: Plan) -> Analysis {
  stakes = allowances.stakes_of(plan.outline, plan.start)
  var outcomes = List<Outcome>()
  for set in plan.sets {
    outcomes.push(verdicts.judge(plan.start, stakes, set.in_order(plan.outline)))
  }

  Analysis { plan, stakes, outcomes }
}

// Compares the questions that both plans have. If a set has come or gone, the rest can't be
// paired up, but nor has that edit changed them.
pub fn Analysis.changes_since(self, earlier: Analysis) -> List<Change> {
  if @outcomes.size != earlier.outcomes.size { return [] }

  var earlier_places = Map<QuestionId, Size>(), changes = List<Change>()
  for at, question in earlier.plan.outline.questions { earlier_places[question.id] = at }
  for set_index, outcome in @outcomes {
    for at, question in @plan.outline.questions {
      was_at = earlier_places.get(question.id) else continue
      passes = outcome.verdicts[at] == :passed
      passed = earlier.outcomes[set_index].verdicts[was_at] == :passed
      if passes != passed { changes.push(Change { set_index, at, is_gained: passes }) }
    }
  }

  changes
}

// Whether a question is left holding an allowance once a set has been judged. One that passes only
// hands its allowance down if it has children. What it has handed to a sibling counts as theirs.
pub spec fn Analysis.is_left_holding(self, outcome: Outcome, at: Int) -> Bool {
  has_children = any stake in @stakes { stake.parent == at }
  outcome.verdicts.get(at) is some(verdict)
    and verdict != :blocked
    and not (verdict == :passed and has_children)
}

// In every set of every plan, the allowances that are left in play total no more than the start.
pub proof fn each_set_keeps_to_the_budget(analysis: Analysis, set_index: Size, is_counted: [Bool]) {
  require set_index < analysis.outcomes.size and is_counted.size == analysis.stakes.size
  require every at, counts in is_counted {
    counts == analysis.is_left_holding(analysis.outcomes[set_index], at)
  }

  spec has_passed = analysis.outcomes[set_index].verdicts.map(verdict => verdict == :passed)
  spec start = analysis.plan.start
  claim total_is_within(amounts_at(start, analysis.stakes, has_passed), is_counted, start)

  verdicts.blocked_means_unreached(start, analysis.stakes, analysis.outcomes[set_index])
  has_handed_down = range_list(0, is_counted.size).map(at => has_passed[at] and not is_counted[at])
  budget.in_play_is_within_start(start, analysis.stakes, has_passed, has_handed_down, is_counted)
}

// This is why the budget matters. A trial's first false positive is at a question with no real
// effect and none such above it. Whichever questions those are, and whatever else has passed and
// handed its allowance on, theirs total no more than the start. At the moment when nothing has
// passed, those are the Allowance column's figures.
pub proof fn separate_branches_keep_to_the_budget(
  analysis: Analysis,
  has_passed: [Bool],
  is_chosen: [Bool],
) {
  require is_chosen.size == analysis.stakes.size
  require every outer in 0..is_chosen.size {
    every inner in 0..is_chosen.size {
      if is_chosen[outer] and is_chosen[inner] {
        not analysis.plan.outline.is_beneath(inner, outer)
      }
    }
  }

  spec start = analysis.plan.start
  claim total_is_within(amounts_at(start, analysis.stakes, has_passed), is_chosen, start)

  // They're all in play once every question above one of them has handed its allowance down.
  tree = analysis.plan.outline
  places = range_list(0, is_chosen.size)
  has_handed_down = places.map(outer => any inner in 0..is_chosen.size {
    is_chosen[inner] and tree.is_beneath(inner, outer)
  })

  budget.in_play_is_within_start(start, analysis.stakes, has_passed, has_handed_down, is_chosen)
}
