// The theorems that README.md promises, under its headings. Its other promises are claims on the
// functions and types that keep them. Any `proof fn` outside this file is only a lemma.
//
// Nothing here runs. It's a part of analysis so that the program includes it, and a release has to
// prove it.
part of analysis

import ./allowances { has_its_stake, is_tree, parts_in_family, source_for }
import ./fraction { Fraction, Ratio }
import ./handing_on { amounts_at, is_finished, is_reached }
import ./lemmas/branches
import ./lemmas/budget
import ./lemmas/passing
import ./lemmas/ratios
import ./outline { Outline }
import ./procedure
import ./rounds { Trial }
import ./totals { total_is_within }

// ---- Terms ----

pub spec fn trial_of(analysis: Analysis, set_index: Size) -> Trial {
  require set_index < analysis.outcomes.size

  Trial {
    start: analysis.plan.start,
    stakes: analysis.stakes,
    p_values: analysis.outcomes[set_index].p_values,
  }
}

pub spec fn passes_of(analysis: Analysis, set_index: Size) -> [Bool] {
  require set_index < analysis.outcomes.size
  claim result == analysis.outcomes[set_index].passed_in.map(entry => entry is not none)

  analysis.outcomes[set_index].verdicts.map(verdict => verdict == :passed)
}

// Whether two plans have the same starting allowance, tree and parts. Their rules may differ.
pub spec fn is_divided_alike(first: Analysis, second: Analysis) -> Bool {
  first.plan.start == second.plan.start
    and first.plan.outline.depths == second.plan.outline.depths
    and every at, question in first.plan.outline.questions {
      question.parts == second.plan.outline.questions[at].parts
    }
}

// Whether a question is left holding an allowance once a set has been judged. One that passes only
// hands its allowance down if it has children. What it has handed to a sibling counts as theirs.
pub spec fn Analysis.is_left_holding(self, outcome: Outcome, at: Int) -> Bool {
  has_children = any stake in @stakes { stake.parent == at }
  outcome.verdicts.get(at) is some(verdict)
    and verdict != :blocked
    and not (verdict == :passed and has_children)
}

// ---- Allowances ----

// No rule changes the Allowance column.
pub proof fn rules_leave_the_column_alone(first: Analysis, second: Analysis, at: Size) {
  require is_divided_alike(first, second) and at < first.stakes.size
  decreases at

  spec other = second.stakes[at]
  claim first.stakes[at].parent == other.parent
  claim first.stakes[at].allowance.equals(other.allowance.top(), other.allowance.bottom())

  prove every each, stake in first.stakes {
    stake.parent == second.stakes[each].parent and stake.parts == second.stakes[each].parts
  } by {
    prove has_its_stake(first.plan.outline, first.plan.start, first.stakes, each)
    prove has_its_stake(second.plan.outline, second.plan.start, second.stakes, each)
  }

  whole = parts_in_family(first.stakes, other.parent)
  prove whole == parts_in_family(second.stakes, other.parent) and whole > 0
  if other.parent is some(parent) { rules_leave_the_column_alone(first, second, parent) }
  portion = Ratio { top: other.parts, bottom: whole }
  ratios.portions_are_equal(
    first.stakes[at].allowance,
    source_for(first.plan.start, first.stakes, at),
    portion,
    other.allowance,
    source_for(second.plan.start, second.stakes, at),
    portion,
  )
}

// ---- The budget ----

// `has_passed` is any moment of any trial, under any rules, in whatever order its questions are
// tested. An allowance is in play if it has reached its question, which hasn't yet handed it down.
// That includes the allowances of the questions that have failed. `is_counted` may pick any of
// those in play, or all of them.
pub proof fn in_play_is_within_start(
  start: Fraction,
  stakes: [Stake],
  has_passed: [Bool],
  has_handed_down: [Bool],
  is_counted: [Bool],
) {
  require is_tree(stakes)
  require has_handed_down.size == stakes.size and is_counted.size == stakes.size
  require every at, stake in stakes {
    if has_handed_down[at] { is_reached(stake, has_handed_down) }
  }

  require every at, stake in stakes {
    if is_counted[at] {
      is_reached(stake, has_handed_down) and not has_handed_down[at]
    }
  }

  spec amounts = amounts_at(start, stakes, has_passed)
  claim total_is_within(amounts, is_counted, start)

  common = budget.in_units(start, amounts, stakes.size)
  budget.units_in_play_are_within_start(
    start, stakes, has_passed, has_handed_down, common.denominator, common.start_units,
    common.units,
  )
  budget.units_add_up(amounts, is_counted, common.denominator, common.units, stakes.size)
  counted = range_list(0, stakes.size).sum(at => if is_counted[at] { common.units[at] } else { 0 })
  prove every at in 0..stakes.size { common.units[at] >= 0 }
  prove counted <= common.start_units
}

// In every set of every plan, the allowances that are left in play total no more than the start.
pub proof fn each_set_keeps_to_the_budget(analysis: Analysis, set_index: Size, is_counted: [Bool]) {
  require set_index < analysis.outcomes.size and is_counted.size == analysis.stakes.size
  require every at, counts in is_counted {
    counts == analysis.is_left_holding(analysis.outcomes[set_index], at)
  }

  spec has_passed = analysis.outcomes[set_index].verdicts.map(verdict => verdict == :passed)
  spec start = analysis.plan.start
  claim total_is_within(amounts_at(start, analysis.stakes, has_passed), is_counted, start)

  branches.blocked_means_unreached(start, analysis.stakes, analysis.outcomes[set_index])
  has_handed_down = range_list(0, is_counted.size).map(at => has_passed[at] and not is_counted[at])
  in_play_is_within_start(start, analysis.stakes, has_passed, has_handed_down, is_counted)
}

// This is why the budget matters. A trial's first false positive is at a question with no real
// effect and none such above it. Whichever questions those are, and whatever else has passed and
// handed its allowance on, theirs total no more than the start. At the moment when nothing has
// passed, those are the Allowance column's figures.
pub proof fn separate_branches_keep_to_the_budget(
  analysis: Analysis,
  has_passed: [Bool],
  is_chosen: [Bool],
) {
  require is_chosen.size == analysis.stakes.size
  require every outer in 0..is_chosen.size {
    every inner in 0..is_chosen.size {
      if is_chosen[outer] and is_chosen[inner] {
        not analysis.plan.outline.is_beneath(inner, outer)
      }
    }
  }

  spec start = analysis.plan.start
  claim total_is_within(amounts_at(start, analysis.stakes, has_passed), is_chosen, start)

  // They're all in play once every question above one of them has handed its allowance down.
  tree = analysis.plan.outline
  places = range_list(0, is_chosen.size)
  has_handed_down = places.map(outer => any inner in 0..is_chosen.size {
    is_chosen[inner] and tree.is_beneath(inner, outer)
  })

  in_play_is_within_start(start, analysis.stakes, has_passed, has_handed_down, is_chosen)
}

// ---- Verdicts ----

// No conclusion is drawn beneath a question that didn't pass, however far down it is.
pub proof fn nothing_passes_beneath_a_failure(
  outline: Outline,
  start: Fraction,
  stakes: [Stake],
  outcome: Outcome,
  outer: Int,
  inner: Int,
) {
  require are_stakes_of(outline, start, stakes) and is_judged(start, stakes, outcome)
  require outline.is_beneath(inner, outer) and outcome.verdicts[outer] != :passed
  decreases inner
  claim outcome.verdicts[inner] == :blocked

  branches.blocked_means_unreached(start, stakes, outcome)
  if stakes[inner].parent is some(parent) and parent != outer {
    nothing_passes_beneath_a_failure(outline, start, stakes, outcome, outer, parent)
  }
}

// An explanation goes by the round in which its question passed, or else by the last, and the
// allowance of that moment is what decided the verdict.
pub proof fn explanations_go_by_the_deciding_round(
  analysis: Analysis,
  set_index: Size,
  at: Size,
  moment: [Bool],
) {
  require set_index < analysis.outcomes.size and at < analysis.stakes.size

  spec trial = trial_of(analysis, set_index)
  spec outcome = analysis.outcomes[set_index]

  require outcome.moment_of(at) == moment

  claim moment
    == if outcome.passed_in[at] is some(round) {
      trial.passed_after(round)
    } else {
      passes_of(analysis, set_index)
    }

  claim trial.can_pass(moment, at) == (outcome.verdicts[at] == :passed)

  if outcome.passed_in[at] is some(round) {
    prove every other, passed in moment { passed == trial.passed_after(round)[other] } by {
      passing.record_gives_each_round(trial, outcome.passed_in, round, other)
    }

    prove moment == trial.passed_after(round)
  }
}

// ---- Handing on ----

// A branch is finished exactly when its question and all beneath it in the outline have passed.
pub proof fn finished_means_all_have_passed(analysis: Analysis, has_passed: [Bool], at: Size) {
  require has_passed.size == analysis.stakes.size and at < has_passed.size
  decreases has_passed.size - at

  spec tree = analysis.plan.outline
  claim is_finished(analysis.stakes, has_passed, at)
    == (has_passed[at]
      and every inner, passed in has_passed { passed or not tree.is_beneath(inner, at) })

  if is_finished(analysis.stakes, has_passed, at) {
    prove every inner, passed in has_passed { passed or not tree.is_beneath(inner, at) } by {
      if tree.is_beneath(inner, at) {
        branches.all_beneath_are_finished(analysis, has_passed, at, inner)
      }
    }
  } else if has_passed[at] {
    prove every child in at + 1..has_passed.size {
      if analysis.stakes[child].parent == at
          and not is_finished(analysis.stakes, has_passed, child) {
        any inner, passed in has_passed { not passed and tree.is_beneath(inner, at) }
      }
    } by {
      finished_means_all_have_passed(analysis, has_passed, child)
    }
  }
}

// Whatever passes with keep throughout passes under any rules.
pub proof fn handing_on_costs_no_conclusion(
  kept: Analysis,
  ruled: Analysis,
  set_index: Size,
  at: Size,
) {
  require is_divided_alike(kept, ruled) and kept.plan.outline.top_level_rule == :keep
  require every question in kept.plan.outline.questions { question.children_rule == :keep }
  require set_index < kept.outcomes.size
    and set_index < ruled.outcomes.size
    and at < kept.stakes.size
  require kept.outcomes[set_index].p_values == ruled.outcomes[set_index].p_values
  require kept.outcomes[set_index].verdicts[at] == :passed
  decreases at
  claim ruled.outcomes[set_index].verdicts[at] == :passed

  // It passed at the Allowance column's figure, which is the same in both plans.
  prove every each, stake in kept.stakes { stake.rule == :keep } by {
    prove has_its_stake(kept.plan.outline, kept.plan.start, kept.stakes, each)
  }

  passing.kept_passes_are_within_column(
    trial_of(kept, set_index),
    kept.outcomes[set_index].passed_in,
    at,
  )
  rules_leave_the_column_alone(kept, ruled, at)
  if kept.outcomes[set_index].p_values[at] is some(p_value) {
    ratios.order_is_transitive(
      p_value.ratio(),
      kept.stakes[at].allowance.ratio(),
      ruled.stakes[at].allowance.ratio(),
    )
  }

  passing.passes_are_reached(trial_of(kept, set_index), kept.outcomes[set_index].passed_in, at)
  if kept.stakes[at].parent is some(parent) {
    handing_on_costs_no_conclusion(kept, ruled, set_index, parent)
  }

  if not passes_of(ruled, set_index)[at] {
    passing.column_is_enough(trial_of(ruled, set_index), passes_of(ruled, set_index), at)
  }
}

// Testing the questions one at a time, in any order, until none can pass, passes the same ones as
// the rounds do.
pub proof fn order_of_testing_changes_nothing(analysis: Analysis, set_index: Size, order: [Int]) {
  require set_index < analysis.outcomes.size

  spec trial = trial_of(analysis, set_index)

  require trial.is_over(trial.passed_in_turn(order))

  claim trial.passed_in_turn(order) == passes_of(analysis, set_index)

  passing.turns_lead_to_any_end(trial, order, passes_of(analysis, set_index))
  prove every at, entry in analysis.outcomes[set_index].passed_in {
    entry is none or trial.passed_in_turn(order)[at]
  } by {
    if entry is some(round) {
      passing.rounds_lead_to_any_end(trial, round + 1, trial.passed_in_turn(order))
    }
  }
}

// ---- The procedure ----

// The procedure has to be fixed before any results are seen.
pub proof fn p_values_change_nothing(first: Analysis, second: Analysis) {
  require first.plan.outline == second.plan.outline and first.plan.start == second.plan.start
  claim procedure.sentences(first) == procedure.sentences(second)
}

// ---- Edits to the tree ----

// The parent that the edits' claims speak of is the one from which a question gets its allowance.
pub proof fn parent_id_names_the_parent(outline: Outline, at: Int, parent: Int?) {
  require outline.has_parent(at, parent)
  claim outline.parent_id(at)
    == if parent is some(above) { some(outline.questions[above].id) } else { none }
}
