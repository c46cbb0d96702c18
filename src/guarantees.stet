// Proves what a user relies on when allowances are handed on, for any plan and any set of p-values.
// Nothing here runs.
part of analysis

pub spec fn trial_of(analysis: Analysis, set_index: Size) -> Trial {
  require set_index < analysis.outcomes.size

  Trial {
    start: analysis.plan.start,
    stakes: analysis.stakes,
    p_values: analysis.outcomes[set_index].p_values,
  }
}

pub spec fn passes_of(analysis: Analysis, set_index: Size) -> [Bool] {
  require set_index < analysis.outcomes.size
  claim result == analysis.outcomes[set_index].passed_in.map(entry => entry is not none)

  analysis.outcomes[set_index].verdicts.map(verdict => verdict == :passed)
}

// Testing the questions one at a time, in any order, until none can pass, passes the same ones as
// the rounds do.
pub proof fn order_of_testing_changes_nothing(analysis: Analysis, set_index: Size, order: [Int]) {
  require set_index < analysis.outcomes.size

  spec trial = trial_of(analysis, set_index)

  require trial.is_over(trial.passed_in_turn(order))

  claim trial.passed_in_turn(order) == passes_of(analysis, set_index)

  rounds.turns_lead_to_any_end(trial, order, passes_of(analysis, set_index))
  prove every at, entry in analysis.outcomes[set_index].passed_in {
    entry is none or trial.passed_in_turn(order)[at]
  } by {
    if entry is some(round) {
      rounds.rounds_lead_to_any_end(trial, round + 1, trial.passed_in_turn(order))
    }
  }
}

// Whether two plans have the same starting allowance, tree and parts. Their rules may differ.
pub spec fn is_divided_alike(first: Analysis, second: Analysis) -> Bool {
  first.plan.start == second.plan.start
    and first.plan.outline.depths == second.plan.outline.depths
    and every at, question in first.plan.outline.questions {
      question.parts == second.plan.outline.questions[at].parts
    }
}

// Whatever passes with keep throughout passes under any rules.
pub proof fn handing_on_costs_no_conclusion(
  kept: Analysis,
  ruled: Analysis,
  set_index: Size,
  at: Size,
) {
  require is_divided_alike(kept, ruled) and kept.plan.outline.top_level_rule == :keep
  require every question in kept.plan.outline.questions { question.children_rule == :keep }
  require set_index < kept.outcomes.size
    and set_index < ruled.outcomes.size
    and at < kept.stakes.size
  require kept.outcomes[set_index].p_values == ruled.outcomes[set_index].p_values
  require kept.outcomes[set_index].verdicts[at] == :passed
  decreases at
  claim ruled.outcomes[set_index].verdicts[at] == :passed

  // It passed at the Allowance column's figure, which is the same in both plans.
  prove every each, stake in kept.stakes { stake.rule == :keep } by {
    prove has_its_stake(kept.plan.outline, kept.plan.start, kept.stakes, each)
  }

  rounds.kept_passes_are_within_column(
    trial_of(kept, set_index),
    kept.outcomes[set_index].passed_in,
    at,
  )
  rules_leave_the_column_alone(kept, ruled, at)
  if kept.outcomes[set_index].p_values[at] is some(p_value) {
    ratios.order_is_transitive(
      p_value.ratio(),
      kept.stakes[at].allowance.ratio(),
      ruled.stakes[at].allowance.ratio(),
    )
  }

  rounds.passes_are_reached(trial_of(kept, set_index), kept.outcomes[set_index].passed_in, at)
  if kept.stakes[at].parent is some(parent) {
    handing_on_costs_no_conclusion(kept, ruled, set_index, parent)
  }

  if not passes_of(ruled, set_index)[at] {
    rounds.column_is_enough(trial_of(ruled, set_index), passes_of(ruled, set_index), at)
  }
}

// No rule changes the Allowance column.
pub proof fn rules_leave_the_column_alone(first: Analysis, second: Analysis, at: Size) {
  require is_divided_alike(first, second) and at < first.stakes.size
  decreases at

  spec other = second.stakes[at]
  claim first.stakes[at].parent == other.parent
  claim first.stakes[at].allowance.equals(other.allowance.top(), other.allowance.bottom())

  prove every each, stake in first.stakes {
    stake.parent == second.stakes[each].parent and stake.parts == second.stakes[each].parts
  } by {
    prove has_its_stake(first.plan.outline, first.plan.start, first.stakes, each)
    prove has_its_stake(second.plan.outline, second.plan.start, second.stakes, each)
  }

  whole = parts_in_family(first.stakes, other.parent)
  prove whole == parts_in_family(second.stakes, other.parent) and whole > 0
  if other.parent is some(parent) { rules_leave_the_column_alone(first, second, parent) }
  portion = Ratio { top: other.parts, bottom: whole }
  ratios.portions_are_equal(
    first.stakes[at].allowance,
    source_for(first.plan.start, first.stakes, at),
    portion,
    other.allowance,
    source_for(second.plan.start, second.stakes, at),
    portion,
  )
}

// A branch is finished exactly when its question and all beneath it in the outline have passed.
pub proof fn finished_means_all_have_passed(analysis: Analysis, has_passed: [Bool], at: Size) {
  require has_passed.size == analysis.stakes.size and at < has_passed.size
  decreases has_passed.size - at

  spec tree = analysis.plan.outline
  claim is_finished(analysis.stakes, has_passed, at)
    == (has_passed[at]
      and every inner, passed in has_passed { passed or not tree.is_beneath(inner, at) })

  if is_finished(analysis.stakes, has_passed, at) {
    prove every inner, passed in has_passed { passed or not tree.is_beneath(inner, at) } by {
      if tree.is_beneath(inner, at) { all_beneath_are_finished(analysis, has_passed, at, inner) }
    }
  } else if has_passed[at] {
    prove every child in at + 1..has_passed.size {
      if analysis.stakes[child].parent == at
          and not is_finished(analysis.stakes, has_passed, child) {
        any inner, passed in has_passed { not passed and tree.is_beneath(inner, at) }
      }
    } by {
      finished_means_all_have_passed(analysis, has_passed, child)
    }
  }
}

proof fn all_beneath_are_finished(analysis: Analysis, has_passed: [Bool], outer: Int, inner: Int) {
  require is_finished(analysis.stakes, has_passed, outer)
  require analysis.plan.outline.is_beneath(inner, outer)
  decreases inner
  claim is_finished(analysis.stakes, has_passed, inner)

  prove has_its_stake(analysis.plan.outline, analysis.plan.start, analysis.stakes, inner)

  if analysis.stakes[inner].parent is some(parent) and parent != outer {
    all_beneath_are_finished(analysis, has_passed, outer, parent)
  }
}

// An explanation goes by the round in which its question passed, or else by the last, and the
// allowance of that moment is what decided the verdict.
pub proof fn explanations_go_by_the_deciding_round(
  analysis: Analysis,
  set_index: Size,
  at: Size,
  moment: [Bool],
) {
  require set_index < analysis.outcomes.size and at < analysis.stakes.size

  spec trial = trial_of(analysis, set_index)
  spec outcome = analysis.outcomes[set_index]

  require outcome.moment_of(at) == moment

  claim moment
    == if outcome.passed_in[at] is some(round) {
      trial.passed_after(round)
    } else {
      passes_of(analysis, set_index)
    }

  claim trial.can_pass(moment, at) == (outcome.verdicts[at] == :passed)

  if outcome.passed_in[at] is some(round) {
    prove every other, passed in moment { passed == trial.passed_after(round)[other] } by {
      rounds.record_gives_each_round(trial, outcome.passed_in, round, other)
    }

    prove moment == trial.passed_after(round)
  }
}
