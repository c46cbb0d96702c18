// Lemmas about which questions pass.
import /src/allowances { is_divided }
import /src/handing_on { allowance_of, is_reached }
import /src/rounds { Trial }
import ./growth { leads_to }
import ./ratios

// Until something is handed on, a question is tested at the Allowance column's figure.
pub proof fn column_decides(trial: Trial, has_passed: [Bool], at: Int) {
  require is_divided(trial.start, trial.stakes) and 0 <= at < trial.stakes.size
  require growth.nothing_is_handed_on(trial.stakes, has_passed)
  claim trial.can_pass(has_passed, at)
    == (is_reached(trial.stakes[at], has_passed) and trial.is_within_column(at))

  growth.column_is_before_handing_on(trial.start, trial.stakes, has_passed, at)
}

pub proof fn kept_passes_are_within_column(trial: Trial, passed_in: [Size?], at: Int) {
  require is_divided(trial.start, trial.stakes)
    and every stake in trial.stakes { stake.rule == :keep }
  require trial.is_recorded_in(passed_in) and 0 <= at < passed_in.size and passed_in[at] is not none
  claim trial.is_within_column(at)

  if passed_in[at] is some(round) { column_decides(trial, trial.passed_after(round), at) }
}

pub proof fn downward_is_in_rounds(trial: Trial, passed_in: [Size?]) {
  require is_divided(trial.start, trial.stakes) and passed_in.size == trial.stakes.size
  require every stake in trial.stakes { stake.rule == :keep }
  require every at in 0..passed_in.size { trial.follows_parent(passed_in, at) }
  claim trial.is_recorded_in(passed_in)

  has_passed = passed_in.map(entry => entry is not none)
  prove every at, passed in has_passed { passed or not trial.can_pass(has_passed, at) } by {
    column_decides(trial, has_passed, at)
  }

  prove every at, entry in passed_in {
    if entry is some(round) {
      not trial.passed_after(round)[at] and trial.passed_after(round + 1)[at]
    }
  } by {
    if entry is some(its_round) {
      downward_after(trial, passed_in, its_round)
      downward_after(trial, passed_in, its_round + 1)
    }
  }
}

proof fn downward_after(trial: Trial, passed_in: [Size?], count: Int) {
  require is_divided(trial.start, trial.stakes) and passed_in.size == trial.stakes.size
  require every stake in trial.stakes { stake.rule == :keep }
  require every at in 0..passed_in.size { trial.follows_parent(passed_in, at) }
  decreases count
  claim every at, entry in passed_in {
    trial.passed_after(count)[at] == (entry is some(round) and round < count)
  }

  if count > 0 {
    downward_after(trial, passed_in, count - 1)
    prove every at, entry in passed_in {
      trial.passed_after(count)[at] == (entry is some(round) and round < count)
    } by {
      column_decides(trial, trial.passed_after(count - 1), at)
    }
  }
}

// A question that could pass at one moment still can at any later one.
pub proof fn chance_is_kept(trial: Trial, earlier: [Bool], later: [Bool], at: Int) {
  require leads_to(earlier, later) and trial.can_pass(earlier, at) and later.get(at) == some(false)
  claim trial.can_pass(later, at)

  growth.allowance_grows(trial.start, trial.stakes, earlier, later, at)
}

// A question that's been reached never holds less than the Allowance column's figure.
pub proof fn column_is_enough(trial: Trial, has_passed: [Bool], at: Int) {
  require is_divided(trial.start, trial.stakes) and trial.is_within_column(at)
  require has_passed.size == trial.stakes.size and not has_passed[at]
  require is_reached(trial.stakes[at], has_passed)
  claim trial.can_pass(has_passed, at)

  growth.column_is_before_handing_on(trial.start, trial.stakes, trial.passed_after(0), at)
  growth.allowance_grows(trial.start, trial.stakes, trial.passed_after(0), has_passed, at)
  column = trial.stakes[at].allowance.ratio()
  first = allowance_of(trial.start, trial.stakes, trial.passed_after(0), at)
  held = allowance_of(trial.start, trial.stakes, has_passed, at)
  ratios.order_is_transitive(column, first, held)
}

// Wherever testing can end, all that the rounds pass has passed.
pub proof fn rounds_lead_to_any_end(trial: Trial, count: Int, end: [Bool]) {
  require trial.is_over(end)
  decreases count
  claim leads_to(trial.passed_after(count), end)

  if count > 0 {
    rounds_lead_to_any_end(trial, count - 1, end)
    before = trial.passed_after(count - 1)
    prove every at in 0..end.size {
      if trial.can_pass(before, at) { end[at] }
    } by {
      if not end[at] { chance_is_kept(trial, before, end, at) }
    }
  }
}

// Only a question that an allowance has reached can pass.
pub proof fn passes_are_reached(trial: Trial, passed_in: [Size?], at: Int) {
  require trial.is_recorded_in(passed_in) and 0 <= at < passed_in.size and passed_in[at] is not none
  claim is_reached(trial.stakes[at], passed_in.map(entry => entry is not none))

  if passed_in[at] is some(round) {
    rounds_lead_to_any_end(trial, round, passed_in.map(entry => entry is not none))
  }
}

// Wherever testing can end, all that passes in any order has passed.
pub proof fn turns_lead_to_any_end(trial: Trial, order: [Int], end: [Bool]) {
  require trial.is_over(end)
  decreases order.size
  claim leads_to(trial.passed_in_turn(order), end)

  if order.last() is some(last) {
    turns_lead_to_any_end(trial, order[..order.size - 1], end)
    before = trial.passed_in_turn(order[..order.size - 1])
    if trial.can_pass(before, last) and not end[last] { chance_is_kept(trial, before, end, last) }
  }
}

proof fn passes_are_kept(trial: Trial, earlier: Int, later: Int, at: Int) {
  require earlier <= later and 0 <= at < trial.stakes.size and trial.passed_after(earlier)[at]
  decreases later - earlier
  claim trial.passed_after(later)[at]

  if earlier < later { passes_are_kept(trial, earlier, later - 1, at) }
}

// The record of the rounds gives the moment at which any of them began.
pub proof fn record_gives_each_round(trial: Trial, passed_in: [Size?], count: Int, at: Int) {
  require trial.is_recorded_in(passed_in) and 0 <= at < passed_in.size
  claim trial.passed_after(count)[at] == (passed_in[at] is some(round) and round < count)

  rounds_lead_to_any_end(trial, count, passed_in.map(entry => entry is not none))
  if passed_in[at] is some(round) {
    if round >= count and trial.passed_after(count)[at] { passes_are_kept(trial, count, round, at) }
  }
}
