// Lemmas about which questions an allowance has reached, and which branches are finished.
import /src/allowances { Stake, has_its_stake }
import /src/analysis { Analysis }
import /src/fraction { Fraction }
import /src/handing_on { is_finished }
import /src/rounds { Trial }
import /src/verdicts { Outcome, is_judged }
import ./passing

// A question is blocked exactly when no allowance has reached it, so one that passes was reached.
pub proof fn blocked_means_unreached(start: Fraction, stakes: [Stake], outcome: Outcome) {
  require is_judged(start, stakes, outcome)

  spec has_passed = outcome.verdicts.map(verdict => verdict == :passed)
  claim every at, stake in stakes {
    handing_on.is_reached(stake, has_passed) == (outcome.verdicts[at] != :blocked)
  } by {
    if outcome.passed_in[at] is not none {
      passing.passes_are_reached(
        Trial { start, stakes, p_values: outcome.p_values },
        outcome.passed_in,
        at,
      )
    }
  }
}

pub proof fn all_beneath_are_finished(
  analysis: Analysis,
  has_passed: [Bool],
  outer: Int,
  inner: Int,
) {
  require is_finished(analysis.stakes, has_passed, outer)
  require analysis.plan.outline.is_beneath(inner, outer)
  decreases inner
  claim is_finished(analysis.stakes, has_passed, inner)

  prove has_its_stake(analysis.plan.outline, analysis.plan.start, analysis.stakes, inner)

  if analysis.stakes[inner].parent is some(parent) and parent != outer {
    all_beneath_are_finished(analysis, has_passed, outer, parent)
  }
}
