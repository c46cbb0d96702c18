// Decides which questions pass, for one imagined set of p-values.
import ./allowances { Share, has_its_share, is_shared_out }
import ./budget { is_reached }
import ./fraction { Fraction }
import ./notation { Probability }
import ./outline { Outline }

// `no_p_value` is a question that holds an allowance and has nothing to compare with it. `blocked`
// is one that holds none, since a question above it didn't pass.
pub type Verdict = passed | failed | no_p_value | blocked

pub spec fn is_within(p_value: Fraction, allowance: Fraction) -> Bool {
  p_value.top() * allowance.bottom() <= allowance.top() * p_value.bottom()
}

// The verdict that a question deserves, given the verdict on its parent.
pub spec fn deserved(share: Share, p_value: Probability?, verdicts: [Verdict]) -> Verdict {
  if share.parent is some(parent) and verdicts.get(parent) != some(:passed) { return :blocked }
  value = p_value else return :no_p_value
  if is_within(value, share.allowance) { :passed } else { :failed }
}

pub spec fn is_judged(shares: [Share], p_values: [Probability?], verdicts: [Verdict]) -> Bool {
  verdicts.size == shares.size
    and p_values.size == shares.size
    and every at, share in shares { verdicts[at] == deserved(share, p_values[at], verdicts) }
}

// Returns each question's verdict. All three lists are in the outline's order.
pub fn judge(shares: [Share], p_values: [Probability?]) -> List<Verdict> {
  require p_values.size == shares.size
  claim is_judged(shares, p_values, result)

  var verdicts = List<Verdict>()
  for at, share in shares {
    invariant verdicts.size == at
    invariant every done in 0..at {
      (shares[done].parent else -1) < done
        and verdicts[done] == deserved(shares[done], p_values[done], verdicts)
    }

    is_blocked = share.parent is some(parent) and verdicts[parent] != :passed
    verdicts.push(if is_blocked { :blocked } else { compare(p_values[at], share.allowance) })
  }

  verdicts
}

fn compare(p_value: Probability?, allowance: Fraction) -> Verdict {
  value = p_value else return :no_p_value
  if value.is_at_most(allowance) { :passed } else { :failed }
}

// No conclusion is drawn beneath a question that didn't pass, however far down it is.
pub proof fn nothing_passes_beneath_a_failure(
  outline: Outline,
  start: Fraction,
  shares: [Share],
  p_values: [Probability?],
  verdicts: [Verdict],
  outer: Int,
  inner: Int,
) {
  require is_shared_out(outline, start, shares) and is_judged(shares, p_values, verdicts)
  require outline.is_beneath(inner, outer) and verdicts[outer] != :passed
  decreases inner
  claim verdicts[inner] == :blocked

  if shares[inner].parent is some(parent) and parent != outer {
    nothing_passes_beneath_a_failure(outline, start, shares, p_values, verdicts, outer, parent)
  }
}

// Only a question that an allowance has reached can pass. So the questions that pass are a moment
// of a trial, as `budget.in_play_is_within_start` requires.
pub proof fn passing_keeps_to_the_budget(
  shares: [Share],
  p_values: [Probability?],
  verdicts: [Verdict],
) {
  require is_judged(shares, p_values, verdicts)

  spec has_passed = verdicts.map(verdict => verdict == :passed)
  claim every at, share in shares { is_reached(share, has_passed) == (verdicts[at] != :blocked) }
}
