// What allowances add up to, exactly, for the claims about the budget. Nothing here runs.
import ./fraction { Fraction, Ratio }

pub spec fn are_fractions(amounts: [Ratio]) -> Bool {
  every amount in amounts { amount.top >= 0 and amount.bottom > 0 }
}

// The sum of the allowances that are counted, among the first `count`.
pub spec fn total_of(amounts: [Ratio], is_counted: [Bool], count: Int) -> Ratio {
  require 0 <= count <= amounts.size and is_counted.size == amounts.size and are_fractions(amounts)
  decreases count
  claim result.bottom > 0

  if count == 0 { return Ratio { top: 0, bottom: 1 } }
  rest = total_of(amounts, is_counted, count - 1)
  if not is_counted[count - 1] { return rest }
  last = amounts[count - 1]
  Ratio { top: rest.top * last.bottom + last.top * rest.bottom, bottom: rest.bottom * last.bottom }
}

// Whether the allowances that are counted total no more than `limit`.
pub spec fn total_is_within(amounts: [Ratio], is_counted: [Bool], limit: Fraction) -> Bool {
  if is_counted.size != amounts.size or not are_fractions(amounts) { return false }
  total = total_of(amounts, is_counted, amounts.size)
  total.top * limit.bottom() <= limit.top() * total.bottom
}
