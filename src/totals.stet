// Adds allowances up exactly, and shows that any of them have a common denominator. Nothing here
// runs.
import ./fraction { Fraction, Ratio }

pub spec fn are_fractions(amounts: [Ratio]) -> Bool {
  every amount in amounts { amount.top >= 0 and amount.bottom > 0 }
}

// The sum of the allowances that are counted, among the first `count`.
pub spec fn total_of(amounts: [Ratio], is_counted: [Bool], count: Int) -> Ratio {
  require 0 <= count <= amounts.size and is_counted.size == amounts.size and are_fractions(amounts)
  decreases count
  claim result.bottom > 0

  if count == 0 { return Ratio { top: 0, bottom: 1 } }
  rest = total_of(amounts, is_counted, count - 1)
  if not is_counted[count - 1] { return rest }
  last = amounts[count - 1]
  Ratio { top: rest.top * last.bottom + last.top * rest.bottom, bottom: rest.bottom * last.bottom }
}

// Whether the allowances that are counted total no more than `limit`.
pub spec fn total_is_within(amounts: [Ratio], is_counted: [Bool], limit: Fraction) -> Bool {
  if is_counted.size != amounts.size or not are_fractions(amounts) { return false }
  total = total_of(amounts, is_counted, amounts.size)
  total.top * limit.bottom() <= limit.top() * total.bottom
}

// `start_units` and `units` are numerators over `denominator`.
pub spec data InUnits { denominator: Int, start_units: Int, units: List<Int> }

// Puts the starting allowance and the first `count` amounts over the product of their denominators.
pub spec fn in_units(start: Fraction, amounts: [Ratio], count: Int) -> InUnits {
  opaque

  require 0 <= count <= amounts.size and are_fractions(amounts)
  decreases count
  claim result.denominator > 0 and start.equals(result.start_units, result.denominator)
  claim result.units.size == count
  claim every at in 0..count { amounts[at].equals(result.units[at], result.denominator) }

  if count == 0 {
    return InUnits { denominator: start.bottom(), start_units: start.top(), units: [] }
  }

  rest = in_units(start, amounts, count - 1)
  last = amounts[count - 1]
  InUnits {
    denominator: rest.denominator * last.bottom,
    start_units: rest.start_units * last.bottom,
    units: rest.units.map(units => units * last.bottom) + [last.top * rest.denominator],
  }
}

// Over a common denominator, adding the numerators adds the fractions.
pub proof fn units_add_up(
  amounts: [Ratio],
  is_counted: [Bool],
  denominator: Int,
  units: [Int],
  count: Int,
) {
  require 0 <= count <= amounts.size
    and is_counted.size == amounts.size
    and units.size == amounts.size
  require are_fractions(amounts)
    and every at, amount in amounts { amount.equals(units[at], denominator) }
  decreases count

  spec total = total_of(amounts, is_counted, count)
  claim total.top * denominator
    == range_list(0, count).sum(at => if is_counted[at] { units[at] } else { 0 }) * total.bottom

  if count > 0 {
    units_add_up(amounts, is_counted, denominator, units, count - 1)
  }
}
