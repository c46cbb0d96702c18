// Adds allowances up exactly, and shows that any of them have a common denominator. Nothing here
// runs.
import ./allowances { Share }
import ./fraction { Fraction, Ratio }

// The sum of the allowances that are counted, among the first `count`.
pub spec fn total_of(shares: [Share], is_counted: [Bool], count: Int) -> Ratio {
  require 0 <= count <= shares.size and is_counted.size == shares.size
  decreases count
  claim result.bottom > 0

  if count == 0 { return Ratio { top: 0, bottom: 1 } }
  rest = total_of(shares, is_counted, count - 1)
  if not is_counted[count - 1] { return rest }
  last = shares[count - 1].allowance
  Ratio {
    top: rest.top * last.bottom() + last.top() * rest.bottom,
    bottom: rest.bottom * last.bottom(),
  }
}

// Whether the allowances that are counted total no more than `limit`.
pub spec fn total_is_within(shares: [Share], is_counted: [Bool], limit: Fraction) -> Bool {
  if is_counted.size != shares.size { return false }
  total = total_of(shares, is_counted, shares.size)
  total.top * limit.bottom() <= limit.top() * total.bottom
}

// `start_units` and `units` are numerators over `denominator`.
pub spec data InUnits { denominator: Int, start_units: Int, units: List<Int> }

// Puts the starting allowance and the first `count` shares over the product of their denominators.
pub spec fn in_units(start: Fraction, shares: [Share], count: Int) -> InUnits {
  opaque

  require 0 <= count <= shares.size
  decreases count
  claim result.denominator > 0 and start.equals(result.start_units, result.denominator)
  claim result.units.size == count
  claim every at in 0..count {
    shares[at].allowance.equals(result.units[at], result.denominator)
  }

  if count == 0 {
    return InUnits { denominator: start.bottom(), start_units: start.top(), units: [] }
  }

  rest = in_units(start, shares, count - 1)
  last = shares[count - 1].allowance
  InUnits {
    denominator: rest.denominator * last.bottom(),
    start_units: rest.start_units * last.bottom(),
    units: rest.units.map(units => units * last.bottom()) + [last.top() * rest.denominator],
  }
}

// Over a common denominator, adding the numerators adds the fractions.
pub proof fn units_add_up(
  shares: [Share],
  is_counted: [Bool],
  denominator: Int,
  units: [Int],
  count: Int,
) {
  require 0 <= count <= shares.size and is_counted.size == shares.size and units.size == shares.size
  require every at, share in shares { share.allowance.equals(units[at], denominator) }
  decreases count

  spec total = total_of(shares, is_counted, count)
  claim total.top * denominator
    == range_list(0, count).sum(at => if is_counted[at] { units[at] } else { 0 }) * total.bottom

  if count > 0 {
    units_add_up(shares, is_counted, denominator, units, count - 1)
  }
}
