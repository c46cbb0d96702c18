// Lemmas about plain fractions.
import /src/fraction { Fraction, Ratio }

pub proof fn order_is_transitive(low: Ratio, middle: Ratio, high: Ratio) {
  require low.bottom > 0 and middle.bottom > 0 and high.bottom > 0
  require low.is_at_most(middle) and middle.is_at_most(high)
  claim low.is_at_most(high)
}

// A portion of one source is the same portion of an equal one.
pub proof fn same_portion(portion: Ratio, source: Ratio, equal: Ratio, parts: Int, whole: Int) {
  require source.bottom > 0 and source.equals(equal.top, equal.bottom)
  require portion.equals(source.top * parts, source.bottom * whole)
  claim portion.equals(equal.top * parts, equal.bottom * whole)
}

// Equal portions of equal sources are equal.
pub proof fn portions_are_equal(
  first: Fraction,
  first_source: Fraction,
  first_portion: Ratio,
  second: Fraction,
  second_source: Fraction,
  second_portion: Ratio,
) {
  spec one = first_source.ratio().times(first_portion)
  spec other = second_source.ratio().times(second_portion)

  require first_portion.bottom > 0 and second_portion.bottom > 0
  require first.equals(one.top, one.bottom) and second.equals(other.top, other.bottom)
  require first_source.equals(second_source.top(), second_source.bottom())
  require first_portion.equals(second_portion.top, second_portion.bottom)

  claim first.equals(second.top(), second.bottom())

  prove one.equals(other.top, other.bottom)
}

pub proof fn divisor_cancels(
  top: Int,
  bottom: Int,
  other_top: Int,
  other_bottom: Int,
  divisor: Int,
) {
  require divisor > 0 and top * divisor * other_bottom == other_top * bottom * divisor
  claim top * other_bottom == other_top * bottom
}

// Over a common denominator, a portion's numerator is its parts / whole of its source's.
pub proof fn portion_in_units(
  source: Ratio,
  source_units: Int,
  portion: Ratio,
  units: Int,
  denominator: Int,
  whole: Int,
) {
  require source.bottom > 0 and portion.bottom > 0 and (portion.top == 0 or portion.bottom == whole)
  require source.equals(source_units, denominator)
    and source.times(portion).equals(units, denominator)
  claim whole * units == source_units * portion.top and (whole > 0 or units == 0)
}
