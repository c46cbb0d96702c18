// What a written number stands for. This is the standard that notation's reading and writing are
// proved to meet, so it mustn't share their code. Nothing here runs.
import big { power }
import ./fraction { Fraction, Ratio }

pub spec fn is_digits(text: [u8]) -> Bool {
  every byte in text { '0' <= byte <= '9' }
}

// The value of digits with an optional point, as in 0.05, .05 or 5, divided by `divisor`.
pub spec fn decimal_value(text: [u8], divisor: Int) -> Ratio? {
  (whole, after_point) = text.cut('.')
  places = after_point else []
  if whole.size + places.size == 0 or not is_digits(whole) or not is_digits(places) { return none }
  scale = power(10, places.size)
  Ratio {
    top: value_of_digits(whole, 10) * scale + value_of_digits(places, 10),
    bottom: scale * divisor,
  }
}

pub spec fn whole_value(text: [u8]) -> Int? {
  if text.size > 0 and is_digits(text) { value_of_digits(text, 10) } else { none }
}

// The value of a fraction, a percentage, a decimal with an exponent or a plain decimal.
pub spec fn written_value(text: [u8]) -> Ratio? {
  opaque

  if text.cut('/') is (above, some(below)) {
    top = try whole_value(above.trim())
    bottom = try whole_value(below.trim())
    return if bottom > 0 { Ratio { top, bottom } } else { none }
  }

  if text.last() == some('%') { return decimal_value(text[..text.size - 1].trim(), 100) }

  if text.lower_ascii().cut('e') is (mantissa, some(signed)) {
    if signed.first() != some('-') { return none }
    exponent = try whole_value(signed[1..])
    return if exponent <= 9999 { decimal_value(mantissa, power(10, exponent)) } else { none }
  }

  decimal_value(text, 1)
}

// Whether a reader's answer is exactly the value that was written, and none only if there's none.
pub spec fn is_read_as(written: Ratio?, answer: Fraction?) -> Bool {
  value = written else return answer is none
  value.bottom > 0 and answer is some(number) and number.equals(value.top, value.bottom)
}

// Whether the text, apart from any spaces around it, stands for exactly this number.
pub spec fn stands_for(text: [u8], number: Fraction) -> Bool {
  written_value(text.trim()) is some(value)
    and value.bottom > 0
    and number.equals(value.top, value.bottom)
}

pub spec fn is_probability(text: [u8]) -> Bool {
  written_value(text.trim()) is some(value) and value.top <= value.bottom
}

// Whether the text stands for exactly this number, or if not `is_exact`, for a smaller one.
pub spec fn is_cut_from(text: [u8], number: Fraction, is_exact: Bool) -> Bool {
  if is_exact { return stands_for(text, number) }
  written_value(text.trim()) is some(value)
    and value.top * number.bottom() < number.top() * value.bottom
}

// Text such as 1/20, or 1 for a whole number.
pub spec fn fraction_text(number: Fraction) -> [u8] {
  if number.bottom() == 1 {
    decimal(number.top())
  } else {
    decimal(number.top()) + "/" + decimal(number.bottom())
  }
}
