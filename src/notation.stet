// Reads and writes probabilities as a statistician does. Reading never rounds, and writing says so
// whenever it leaves digits out.
import big { Nat, power }
import system
import ./fraction { Fraction }
import ./lemmas/writing
import ./numerals {
  decimal_value, fraction_text, is_cut_from, is_digits, is_probability, is_read_as, stands_for,
  whole_value, written_value,
}

pub type Probability = Fraction where it.numerator.compare(it.denominator) <= 0

const ten = Nat.from_u64(10)

// Without a limit, the few keys of 1e-9999999999 would ask for gigabytes of digits.
const max_exponent = 9999

// How many significant digits a short decimal has, if there's room.
pub const short_digits = 4

// A decimal with more zeros than this after its point is written with an exponent. With any more,
// a p-value's column would have no room for a digit after them.
const max_leading_zeros = 4

// Reads a number from 0 to 1, written as 0.05, .05, 5%, 5e-2 or 1/20.
pub fn parse(text: Str) -> Probability? {
  claim if result is some(number) { stands_for(text, number) }
  claim (result is not none) == is_probability(text)

  Probability.of(try parse_number(text.trim()))
}

fn parse_number(text: Str) -> Fraction? {
  claim is_read_as(written_value(text), result)

  if text.cut('/') is (above, some(below)) {
    denominator = try parse_digits(below.trim())
    if denominator.is_zero() { return none }
    return Fraction(try parse_digits(above.trim()), denominator)
  }

  if text.strip_suffix("%") is some(percent) { return parse_decimal(percent.trim(), shift: 2) }

  if text.lower_ascii().cut_text("e-") is (mantissa, some(digits)) {
    exponent = try digits.to_u64()
    if exponent > max_exponent { return none }
    return parse_decimal(mantissa, shift: Int(exponent))
  }

  parse_decimal(text, shift: 0)
}

// Reads digits with an optional point, and moves the point `shift` places to the left.
fn parse_decimal(text: Str, shift: Size) -> Fraction? {
  claim is_read_as(decimal_value(text, power(10, shift)), result)

  (whole, after_point) = text.cut('.')
  places = after_point else ""
  proof writing.digits_join(whole, places)
  proof big.exponents_add(10, places.size, shift)
  Fraction(try parse_digits("{whole}{places}"), ten.pow(places.size + shift))
}

fn parse_digits(text: Str) -> Nat? {
  claim whole_value(text) == if result is some(number) { some(number.value()) } else { none }

  Nat.parse_decimal(text, system.no_limit)
}

// Returns text such as 1/20, or 1 for a whole number.
pub fn as_fraction(value: Fraction) -> Text {
  claim result == fraction_text(value)
  claim stands_for(result, value)

  proof writing.fraction_reads_back(value)
  if is_whole(value) { "{value.numerator}" } else { "{value.numerator}/{value.denominator}" }
}

fn is_whole(value: Fraction) -> Bool { value.denominator.to_u64() == 1 }

// Returns a decimal if one is exact, and otherwise a fraction. `parse` reads it back.
pub fn as_exact(value: Probability) -> Text {
  claim stands_for(result, value)

  // A decimal that ends has no more places than its denominator has bits.
  places = value.denominator.bit_length()
  decimal = to_places(value, places)
  if decimal.is_exact { decimal.text } else { as_fraction(value) }
}

// If it isn't exact, the text is below the value, so it's safe to use as a threshold.
pub data ShortDecimal { text: Text, is_exact: Bool }

// Returns the first few significant digits.
pub fn as_short_decimal(value: Probability, digits: Size = short_digits) -> ShortDecimal {
  claim is_cut_from(result.text, value, result.is_exact)

  // The first significant digit is in this place or the next.
  place = value.denominator.decimal().size - value.numerator.decimal().size
  is_in_place = value.numerator.mul(ten.pow(place)).compare(value.denominator) >= 0
  to_places(value, place + digits - (if is_in_place { 1 } else { 0 }))
}

// Returns text such as "1/20 (0.05)" or "1/60 (just over 0.01666)".
pub fn in_prose(value: Probability) -> Text {
  // The exact fraction comes first.
  claim result == fraction_text(value) or result.starts_with(fraction_text(value) + " (")

  if is_whole(value) { return as_fraction(value) }
  decimal = as_short_decimal(value)
  "{as_fraction(value)} ({if decimal.is_exact { "" } else { "just over " }}{decimal.text})"
}

// Cuts the value off after this many decimal places.
fn to_places(value: Probability, places: Size) -> ShortDecimal {
  claim is_cut_from(result.text, value, result.is_exact)

  if value.is_zero() or value.numerator == value.denominator {
    return ShortDecimal { text: as_fraction(value), is_exact: true }
  }

  scaled = value.numerator.mul(ten.pow(places))
  division = scaled.div_rem(value.denominator) else panic("a denominator is never 0")
  is_exact = division.remainder.is_zero()
  var digits = division.quotient.decimal()
  zeros = places - digits.size
  proof value.numerator.equals_by_value(value.denominator)
  proof writing.digits_fit(division.quotient.value(), places)
  if is_exact {
    spec all_digits = digits
    drop_final_zeros(edit digits)
    proof writing.zeros_cancel(
      value,
      value_of_digits(digits, 10),
      zeros + digits.size,
      all_digits.size - digits.size,
    )
  }

  ShortDecimal { text: after_zeros(zeros, digits), is_exact }
}

fn drop_final_zeros(edit digits: Text) {
  proved require is_digits(digits)
  claim is_digits(digits) and digits.size <= (old digits).size
  claim value_of_digits(old digits, 10)
    == value_of_digits(digits, 10) * power(10, (old digits).size - digits.size)

  while digits.ends_with("0") {
    invariant is_digits(digits) and digits.size <= (old digits).size
    invariant value_of_digits(old digits, 10)
      == value_of_digits(digits, 10) * power(10, (old digits).size - digits.size)

    _ = digits.pop()
  }
}

// Writes the decimal that has this many zeros after its point, and then these digits.
fn after_zeros(zeros: Size, digits: Str) -> Text {
  proved require digits.size > 0 and is_digits(digits)
  claim written_value(result.trim()) is some(value)
    and value.top == value_of_digits(digits, 10)
    and value.bottom == power(10, zeros + digits.size)

  if max_leading_zeros < zeros < max_exponent {
    proof writing.exponent_reads_back(digits, zeros + 1)
    "{digits[..1]}{if digits.size > 1 { "." } else { "" }}{digits[1..]}e-{zeros + 1}"
  } else {
    proof writing.point_reads_back("0".repeat(zeros), digits)
    "0.{"0".repeat(zeros)}{digits}"
  }
}
