// Lemmas that show that a number's digits read back as that number.
import big { power }
import /src/fraction { Fraction }
import /src/numerals { decimal_value, fraction_text, is_digits, stands_for, written_value }

// Writing digits after a number shifts it left by that many places.
pub proof fn digits_join(first: [u8], second: [u8]) {
  decreases second.size
  claim value_of_digits(first + second, 10)
    == value_of_digits(first, 10) * power(10, second.size) + value_of_digits(second, 10)

  if second.size > 0 { digits_join(first, second[..second.size - 1]) }
}

pub proof fn fraction_reads_back(number: Fraction) {
  claim stands_for(fraction_text(number), number)

  decimal_back(number.top())
  decimal_back(number.bottom())
  top = decimal(number.top())
  bottom = decimal(number.bottom())
  text = fraction_text(number)
  prove is_digits(top) and is_digits(bottom) and top.size > 0 and bottom.size > 0
  prove text.trim() == text and top.trim() == top and bottom.trim() == bottom
  if number.bottom() != 1 {
    prove text.cut('/') == (top, some(bottom))
  } else {
    prove text.lower_ascii() == text
    prove written_value(text) == decimal_value(text, 1)
  }
}

// A number that's below 10^places has no more digits than that.
pub proof fn digits_fit(number: Int, places: Int) {
  require 0 <= number < power(10, places)
  decreases number
  claim number == 0 or decimal(number).size <= places

  if number >= 10 { digits_fit(number / 10, places - 1) }
}

proof fn zeros_are_nothing(zeros: [u8]) {
  require every byte in zeros { byte == '0' }
  claim value_of_digits(zeros, 10) == 0
}

pub proof fn point_reads_back(zeros: [u8], digits: [u8]) {
  require digits.size > 0 and is_digits(digits) and every byte in zeros { byte == '0' }

  spec text = "0." + zeros + digits
  claim written_value(text.trim()) is some(value)
    and value.top == value_of_digits(digits, 10)
    and value.bottom == power(10, zeros.size + digits.size)

  zeros_are_nothing(zeros)
  digits_join(zeros, digits)
  prove text.trim() == text
  prove not text.has('/') and not text.lower_ascii().has('e')
  prove written_value(text) == decimal_value(text, 1)
  prove text.cut('.').0 == "0" and text.cut('.').1 == some(zeros + digits)
}

pub proof fn exponent_reads_back(digits: [u8], exponent: Int) {
  require digits.size > 0 and is_digits(digits) and 0 <= exponent <= 9999

  spec mantissa = if digits.size > 1 { digits[..1] + "." + digits[1..] } else { digits }
  spec text = mantissa + "e-" + decimal(exponent)
  claim written_value(text.trim()) is some(value)
    and value.top == value_of_digits(digits, 10)
    and value.bottom == power(10, digits.size - 1 + exponent)

  decimal_back(exponent)
  digits_join(digits[..1], digits[1..])
  big.exponents_add(10, digits.size - 1, exponent)
  prove text.trim() == text
  prove not text.has('/') and text.lower_ascii() == text
  prove text.cut('e').0 == mantissa and text.cut('e').1 == some("-" + decimal(exponent))
  prove written_value(text) == decimal_value(mantissa, power(10, exponent))
  prove mantissa.cut('.').0 == digits[..1] and (mantissa.cut('.').1 else []) == digits[1..]
}

// Zeros at the end of a decimal can be dropped.
pub proof fn zeros_cancel(number: Fraction, top: Int, places: Int, dropped: Int) {
  require places >= 0 and dropped >= 0
  require number.equals(top * power(10, dropped), power(10, places + dropped))
  claim number.equals(top, power(10, places))

  big.exponents_add(10, places, dropped)
}
