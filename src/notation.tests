fn probability(text: Str) -> Probability { parse(text) else panic("{text} isn't a probability") }

// Returns the smaller of two numbers over the larger, divided by 10^zeros.
fn ratio(a: u32, b: u32, zeros: u8) -> Probability {
  Fraction(Nat.from_u64(min(a, b)), Nat.from_u64(max(max(a, b), 1)).mul(ten.pow(zeros)))
}

test "each way of writing a number gives its exact value" {
  text = each("0.05", ".05", "0.0500", " 0.05 ", "5%", "5.0 %", "5e-2", "0.5E-1", "1/20", "5 / 100")
  expect parse(text) == Fraction.of(1, 20)
}

test "0 and 1 are probabilities" {
  expect parse(each("0", "0.0", "0/3", "0e-5")) == Fraction.of(0, 1)
  expect parse(each("1", "1.", "100%", "3/3")) == Fraction.of(1, 1)
}

test "what isn't a number from 0 to 1 is refused" {
  expect parse(each("", ".", "%", "e-3", "1e-", "1e--2", "1e2", "0.1.2", "0,05", "<0.05")) is none
  expect parse(each("-0.1", "1.000000000000000000001", "101%", "3/2", "1/0", "0/0", "1/")) is none
  expect parse(each("1e-10000", "1e-99999999999999999999999")) is none
}

test "a value is written as a decimal only if that's exact" {
  expect as_exact(probability("1/20")) == "0.05"
  expect as_exact(probability("1/1024")) == "0.0009765625"
  expect as_exact(probability("2/6")) == "1/3"
  expect as_exact(probability("0.00000005")) == "5e-8"
  expect as_exact(probability("0.000000125")) == "1.25e-7"
  expect as_exact(probability("0.0")) == "0" and as_exact(probability("100%")) == "1"
}

test "prose says when its decimal leaves digits out" {
  expect in_prose(probability("0.05")) == "1/20 (0.05)"
  expect in_prose(probability("1/60")) == "1/60 (just over 0.01666)"
  expect in_prose(probability("2/3")) == "2/3 (just over 0.6666)"
  expect in_prose(probability("0.100001")) == "100001/1000000 (just over 0.1000)"
  expect in_prose(probability("1/30000000")) == "1/30000000 (just over 3.333e-8)"
  expect in_prose(probability("1")) == "1"
}

test "what's written reads back" (a: u32, b: u32, zeros: u8) {
  value = ratio(a, b, zeros)
  expect parse(as_exact(value)) == value and parse(as_fraction(value)) == value
}

test "a value too small for an exponent reads back" {
  value = probability(each("1e-9999", "0.1e-9999", "0.001e-9999"))
  expect parse(as_exact(value)) == value
}

test "a short decimal is never above the value, nor far below it" (a: u32, b: u32, zeros: u8) {
  value = ratio(a, b, zeros)
  decimal = as_short_decimal(value)
  shown = probability(decimal.text)
  expect shown.is_at_most(value) and decimal.is_exact == (shown == value)
  expect value.portion(Nat.from_u64(999), Nat.from_u64(1000)).is_at_most(shown)
}
