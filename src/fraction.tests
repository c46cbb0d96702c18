type Denominator = u16 where it > 0

test "a fraction is kept in lowest terms" {
  expect Fraction.of(50, 1000) == Fraction.of(1, 20)
  expect Fraction.of(50, 1000).denominator == Nat.from_u64(20)
  expect Fraction.of(0, 7).denominator == Nat.from_u64(1)
}

test "equal values are equal fractions" (top: u16, bottom: Denominator, factor: Denominator) {
  expect Fraction.of(u64(top) * factor, u64(bottom) * factor) == Fraction.of(top, bottom)
}

test "a difference too small for a float still counts" {
  third = Fraction.of(1, 3)
  just_over = Fraction.of(3_333_333_333_333_333_334, 10_000_000_000_000_000_000)
  expect third.is_at_most(third) and third.is_at_most(just_over)
  expect not just_over.is_at_most(third)
}

test "a portion of a portion stays exact beyond 64 bits" {
  var amount = Fraction.of(1, 20)
  for _ in 0..100 { amount = amount.portion(Nat.from_u64(2), Nat.from_u64(3)) }
  expect amount.numerator == Nat.from_u64(2).pow(98)
  expect amount.denominator == Nat.from_u64(3).pow(100).mul(Nat.from_u64(5))
}
