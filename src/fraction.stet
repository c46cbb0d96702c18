// Exact fractions of any size, which are never negative.
import big { Nat }

// A fraction is kept in lowest terms, so `==` compares values.
pub type Fraction { pub readonly numerator: Nat, pub readonly denominator: Nat }
  claim @denominator.value() > 0

// A fraction that a claim works out. It needn't be in lowest terms.
pub spec data Ratio { top: Int, bottom: Int }

pub spec fn Ratio.equals(self, top: Int, bottom: Int) -> Bool { @top * bottom == top * @bottom }

pub spec fn Ratio.times(self, other: Ratio) -> Ratio {
  Ratio { top: @top * other.top, bottom: @bottom * other.bottom }
}

pub spec fn Ratio.is_at_most(self, other: Ratio) -> Bool {
  @top * other.bottom <= other.top * @bottom
}

pub spec fn Fraction.ratio(self) -> Ratio { Ratio { top: @top(), bottom: @bottom() } }
pub spec fn Fraction.top(self) -> Int { @numerator.value() }
pub spec fn Fraction.bottom(self) -> Int { @denominator.value() }

// Whether this fraction's value is exactly top / bottom.
pub spec fn Fraction.equals(self, top: Int, bottom: Int) -> Bool {
  @top() * bottom == top * @bottom()
}

pub fn Fraction.new(numerator: Nat, denominator: Nat) -> Fraction {
  require not denominator.is_zero()
  claim result.equals(numerator.value(), denominator.value())

  divisor = numerator.gcd(denominator)
  Fraction {
    numerator: divide_exactly(numerator, divisor),
    denominator: divide_exactly(denominator, divisor),
  }
}

// The library's gcd isn't proved, so this checks that cancelling it loses nothing.
pub fn divide_exactly(number: Nat, divisor: Nat) -> Nat {
  claim result.value() * divisor.value() == number.value() and divisor.value() > 0

  division = number.div_rem(divisor) else panic("a common divisor is never 0")
  if not division.remainder.is_zero() { panic("a common divisor leaves no remainder") }
  division.quotient
}

pub fn Fraction.of(numerator: u64, denominator: u64) -> Fraction {
  require denominator > 0
  claim result.equals(numerator, denominator)

  Fraction(Nat.from_u64(numerator), Nat.from_u64(denominator))
}

pub fn Fraction.is_zero(self) -> Bool { @numerator.is_zero() }

pub fn Fraction.is_at_most(self, other: Fraction) -> Bool {
  claim result == (@top() * other.bottom() <= other.top() * @bottom())

  @numerator.mul(other.denominator).compare(other.numerator.mul(@denominator)) <= 0
}

// Returns this fraction times parts / whole.
pub fn Fraction.portion(self, parts: Nat, whole: Nat) -> Fraction {
  require not whole.is_zero()
  claim result.equals(@top() * parts.value(), @bottom() * whole.value())

  Fraction(@numerator.mul(parts), @denominator.mul(whole))
}

// A fraction that isn't kept in lowest terms, for work in which reducing would take most of the
// time.
pub data Product { numerator: Nat, denominator: Nat }

pub spec fn Product.ratio(self) -> Ratio {
  Ratio { top: @numerator.value(), bottom: @denominator.value() }
}

pub fn Product.new(value: Fraction) -> Product {
  Product { numerator: value.numerator, denominator: value.denominator }
}

// Returns this product times parts / whole.
pub fn Product.portion(self, parts: Nat, whole: Nat) -> Product {
  claim result.ratio().top == @ratio().top * parts.value()
  claim result.ratio().bottom == @ratio().bottom * whole.value()

  Product { numerator: @numerator.mul(parts), denominator: @denominator.mul(whole) }
}

pub fn Product.covers(self, value: Fraction) -> Bool {
  claim result == value.ratio().is_at_most(@ratio())

  value.numerator.mul(@denominator).compare(@numerator.mul(value.denominator)) <= 0
}
