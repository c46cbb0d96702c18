import ./notation
import ./sketches { from_sketch }

fn allowances_of(sketch: Str) -> Text {
  stakes = stakes_of(from_sketch(sketch), Fraction.of(1, 20))
  stakes.map(stake => notation.as_fraction(stake.allowance)).join(" ")
}

expect allowances_of("") == ""

test "siblings divide the allowance in proportion to their parts" {
  expect allowances_of("A B C") == "1/60 1/60 1/60"
  expect allowances_of("A*4 B") == "1/25 1/100"
  expect allowances_of("A*80 B*20") == "1/25 1/100"
}

test "an only child gets all of its parent's allowance, whatever its parts" {
  expect allowances_of("A -B*7 --C") == "1/20 1/20 1/20"
}

test "cousins' parts have no bearing on each other" {
  expect allowances_of("A*4 -B --C --D*2 -E F -G") == "1/25 1/50 1/150 1/75 1/50 1/100 1/100"
}

test "parts may total more than 64 bits" {
  most = Int.max_value()
  expect allowances_of("A*{most} B*{most} C*{most}") == "1/60 1/60 1/60"
}
