// Works out the parts that give a question the allowance that was typed for it.
import big { Nat }
import ./allowances { Share }
import ./analysis { Analysis }
import ./fraction { Fraction }
import ./outline { Outline, Parts }
import ./plan { StartingAllowance }

// Why no parts give a figure. `room` is what the question and the siblings that would make up the
// difference hold between them.
pub type Misfit =
  | no_siblings
  | leaves_none_below(room: Fraction)
  | leaves_none_above(room: Fraction)
  | too_many_parts

// What a figure means for each question of the plan.
type Role = chosen | keeps_its_own | makes_up | outside_family

// Returns the outline in which the question at `at` has this allowance, with the smallest parts
// for its family.
pub fn outline_giving(analysis: Analysis, at: Size, figure: StartingAllowance) -> Outline
    fails Misfit {
  require at < analysis.shares.size

  shares = analysis.shares
  parent = shares[at].parent
  source = if parent is some(above) { shares[above].allowance } else { analysis.plan.start }
  is_last = not shares[at + 1..].any(share => share.parent == parent)
  roles = List.filled_by(shares.size, other => role_of(shares, at, is_last, other))
  making_up = parts_making_up(shares, roles)
  if making_up.is_zero() {
    if figure != source { fail Misfit.no_siblings }
    var outline = analysis.plan.outline
    outline.set_parts(at, 1)
    return outline
  }

  // Over a common denominator, these are one of the present parts, the figure, and what it leaves.
  whole = shares[at].family_parts
  in_play = making_up.add(parts_of(shares[at]))
  one_part = source.numerator.mul(figure.denominator)
  wanted = figure.numerator.mul(source.denominator).mul(whole)
  left = one_part.mul(in_play).checked_sub(wanted)
  if left is not some(rest) or rest.is_zero() {
    room = source.portion(in_play, whole)
    fail if is_last { Misfit.leaves_none_above(room) } else { Misfit.leaves_none_below(room) }
  }

  // All are multiplied by `making_up`, so that what's left divides evenly among those parts.
  weights = List.filled_by(shares.size, other => match roles[other] {
    :chosen => wanted.mul(making_up)
    :keeps_its_own => parts_of(shares[other]).mul(one_part).mul(making_up)
    :makes_up => parts_of(shares[other]).mul(rest)
    :outside_family => Nat.zero()
  })

  with_smallest_parts(analysis.plan.outline, weights)
}

fn role_of(shares: [Share], at: Size, is_last: Bool, other: Size) -> Role {
  if shares[other].parent != shares[at].parent { return :outside_family }
  if other == at { return :chosen }
  if other > at or is_last { :makes_up } else { :keeps_its_own }
}

fn parts_of(share: Share) -> Nat { Nat.from_u64(u64(share.parts)) }

fn parts_making_up(shares: [Share], roles: [Role]) -> Nat {
  var total = Nat.zero()
  for at, role in roles {
    if role == :makes_up { total = total.add(parts_of(shares[at])) }
  }

  total
}

// Gives the questions the smallest parts that are in proportion to their weights. One whose weight
// is 0 is left alone.
fn with_smallest_parts(take outline: Outline, weights: [Nat]) -> Outline fails Misfit {
  var divisor = Nat.zero()
  for weight in weights { divisor = divisor.gcd(weight) }
  for at, weight in weights {
    if weight.is_zero() { continue }
    parts = as_parts(fraction.divide_exactly(weight, divisor)) else fail Misfit.too_many_parts
    outline.set_parts(at, parts)
  }

  outline
}

fn as_parts(number: Nat) -> Parts? { Parts.of(try Int.of(try number.to_u64())) }
