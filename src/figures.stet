// Works out the parts that give a question the allowance that was typed for it.
import big { Nat }
import ./allowances { Stake, is_divided, parts_in_family }
import ./analysis { Analysis }
import ./fraction { Fraction }
import ./lemmas/weighting
import ./outline { Outline, Parts }
import ./plan { Allowance }
import ./proportions {
  are_weights_for, changes_only_parts_under, follows_weights, has_room_for, is_given,
  is_last_sibling, makes_up, parts_making_up,
}

// Why no parts give a figure. `room` is what the question and the siblings that would make up the
// difference hold between them.
pub type Misfit =
  | no_siblings
  | leaves_none_below(room: Fraction)
  | leaves_none_above(room: Fraction)
  | too_many_parts

// What a figure means for each question of the plan.
type Role = chosen | keeps_its_own | makes_up | outside_family

// Returns the outline in which the question at `at` has this allowance, with the smallest parts
// for its family.
pub fn outline_giving(analysis: Analysis, at: Size, figure: Allowance) -> Outline fails Misfit {
  require at < analysis.stakes.size

  spec start = analysis.plan.start
  claim if succeeds {
    changes_only_parts_under(analysis.stakes[at].parent, analysis.plan.outline, result)
  }

  claim if succeeds {
    every later: Analysis {
      if later.plan.outline == result and later.plan.start == start {
        is_given(analysis.stakes, later.stakes, at, figure)
      }
    }
  }

  claim has_room_for(start, analysis.stakes, at, figure) == (succeeds or fails :too_many_parts)

  weights = weights_giving(analysis.plan.start, analysis.stakes, at, figure)
  divisor = common_divisor(weights)
  outline = with_parts_from(analysis.plan.outline, weights, divisor)
  prove every later: Analysis {
    if later.plan.outline == outline and later.plan.start == start {
      is_given(analysis.stakes, later.stakes, at, figure)
    }
  } by {
    weighting.weights_give_the_figure(analysis, later, at, figure, weights, divisor.value())
  }

  outline
}

// Returns whole numbers in proportion to the family's new allowances, and 0 for the other
// questions.
fn weights_giving(start: Fraction, stakes: [Stake], at: Size, figure: Allowance) -> List<Nat>
    fails Misfit {
  proved require at < stakes.size and is_divided(start, stakes)
  proved require stakes[at].family_parts.value() == parts_in_family(stakes, stakes[at].parent)
  claim if succeeds { are_weights_for(start, stakes, at, figure, result) }
  claim succeeds == has_room_for(start, stakes, at, figure) and not fails :too_many_parts

  parent = stakes[at].parent
  source = if parent is some(above) { stakes[above].allowance } else { start }
  is_last = not stakes[at + 1..].any(stake => stake.parent == parent)
  roles = List.filled_by(stakes.size, other => role_of(stakes, at, is_last, other))
  making_up = total_making_up(stakes, roles)
  prove is_last == is_last_sibling(stakes, at)
  prove every other, role in roles { (role == :makes_up) == makes_up(stakes, at, other) }
  prove making_up.value() == parts_making_up(stakes, at)
  if making_up.is_zero() {
    if not (figure.is_at_most(source) and source.is_at_most(figure)) { fail Misfit.no_siblings }
    alone = roles.map(role => Nat.from_u64(if role == :chosen { 1 } else { 0 }))
    proof weighting.only_child_weighs_all(start, stakes, at, figure, alone)
    return alone
  }

  // Over a common denominator, these are one of the present parts, the figure, and what it leaves.
  whole = stakes[at].family_parts
  proof weighting.family_has_parts(stakes, at)
  in_play = making_up.add(parts_of(stakes[at]))
  one_part = source.numerator.mul(figure.denominator)
  wanted = figure.numerator.mul(source.denominator).mul(whole)
  left = one_part.mul(in_play).checked_sub(wanted)
  prove has_room_for(start, stakes, at, figure)
    == (wanted.value() < one_part.value() * in_play.value())

  if left is not some(rest) or rest.is_zero() {
    room = source.portion(in_play, whole)
    fail if is_last { Misfit.leaves_none_above(room) } else { Misfit.leaves_none_below(room) }
  }

  prove wanted.value() > 0 and one_part.value() > 0

  // All are multiplied by `making_up`, so that what's left divides evenly among those parts.
  (own, kept_part) = (wanted.mul(making_up), one_part.mul(making_up))
  weights = List.filled_by(stakes.size, other => match roles[other] {
    :chosen => own
    :keeps_its_own => parts_of(stakes[other]).mul(kept_part)
    :makes_up => parts_of(stakes[other]).mul(rest)
    :outside_family => Nat.zero()
  })

  proof weighting.scaled_parts_are_weights(
    start,
    stakes,
    at,
    figure,
    weights,
    own.value(),
    kept_part.value(),
    rest.value(),
  )
  weights
}

fn role_of(stakes: [Stake], at: Size, is_last: Bool, other: Size) -> Role {
  if stakes[other].parent != stakes[at].parent { return :outside_family }
  if other == at { return :chosen }
  if other > at or is_last { :makes_up } else { :keeps_its_own }
}

fn parts_of(stake: Stake) -> Nat { Nat.from_u64(u64(stake.parts)) }

fn total_making_up(stakes: [Stake], roles: [Role]) -> Nat {
  proved require roles.size == stakes.size
  claim result.value() == range_list(0, stakes.size)
    .sum(at => if roles[at] == :makes_up { stakes[at].parts } else { 0 })

  var total = Nat.zero()
  for at, role in roles {
    if role == :makes_up { total = total.add(parts_of(stakes[at])) }
  }

  total
}

fn common_divisor(weights: [Nat]) -> Nat {
  var divisor = Nat.zero()
  for weight in weights { divisor = divisor.gcd(weight) }
  divisor
}

// Gives each question its weight over `divisor`, as its parts. One whose weight is 0 is left alone.
fn with_parts_from(earlier: Outline, weights: [Nat], divisor: Nat) -> Outline fails Misfit {
  proved require weights.size == earlier.questions.size
  claim if succeeds { follows_weights(earlier, result, weights, divisor.value()) }

  claim succeeds or fails :too_many_parts

  var outline = earlier
  for at, weight in weights {
    if weight.is_zero() { continue }
    parts = as_parts(fraction.divide_exactly(weight, divisor)) else fail Misfit.too_many_parts
    outline.set_parts(at, parts)
  }

  outline
}

fn as_parts(number: Nat) -> Parts? { Parts.of(try Int.of(try number.to_u64())) }
