// Lemmas that show that parts in the right proportions give a typed allowance.
import big { Nat }
import /src/allowances { Stake, has_its_stake, is_tree, parts_in_family, source_for }
import /src/analysis { Analysis }
import /src/fraction { Fraction, Ratio }
import /src/proportions {
  are_weights_for, follows_weights, has_room_for, is_given, keeps_its_own, makes_up,
  parts_making_up, total_weight,
}
import ./ratios

// Whether the question at `at` weighs `own`, and each part of a sibling's weighs `kept` if that one
// keeps its allowance, and `rest` if it makes up the difference.
pub spec fn are_scaled_parts(
  stakes: [Stake],
  at: Int,
  weights: [Nat],
  own: Int,
  kept: Int,
  rest: Int,
) -> Bool {
  0 <= at < stakes.size and weights.size == stakes.size and every other, stake in stakes {
    weights[other].value()
      == if other == at {
        own
      } else if keeps_its_own(stakes, at, other) {
        stake.parts * kept
      } else if makes_up(stakes, at, other) {
        stake.parts * rest
      } else {
        0
      }
  }
}

proof fn scaled_parts_add_up(
  stakes: [Stake],
  at: Int,
  weights: [Nat],
  own: Int,
  kept: Int,
  rest: Int,
  count: Int,
) {
  require are_scaled_parts(stakes, at, weights, own, kept, rest) and 0 <= count <= stakes.size
  decreases count

  spec whole = range_list(0, count)
    .sum(other => if stakes[other].parent == stakes[at].parent { stakes[other].parts } else { 0 })
  spec making_up = range_list(0, count)
    .sum(other => if makes_up(stakes, at, other) { stakes[other].parts } else { 0 })
  claim total_weight(weights, count)
    == whole * kept
      + making_up * (rest - kept)
      + if at < count { own - stakes[at].parts * kept } else { 0 }

  if count > 0 {
    scaled_parts_add_up(stakes, at, weights, own, kept, rest, count - 1)
  }
}

pub proof fn scaled_parts_are_weights(
  start: Fraction,
  stakes: [Stake],
  at: Int,
  figure: Fraction,
  weights: [Nat],
  own: Int,
  kept: Int,
  rest: Int,
) {
  require is_tree(stakes) and are_scaled_parts(stakes, at, weights, own, kept, rest)

  spec source = source_for(start, stakes, at)
  spec whole = parts_in_family(stakes, stakes[at].parent)
  spec making_up = parts_making_up(stakes, at)

  require own > 0 and kept > 0 and rest > 0
  require own + making_up * rest == (making_up + stakes[at].parts) * kept
  require figure.equals(source.top() * own, source.bottom() * whole * kept)

  claim are_weights_for(start, stakes, at, figure, weights)

  scaled_parts_add_up(stakes, at, weights, own, kept, rest, stakes.size)
  prove total_weight(weights, weights.size) == whole * kept
}

pub proof fn only_child_weighs_all(
  start: Fraction,
  stakes: [Stake],
  at: Int,
  figure: Fraction,
  weights: [Nat],
) {
  require 0 <= at < stakes.size and is_tree(stakes) and parts_making_up(stakes, at) == 0
  require has_room_for(start, stakes, at, figure) and weights.size == stakes.size
  require every other, weight in weights {
    weight.value() == if other == at { 1 } else { 0 }
  }

  claim are_weights_for(start, stakes, at, figure, weights)

  prove every other in 0..stakes.size { not makes_up(stakes, at, other) }

  scaled_parts_add_up(stakes, at, weights, 1, 0, 0, stakes.size)
}

pub proof fn family_has_parts(stakes: [Stake], at: Int) {
  require 0 <= at < stakes.size
  claim parts_in_family(stakes, stakes[at].parent) > 0
}

// Whether two plans have the same start and tree, and the same parts outside this family.
spec fn is_alike_outside(parent: Int?, earlier: Analysis, later: Analysis) -> Bool {
  later.plan.start == earlier.plan.start
    and later.stakes.size == earlier.stakes.size
    and every at, was in earlier.stakes {
      later.stakes[at].parent == was.parent
        and (was.parent == parent or later.stakes[at].parts == was.parts)
    }
}

// A family's parts have no bearing on its parent's allowance, or on any above that.
proof fn source_is_left_alone(parent: Int, earlier: Analysis, later: Analysis, at: Int) {
  require is_alike_outside(parent, earlier, later) and 0 <= at <= parent < earlier.stakes.size
  decreases at

  spec was = earlier.stakes[at]
  claim later.stakes[at].allowance.equals(was.allowance.top(), was.allowance.bottom())

  whole = parts_in_family(earlier.stakes, was.parent)
  prove whole == parts_in_family(later.stakes, was.parent)
  family_has_parts(earlier.stakes, at)
  if was.parent is some(above) { source_is_left_alone(parent, earlier, later, above) }
  ratios.portions_are_equal(
    later.stakes[at].allowance,
    source_for(later.plan.start, later.stakes, at),
    Ratio { top: was.parts, bottom: whole },
    was.allowance,
    source_for(earlier.plan.start, earlier.stakes, at),
    Ratio { top: was.parts, bottom: whole },
  )
}

proof fn parts_add_up(stakes: [Stake], parent: Int?, weights: [Nat], divisor: Int, count: Int) {
  require 0 <= count <= stakes.size and weights.size == stakes.size
  require every at, stake in stakes {
    weights[at].value() == if stake.parent == parent { stake.parts * divisor } else { 0 }
  }

  decreases count
  claim total_weight(weights, count)
    == divisor * range_list(0, count)
      .sum(at => if stakes[at].parent == parent { stakes[at].parts } else { 0 })

  if count > 0 { parts_add_up(stakes, parent, weights, divisor, count - 1) }
}

pub proof fn weights_give_the_figure(
  earlier: Analysis,
  later: Analysis,
  at: Int,
  figure: Fraction,
  weights: [Nat],
  divisor: Int,
) {
  spec before = earlier.stakes
  spec after = later.stakes
  spec start = earlier.plan.start

  require 0 <= at < before.size and are_weights_for(start, before, at, figure, weights)
  require follows_weights(earlier.plan.outline, later.plan.outline, weights, divisor)
  require later.plan.start == start

  claim is_given(before, after, at, figure)

  parent = before[at].parent
  prove every other, was in before {
    after[other].parent == was.parent
      and (was.parent == parent or after[other].parts == was.parts)
      and weights[other].value()
        == if was.parent == parent { after[other].parts * divisor } else { 0 }
  } by {
    prove has_its_stake(earlier.plan.outline, start, before, other)
    prove has_its_stake(later.plan.outline, start, after, other)
  }

  if parent is some(above) { source_is_left_alone(above, earlier, later, above) }
  parts_add_up(after, parent, weights, divisor, after.size)
  (source, new_source) = (source_for(start, before, at), source_for(start, after, at))
  (whole, new_whole) = (parts_in_family(before, parent), parts_in_family(after, parent))
  total = total_weight(weights, weights.size)
  family_has_parts(before, at)
  family_has_parts(after, at)
  prove total == divisor * new_whole and divisor > 0
  ratios.portions_are_equal(
    after[at].allowance,
    new_source,
    Ratio { top: after[at].parts, bottom: new_whole },
    figure,
    source,
    Ratio { top: weights[at].value(), bottom: total },
  )

  prove every other, had in before {
    if keeps_its_own(before, at, other) {
      after[other].allowance.equals(had.allowance.top(), had.allowance.bottom())
    }
  } by {
    prove weights[other].value() == after[other].parts * divisor
    prove weights[other].value() * whole == had.parts * total
    ratios.divisor_cancels(after[other].parts, new_whole, had.parts, whole, divisor)
    ratios.portions_are_equal(
      after[other].allowance,
      new_source,
      Ratio { top: after[other].parts, bottom: new_whole },
      had.allowance,
      source,
      Ratio { top: had.parts, bottom: whole },
    )
  }

  prove every one in 0..before.size {
    every other in 0..before.size {
      if makes_up(before, at, one) and makes_up(before, at, other) {
        after[one].parts * before[other].parts == after[other].parts * before[one].parts
      }
    }
  } by {
    ratios.divisor_cancels(
      after[one].parts,
      after[other].parts,
      before[one].parts,
      before[other].parts,
      divisor,
    )
  }
}
