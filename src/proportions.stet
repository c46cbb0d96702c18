// Says what a typed allowance has to do, for the claims of figures and app. Nothing here runs.
import big { Nat }
import ./allowances { Stake, is_tree, parts_in_family, source_for }
import ./analysis { Analysis }
import ./fraction { Fraction }
import ./numerals { stands_for }
import ./outline { Outline }

pub spec fn is_last_sibling(stakes: [Stake], at: Int) -> Bool {
  require 0 <= at < stakes.size

  every below in at + 1..stakes.size { stakes[below].parent != stakes[at].parent }
}

// Whether the question at `other` helps to make up the difference for the one at `at`.
pub spec fn makes_up(stakes: [Stake], at: Int, other: Int) -> Bool {
  require 0 <= at < stakes.size and 0 <= other < stakes.size

  stakes[other].parent == stakes[at].parent
    and if is_last_sibling(stakes, at) { other < at } else { other > at }
}

pub spec fn keeps_its_own(stakes: [Stake], at: Int, other: Int) -> Bool {
  require 0 <= at < stakes.size and 0 <= other < stakes.size

  stakes[other].parent == stakes[at].parent and other < at and not is_last_sibling(stakes, at)
}

pub spec fn parts_making_up(stakes: [Stake], at: Int) -> Int {
  require 0 <= at < stakes.size

  range_list(0, stakes.size)
    .sum(other => if makes_up(stakes, at, other) { stakes[other].parts } else { 0 })
}

// Whether a figure leaves something for the siblings that make up the difference. If there are
// none, it has to be all that there is.
pub spec fn has_room_for(start: Fraction, stakes: [Stake], at: Int, figure: Fraction) -> Bool {
  require 0 <= at < stakes.size and is_tree(stakes)

  source = source_for(start, stakes, at)
  if parts_making_up(stakes, at) == 0 { return figure.equals(source.top(), source.bottom()) }
  in_play = parts_making_up(stakes, at) + stakes[at].parts
  whole = parts_in_family(stakes, stakes[at].parent)
  figure.top() * source.bottom() * whole < source.top() * figure.bottom() * in_play
}

// Whether the question at `at` now has the figure, while each of its siblings either has what it
// had, or is in the same proportion to the others that make up the difference.
pub spec fn is_given(before: [Stake], after: [Stake], at: Int, figure: Fraction) -> Bool {
  0 <= at < before.size
    and after.size == before.size
    and after[at].allowance.equals(figure.top(), figure.bottom())
    and (every other, had in before {
      if keeps_its_own(before, at, other) {
        after[other].allowance.equals(had.allowance.top(), had.allowance.bottom())
      }
    })
    and every one in 0..before.size {
      every other in 0..before.size {
        if makes_up(before, at, one) and makes_up(before, at, other) {
          after[one].parts * before[other].parts == after[other].parts * before[one].parts
        }
      }
    }
}

// Whether the outlines have the same tree, ids, names and rules.
pub spec fn differ_only_in_parts(earlier: Outline, later: Outline) -> Bool {
  later.depths == earlier.depths
    and later.top_level_rule == earlier.top_level_rule
    and every at, was in earlier.questions {
      now = later.questions[at]
      now.id == was.id and now.name == was.name and now.children_rule == was.children_rule
    }
}

pub spec fn changes_only_parts_under(parent: Int?, earlier: Outline, later: Outline) -> Bool {
  differ_only_in_parts(earlier, later) and every at, was in earlier.questions {
    earlier.has_parent(at, parent) or later.questions[at].parts == was.parts
  }
}

// Whether the question at `at` has the allowance that was typed, and its family's parts are all
// that have changed.
pub spec fn takes_figure(earlier: Analysis, later: Analysis, at: Int, typed: [u8]) -> Bool {
  0 <= at < earlier.stakes.size
    and (any figure: Fraction {
      stands_for(typed, figure) and is_given(earlier.stakes, later.stakes, at, figure)
    })
    and changes_only_parts_under(
      earlier.stakes[at].parent,
      earlier.plan.outline,
      later.plan.outline,
    )
    and later.plan.start == earlier.plan.start
    and identical(later.plan.sets, earlier.plan.sets)
}

// Whether each question that has a weight has parts to match, and all else is as it was.
pub spec fn follows_weights(
  earlier: Outline,
  later: Outline,
  weights: [Nat],
  divisor: Int,
) -> Bool {
  weights.size == earlier.questions.size
    and differ_only_in_parts(earlier, later)
    and every at, weight in weights {
      if weight.value() > 0 {
        later.questions[at].parts * divisor == weight.value()
      } else {
        later.questions[at].parts == earlier.questions[at].parts
      }
    }
}

pub spec fn total_weight(weights: [Nat], count: Int) -> Int {
  require 0 <= count <= weights.size

  range_list(0, count).sum(at => weights[at].value())
}

// Whether just this family has weights, which as its parts would give the figure.
pub spec fn are_weights_for(
  start: Fraction,
  stakes: [Stake],
  at: Int,
  figure: Fraction,
  weights: [Nat],
) -> Bool {
  require 0 <= at < stakes.size and is_tree(stakes)

  if weights.size != stakes.size { return false }
  source = source_for(start, stakes, at)
  total = total_weight(weights, weights.size)
  whole = parts_in_family(stakes, stakes[at].parent)
  figure.equals(source.top() * weights[at].value(), source.bottom() * total)
    and (every other, stake in stakes {
      (weights[other].value() > 0) == (stake.parent == stakes[at].parent)
    })
    and (every other, stake in stakes {
      if keeps_its_own(stakes, at, other) { weights[other].value() * whole == stake.parts * total }
    })
    and every one in 0..stakes.size {
      every other in 0..stakes.size {
        if makes_up(stakes, at, one) and makes_up(stakes, at, other) {
          weights[one].value() * stakes[other].parts == weights[other].value() * stakes[one].parts
        }
      }
    }
}
