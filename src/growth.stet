// Proves that a pass never lowers what an unfinished branch holds. That's why handing on costs no
// conclusion, and why the order of testing doesn't matter. Nothing here runs.
import ./allowances { Share, is_divided, is_tree, parts_in_family }
import ./fraction { Fraction, Ratio }
import ./handing_on { allowance_of, is_finished, parts_carried, portion_of, source_of, whole_of }

// Whether all that has passed at one moment has passed at another.
pub spec fn leads_to(earlier: [Bool], later: [Bool]) -> Bool {
  earlier.size == later.size and every at, passed in earlier { not passed or later[at] }
}

proof fn stays_finished(shares: [Share], earlier: [Bool], later: [Bool], at: Int) {
  require leads_to(earlier, later) and is_finished(shares, earlier, at)
  decreases shares.size - at
  claim is_finished(shares, later, at)

  prove every child in at + 1..shares.size {
    if shares[child].parent == at { is_finished(shares, later, child) }
  } by {
    stays_finished(shares, earlier, later, child)
  }
}

proof fn more_is_carried(shares: [Share], earlier: [Bool], later: [Bool], parent: Int?, at: Int) {
  require leads_to(earlier, later) and 0 <= at <= shares.size
  decreases at
  claim parts_carried(shares, earlier, parent, at) <= parts_carried(shares, later, parent, at)

  if at > 0 {
    more_is_carried(shares, earlier, later, parent, at - 1)
    if is_finished(shares, earlier, at - 1) { stays_finished(shares, earlier, later, at - 1) }
  }
}

proof fn portion_grows(shares: [Share], earlier: [Bool], later: [Bool], at: Int) {
  require leads_to(earlier, later) and 0 <= at < shares.size and not is_finished(shares, later, at)
  claim portion_of(shares, earlier, at).top <= portion_of(shares, later, at).top
  claim portion_of(shares, earlier, at).bottom >= portion_of(shares, later, at).bottom

  prove every other in 0..shares.size {
    if is_finished(shares, earlier, other) { is_finished(shares, later, other) }
  } by {
    stays_finished(shares, earlier, later, other)
  }

  more_is_carried(shares, earlier, later, shares[at].parent, at)

  // Under share, the whole only shrinks as members finish.
  prove whole_of(shares, earlier, shares[at].parent) >= whole_of(shares, later, shares[at].parent)
}

pub proof fn allowance_grows(
  start: Fraction,
  shares: [Share],
  earlier: [Bool],
  later: [Bool],
  at: Int,
) {
  require leads_to(earlier, later) and 0 <= at < shares.size and not is_finished(shares, later, at)
  decreases at

  spec before = allowance_of(start, shares, earlier, at)
  spec after = allowance_of(start, shares, later, at)
  claim before.top <= after.top and before.bottom >= after.bottom

  portion_grows(shares, earlier, later, at)
  if shares[at].parent is some(parent) and parent < at {
    allowance_grows(start, shares, earlier, later, parent)
  }
}

// Whether no family has had anything to hand on.
pub spec fn is_as_shared_out(shares: [Share], has_passed: [Bool]) -> Bool {
  (every share in shares { share.rule == :keep }) or every passed in has_passed { not passed }
}

// The Allowance column is what's held at the start, and with keep throughout at every moment.
pub proof fn column_is_before_handing_on(
  start: Fraction,
  shares: [Share],
  has_passed: [Bool],
  at: Int,
) {
  require is_divided(start, shares) and is_as_shared_out(shares, has_passed)
  require 0 <= at < shares.size
  decreases at

  spec held = allowance_of(start, shares, has_passed, at)
  claim shares[at].allowance.equals(held.top, held.bottom)

  share = shares[at]
  whole = parts_in_family(shares, share.parent)
  prove whole_of(shares, has_passed, share.parent) == whole
  if share.rule == :next { nothing_is_carried(shares, has_passed, share.parent, at) }
  prove portion_of(shares, has_passed, at) == Ratio { top: share.parts, bottom: whole }
  if share.parent is some(parent) {
    column_is_before_handing_on(start, shares, has_passed, parent)
  }

  source = if share.parent is some(parent) { shares[parent].allowance } else { start }
  same_portion(
    share.allowance.ratio(),
    source.ratio(),
    source_of(start, shares, has_passed, share.parent),
    share.parts,
    whole,
  )
}

proof fn nothing_is_carried(shares: [Share], has_passed: [Bool], parent: Int?, at: Int) {
  require (every passed in has_passed { not passed }) and 0 <= at <= shares.size
  decreases at
  claim parts_carried(shares, has_passed, parent, at) == 0

  if at > 0 { nothing_is_carried(shares, has_passed, parent, at - 1) }
}

// A portion of one source is the same portion of an equal one.
pub proof fn same_portion(portion: Ratio, source: Ratio, equal: Ratio, parts: Int, whole: Int) {
  require source.bottom > 0 and source.equals(equal.top, equal.bottom)
  require portion.equals(source.top * parts, source.bottom * whole)
  claim portion.equals(equal.top * parts, equal.bottom * whole)
}

pub proof fn order_is_transitive(low: Ratio, middle: Ratio, high: Ratio) {
  require low.bottom > 0 and middle.bottom > 0 and high.bottom > 0
  require low.is_at_most(middle) and middle.is_at_most(high)
  claim low.is_at_most(high)
}
