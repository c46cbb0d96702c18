// Lemmas that show that a pass never lowers what an unfinished branch holds. That's why handing on
// costs no conclusion, and why the order of testing doesn't matter.
import /src/allowances { Stake, is_divided, parts_in_family, source_for }
import /src/fraction { Fraction, Ratio }
import /src/handing_on { allowance_of, is_finished, parts_carried, portion_of, source_of, whole_of }
import ./ratios

// Whether all that has passed at one moment has passed at another.
pub spec fn leads_to(earlier: [Bool], later: [Bool]) -> Bool {
  earlier.size == later.size and every at, passed in earlier { not passed or later[at] }
}

proof fn stays_finished(stakes: [Stake], earlier: [Bool], later: [Bool], at: Int) {
  require leads_to(earlier, later) and is_finished(stakes, earlier, at)
  decreases stakes.size - at
  claim is_finished(stakes, later, at)

  prove every child in at + 1..stakes.size {
    if stakes[child].parent == at { is_finished(stakes, later, child) }
  } by {
    stays_finished(stakes, earlier, later, child)
  }
}

proof fn more_is_carried(stakes: [Stake], earlier: [Bool], later: [Bool], parent: Int?, at: Int) {
  require leads_to(earlier, later) and 0 <= at <= stakes.size
  decreases at
  claim parts_carried(stakes, earlier, parent, at) <= parts_carried(stakes, later, parent, at)

  if at > 0 {
    more_is_carried(stakes, earlier, later, parent, at - 1)
    if is_finished(stakes, earlier, at - 1) { stays_finished(stakes, earlier, later, at - 1) }
  }
}

proof fn portion_grows(stakes: [Stake], earlier: [Bool], later: [Bool], at: Int) {
  require leads_to(earlier, later) and 0 <= at < stakes.size and not is_finished(stakes, later, at)
  claim portion_of(stakes, earlier, at).top <= portion_of(stakes, later, at).top
  claim portion_of(stakes, earlier, at).bottom >= portion_of(stakes, later, at).bottom

  prove every other in 0..stakes.size {
    if is_finished(stakes, earlier, other) { is_finished(stakes, later, other) }
  } by {
    stays_finished(stakes, earlier, later, other)
  }

  more_is_carried(stakes, earlier, later, stakes[at].parent, at)

  // Under share, the whole only shrinks as members finish.
  prove whole_of(stakes, earlier, stakes[at].parent) >= whole_of(stakes, later, stakes[at].parent)
}

pub proof fn allowance_grows(
  start: Fraction,
  stakes: [Stake],
  earlier: [Bool],
  later: [Bool],
  at: Int,
) {
  require leads_to(earlier, later) and 0 <= at < stakes.size and not is_finished(stakes, later, at)
  decreases at

  spec before = allowance_of(start, stakes, earlier, at)
  spec after = allowance_of(start, stakes, later, at)
  claim before.top <= after.top and before.bottom >= after.bottom

  portion_grows(stakes, earlier, later, at)
  if stakes[at].parent is some(parent) and parent < at {
    allowance_grows(start, stakes, earlier, later, parent)
  }
}

// Whether no family has had anything to hand on.
pub spec fn nothing_is_handed_on(stakes: [Stake], has_passed: [Bool]) -> Bool {
  (every stake in stakes { stake.rule == :keep }) or every passed in has_passed { not passed }
}

// The Allowance column is what's held at the start, and with keep throughout at every moment.
pub proof fn column_is_before_handing_on(
  start: Fraction,
  stakes: [Stake],
  has_passed: [Bool],
  at: Int,
) {
  require is_divided(start, stakes) and nothing_is_handed_on(stakes, has_passed)
  require 0 <= at < stakes.size
  decreases at

  spec held = allowance_of(start, stakes, has_passed, at)
  claim stakes[at].allowance.equals(held.top, held.bottom)

  stake = stakes[at]
  whole = parts_in_family(stakes, stake.parent)
  prove whole_of(stakes, has_passed, stake.parent) == whole
  if stake.rule == :next { nothing_is_carried(stakes, has_passed, stake.parent, at) }
  prove portion_of(stakes, has_passed, at) == Ratio { top: stake.parts, bottom: whole }
  if stake.parent is some(parent) {
    column_is_before_handing_on(start, stakes, has_passed, parent)
  }

  ratios.same_portion(
    stake.allowance.ratio(),
    source_for(start, stakes, at).ratio(),
    source_of(start, stakes, has_passed, stake.parent),
    stake.parts,
    whole,
  )
}

proof fn nothing_is_carried(stakes: [Stake], has_passed: [Bool], parent: Int?, at: Int) {
  require (every passed in has_passed { not passed }) and 0 <= at <= stakes.size
  decreases at
  claim parts_carried(stakes, has_passed, parent, at) == 0

  if at > 0 { nothing_is_carried(stakes, has_passed, parent, at - 1) }
}
