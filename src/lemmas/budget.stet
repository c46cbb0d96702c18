// Lemmas that show that the allowances in play never total more than the starting amount.
//
// To add fractions up, the proof puts them over a common denominator. `units` are their numerators
// over that.
import /src/allowances { Stake, is_tree }
import /src/fraction { Fraction, Ratio }
import /src/handing_on {
  allowance_of, is_reached, parts_carried, parts_counted, portion_of, source_of, whole_of,
}
import /src/totals { are_fractions, total_of }
import ./ratios

pub proof fn units_in_play_are_within_start(
  start: Fraction,
  stakes: [Stake],
  has_passed: [Bool],
  has_handed_down: [Bool],
  denominator: Int,
  start_units: Int,
  units: [Int],
) {
  require is_tree(stakes) and has_handed_down.size == stakes.size
  require every at, stake in stakes {
    if has_handed_down[at] { is_reached(stake, has_handed_down) }
  }

  require denominator > 0 and start.equals(start_units, denominator)
  require units.size == stakes.size
  require every at in 0..stakes.size {
    allowance_of(start, stakes, has_passed, at).equals(units[at], denominator)
  }

  claim range_list(0, stakes.size).sum(at => {
    if is_reached(stakes[at], has_handed_down) and not has_handed_down[at] { units[at] } else { 0 }
  }) <= start_units

  family_is_within_source(start, stakes, has_passed, denominator, start_units, units, none)
  prove every at in 0..stakes.size { family_units(stakes, units, at) <= units[at] } by {
    family_is_within_source(start, stakes, has_passed, denominator, start_units, units, at)
  }

  handing_down_adds_nothing(stakes, has_handed_down, units, stakes.size)
}

spec fn family_units(stakes: [Stake], units: [Int], parent: Int?) -> Int {
  require units.size == stakes.size

  range_list(0, stakes.size).sum(at => if stakes[at].parent == parent { units[at] } else { 0 })
}

// Whether a question is in play when only the first `count` questions have had their turn.
spec fn is_in_play(stakes: [Stake], has_handed_down: [Bool], count: Int, at: Int) -> Bool {
  require has_handed_down.size == stakes.size and 0 <= at < stakes.size

  is_reached(stakes[at], has_handed_down)
    and (stakes[at].parent else -1) < count
    and not (at < count and has_handed_down[at])
}

spec fn units_in_play(stakes: [Stake], has_handed_down: [Bool], units: [Int], count: Int) -> Int {
  require has_handed_down.size == stakes.size and units.size == stakes.size

  range_list(0, stakes.size).sum(at => {
    if is_in_play(stakes, has_handed_down, count, at) { units[at] } else { 0 }
  })
}

// Each question in turn swaps its own allowance for its children's, which total no more.
proof fn handing_down_adds_nothing(
  stakes: [Stake],
  has_handed_down: [Bool],
  units: [Int],
  count: Int,
) {
  require has_handed_down.size == stakes.size and units.size == stakes.size
  require 0 <= count <= stakes.size
  require every at, stake in stakes {
    if stake.parent is some(parent) { parent < at }
  }

  require every at, stake in stakes {
    if has_handed_down[at] { is_reached(stake, has_handed_down) }
  }

  require every at in 0..stakes.size { family_units(stakes, units, at) <= units[at] }
  decreases count
  claim units_in_play(stakes, has_handed_down, units, count) <= family_units(stakes, units, none)

  if count > 0 {
    last = count - 1
    handing_down_adds_nothing(stakes, has_handed_down, units, last)
    before = units_in_play(stakes, has_handed_down, units, last)
    after = units_in_play(stakes, has_handed_down, units, count)
    if has_handed_down[last] {
      sum_differs_at(
        range_list(0, stakes.size),
        last,
        at => if at == last { units[at] } else { 0 },
        _ => 0,
      )
      prove range_list(0, stakes.size).sum(at => if at == last { units[at] } else { 0 })
        == units[last]
      prove after + range_list(0, stakes.size).sum(at => if at == last { units[at] } else { 0 })
        == before + family_units(stakes, units, last)
    }
  }
}

// Siblings' allowances total no more than the one that they divide.
proof fn family_is_within_source(
  start: Fraction,
  stakes: [Stake],
  has_passed: [Bool],
  denominator: Int,
  start_units: Int,
  units: [Int],
  parent: Int?,
) {
  require is_tree(stakes)
  require denominator > 0 and start.equals(start_units, denominator)
  require units.size == stakes.size
  require every at in 0..stakes.size {
    allowance_of(start, stakes, has_passed, at).equals(units[at], denominator)
  }

  require if parent is some(at) { 0 <= at < stakes.size }
  claim family_units(stakes, units, parent)
    <= if parent is some(at) { units[at] } else { start_units }

  source = source_of(start, stakes, has_passed, parent)
  source_units = if parent is some(at) { units[at] } else { start_units }
  whole = whole_of(stakes, has_passed, parent)
  prove source_units >= 0 and whole >= 0
  prove every at in 0..stakes.size {
    if stakes[at].parent == parent {
      whole * units[at] == source_units * portion_of(stakes, has_passed, at).top
        and (whole > 0 or units[at] == 0)
    }
  } by {
    if stakes[at].parent == parent {
      portion = portion_of(stakes, has_passed, at)
      ratios.portion_in_units(source, source_units, portion, units[at], denominator, whole)
    }
  }

  sum_scaled(
    range_list(0, stakes.size),
    whole,
    at => if stakes[at].parent == parent { units[at] } else { 0 },
    at => if stakes[at].parent == parent { whole * units[at] } else { 0 },
  )
  sum_scaled(
    range_list(0, stakes.size),
    source_units,
    at => if stakes[at].parent == parent { portion_of(stakes, has_passed, at).top } else { 0 },
    at => if stakes[at].parent == parent { whole * units[at] } else { 0 },
  )

  // Each sibling has its parts / whole of the source, and their parts add up to no more than the
  // whole.
  prove whole * family_units(stakes, units, parent)
    == source_units * parts_held(stakes, has_passed, parent, stakes.size)
  no_part_is_held_twice(stakes, has_passed, parent, stakes.size)
}

// The parts that a family's members hold, among the first `count` questions.
spec fn parts_held(stakes: [Stake], has_passed: [Bool], parent: Int?, count: Int) -> Int {
  require 0 <= count <= stakes.size

  range_list(0, count).sum(at => {
    if stakes[at].parent == parent { portion_of(stakes, has_passed, at).top } else { 0 }
  })
}

// What's handed on has left its giver. Under next, a part is either held or on its way down.
proof fn no_part_is_held_twice(stakes: [Stake], has_passed: [Bool], parent: Int?, count: Int) {
  require is_tree(stakes) and 0 <= count <= stakes.size
  decreases count

  spec is_under_next = any stake in stakes { stake.parent == parent and stake.rule == :next }
  spec carried = if is_under_next { parts_carried(stakes, has_passed, parent, count) } else { 0 }
  claim parts_held(stakes, has_passed, parent, count) + carried == range_list(0, count).sum(at => {
    if stakes[at].parent == parent { parts_counted(stakes, has_passed, at) } else { 0 }
  })

  if count > 0 {
    no_part_is_held_twice(stakes, has_passed, parent, count - 1)
    if stakes[count - 1].parent == parent {
      prove is_under_next == (stakes[count - 1].rule == :next)
    }
  }
}

// `start_units` and `units` are numerators over `denominator`.
pub spec data InUnits { denominator: Int, start_units: Int, units: List<Int> }

// Puts the starting allowance and the first `count` amounts over the product of their denominators.
pub spec fn in_units(start: Fraction, amounts: [Ratio], count: Int) -> InUnits {
  opaque

  require 0 <= count <= amounts.size and are_fractions(amounts)
  decreases count
  claim result.denominator > 0 and start.equals(result.start_units, result.denominator)
  claim result.units.size == count
  claim every at in 0..count { amounts[at].equals(result.units[at], result.denominator) }

  if count == 0 {
    return InUnits { denominator: start.bottom(), start_units: start.top(), units: [] }
  }

  rest = in_units(start, amounts, count - 1)
  last = amounts[count - 1]
  InUnits {
    denominator: rest.denominator * last.bottom,
    start_units: rest.start_units * last.bottom,
    units: rest.units.map(units => units * last.bottom) + [last.top * rest.denominator],
  }
}

// Over a common denominator, adding the numerators adds the fractions.
pub proof fn units_add_up(
  amounts: [Ratio],
  is_counted: [Bool],
  denominator: Int,
  units: [Int],
  count: Int,
) {
  require 0 <= count <= amounts.size
    and is_counted.size == amounts.size
    and units.size == amounts.size
  require are_fractions(amounts)
    and every at, amount in amounts { amount.equals(units[at], denominator) }
  decreases count

  spec total = total_of(amounts, is_counted, count)
  claim total.top * denominator
    == range_list(0, count).sum(at => if is_counted[at] { units[at] } else { 0 }) * total.bottom

  if count > 0 {
    units_add_up(amounts, is_counted, denominator, units, count - 1)
  }
}
