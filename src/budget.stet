// Proves that the allowances in play never total more than the starting amount. Nothing here runs.
//
// To add fractions up, the proof puts them over a common denominator. `units` are their numerators
// over that.
import ./allowances { Share, has_its_share, is_shared_out, parts_under }
import ./fraction { Fraction }
import ./handing_on { is_reached }
import ./outline { Outline }
import ./totals { in_units, total_is_within, total_of, units_add_up }

// `has_handed_down` is any moment of any trial, in whatever order its questions are tested. An
// allowance is in play if it has reached its question, which hasn't yet handed it down. That
// includes the allowances of the questions that have failed. `is_counted` may pick any of those in
// play, or all of them.
pub proof fn in_play_is_within_start(
  outline: Outline,
  start: Fraction,
  shares: [Share],
  has_handed_down: [Bool],
  is_counted: [Bool],
) {
  require is_shared_out(outline, start, shares)
  require has_handed_down.size == shares.size and is_counted.size == shares.size
  require every at, share in shares {
    if has_handed_down[at] { is_reached(share, has_handed_down) }
  }

  require every at, share in shares {
    if is_counted[at] {
      is_reached(share, has_handed_down) and not has_handed_down[at]
    }
  }

  claim total_is_within(shares, is_counted, start)

  common = in_units(start, shares, shares.size)
  units_in_play_are_within_start(
    outline, start, shares, has_handed_down, common.denominator, common.start_units, common.units,
  )
  units_add_up(shares, is_counted, common.denominator, common.units, shares.size)
  counted = range_list(0, shares.size).sum(at => if is_counted[at] { common.units[at] } else { 0 })
  prove every at in 0..shares.size { common.units[at] >= 0 }
  prove counted <= common.start_units
}

proof fn units_in_play_are_within_start(
  outline: Outline,
  start: Fraction,
  shares: [Share],
  has_handed_down: [Bool],
  denominator: Int,
  start_units: Int,
  units: [Int],
) {
  require is_shared_out(outline, start, shares)
  require has_handed_down.size == shares.size
  require every at, share in shares {
    if has_handed_down[at] { is_reached(share, has_handed_down) }
  }

  require denominator > 0 and start.equals(start_units, denominator)
  require units.size == shares.size
  require every at, share in shares { share.allowance.equals(units[at], denominator) }
  claim range_list(0, shares.size).sum(at => {
    if is_reached(shares[at], has_handed_down) and not has_handed_down[at] { units[at] } else { 0 }
  }) <= start_units

  family_is_within_source(outline, start, shares, denominator, start_units, units, none)
  prove every at in 0..shares.size { family_units(shares, units, at) <= units[at] } by {
    family_is_within_source(outline, start, shares, denominator, start_units, units, at)
  }

  prove every at, share in shares {
    if share.parent is some(parent) { parent < at }
  } by {
    prove has_its_share(outline, start, shares, at)
  }

  handing_down_adds_nothing(shares, has_handed_down, units, shares.size)
}

spec fn family_units(shares: [Share], units: [Int], parent: Int?) -> Int {
  require units.size == shares.size

  range_list(0, shares.size).sum(at => if shares[at].parent == parent { units[at] } else { 0 })
}

// Whether a question is in play when only the first `count` questions have had their turn.
spec fn is_in_play(shares: [Share], has_handed_down: [Bool], count: Int, at: Int) -> Bool {
  require has_handed_down.size == shares.size and 0 <= at < shares.size

  is_reached(shares[at], has_handed_down)
    and (shares[at].parent else -1) < count
    and not (at < count and has_handed_down[at])
}

spec fn units_in_play(shares: [Share], has_handed_down: [Bool], units: [Int], count: Int) -> Int {
  require has_handed_down.size == shares.size and units.size == shares.size

  range_list(0, shares.size).sum(at => {
    if is_in_play(shares, has_handed_down, count, at) { units[at] } else { 0 }
  })
}

// Each question in turn swaps its own allowance for its children's, which total no more.
proof fn handing_down_adds_nothing(
  shares: [Share],
  has_handed_down: [Bool],
  units: [Int],
  count: Int,
) {
  require has_handed_down.size == shares.size and units.size == shares.size
  require 0 <= count <= shares.size
  require every at, share in shares {
    if share.parent is some(parent) { parent < at }
  }

  require every at, share in shares {
    if has_handed_down[at] { is_reached(share, has_handed_down) }
  }

  require every at in 0..shares.size { family_units(shares, units, at) <= units[at] }
  decreases count
  claim units_in_play(shares, has_handed_down, units, count) <= family_units(shares, units, none)

  if count > 0 {
    last = count - 1
    handing_down_adds_nothing(shares, has_handed_down, units, last)
    before = units_in_play(shares, has_handed_down, units, last)
    after = units_in_play(shares, has_handed_down, units, count)
    if has_handed_down[last] {
      sum_differs_at(
        range_list(0, shares.size),
        last,
        at => if at == last { units[at] } else { 0 },
        _ => 0,
      )
      prove range_list(0, shares.size).sum(at => if at == last { units[at] } else { 0 })
        == units[last]
      prove after + range_list(0, shares.size).sum(at => if at == last { units[at] } else { 0 })
        == before + family_units(shares, units, last)
    } else {
      prove after == before
    }
  }
}

// Siblings' allowances total no more than the one that they divide.
proof fn family_is_within_source(
  outline: Outline,
  start: Fraction,
  shares: [Share],
  denominator: Int,
  start_units: Int,
  units: [Int],
  parent: Int?,
) {
  require is_shared_out(outline, start, shares)
  require denominator > 0 and start.equals(start_units, denominator)
  require units.size == shares.size
  require every at, share in shares { share.allowance.equals(units[at], denominator) }
  require if parent is some(at) { 0 <= at < shares.size }
  claim family_units(shares, units, parent)
    <= if parent is some(at) { units[at] } else { start_units }

  source = if parent is some(at) { shares[at].allowance } else { start }
  source_units = if parent is some(at) { units[at] } else { start_units }
  whole = parts_under(outline, parent)
  prove source_units >= 0
  prove every at in 0..shares.size {
    (shares[at].parent == parent) == outline.has_parent(at, parent)
  }

  prove every at in 0..shares.size {
    if shares[at].parent == parent {
      whole > 0 and whole * units[at] == source_units * outline.questions[at].parts
    }
  } by {
    if shares[at].parent == parent {
      portion_in_units(
        source,
        source_units,
        shares[at].allowance,
        units[at],
        denominator,
        outline.questions[at].parts,
        whole,
      )
    }
  }

  sum_scaled(
    range_list(0, shares.size),
    whole,
    at => if shares[at].parent == parent { units[at] } else { 0 },
    at => if shares[at].parent == parent { whole * units[at] } else { 0 },
  )
  sum_scaled(
    range_list(0, shares.size),
    source_units,
    at => if outline.has_parent(at, parent) { outline.questions[at].parts } else { 0 },
    at => if shares[at].parent == parent { whole * units[at] } else { 0 },
  )

  // Each sibling has parts / whole of the source, and their parts add up to the whole.
  prove whole * family_units(shares, units, parent) == source_units * whole
}

// Over a common denominator, a portion's numerator is parts / whole of its source's.
proof fn portion_in_units(
  source: Fraction,
  source_units: Int,
  portion: Fraction,
  units: Int,
  denominator: Int,
  parts: Int,
  whole: Int,
) {
  require source.equals(source_units, denominator) and portion.equals(units, denominator)
  require portion.equals(source.top() * parts, source.bottom() * whole)
  claim whole * units == source_units * parts
}
