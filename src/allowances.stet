// Divides the starting allowance among the questions, before any results are seen.
import big { Nat }
import ./fraction { Fraction }
import ./outline { Outline, Parts, Rule }

// One question's stake in its family's allowance. `rule` is its family's, and `family_parts` is the
// total of its own parts and its siblings'. `allowance` is what it holds once every question above
// it has passed, before anything is handed on.
pub data Stake { parent: Size?, rule: Rule, parts: Parts, family_parts: Nat, allowance: Fraction }

// The total parts of the questions that have this parent.
pub spec fn parts_under(outline: Outline, parent: Int?) -> Int {
  range_list(0, outline.questions.size).sum(at => {
    if outline.has_parent(at, parent) { outline.questions[at].parts } else { 0 }
  })
}

// What the family of the question at `at` divides before anything is handed on: its parent's
// allowance, or else the start. Only claims use this, and the code works it out for itself.
pub spec fn source_for(start: Fraction, stakes: [Stake], at: Int) -> Fraction {
  require 0 <= at < stakes.size and (stakes[at].parent else -1) < at

  if stakes[at].parent is some(parent) { stakes[parent].allowance } else { start }
}

// Whether the question at `at` gets its parts' worth of what its family divides.
pub spec fn has_its_stake(outline: Outline, start: Fraction, stakes: [Stake], at: Int) -> Bool {
  if not 0 <= at < stakes.size or not outline.has_parent(at, stakes[at].parent) { return false }
  stake = stakes[at]
  source = source_for(start, stakes, at)
  rule = if stake.parent is some(parent) {
    outline.questions[parent].children_rule
  } else {
    outline.top_level_rule
  }

  whole = stake.family_parts.value()
  whole == parts_under(outline, stake.parent)
    and whole > 0
    and stake.rule == rule
    and stake.parts == outline.questions[at].parts
    and stake.allowance.equals(source.top() * outline.questions[at].parts, source.bottom() * whole)
}

pub spec fn are_stakes_of(outline: Outline, start: Fraction, stakes: [Stake]) -> Bool {
  stakes.size == outline.questions.size
    and every at in 0..stakes.size { has_its_stake(outline, start, stakes, at) }
}

// Whether each parent comes before its children, and siblings are under one rule.
pub spec fn is_tree(stakes: [Stake]) -> Bool {
  every at, stake in stakes {
    (stake.parent else -1) < at and every other in stakes {
      if other.parent == stake.parent { other.rule == stake.rule }
    }
  }
}

pub spec fn parts_in_family(stakes: [Stake], parent: Int?) -> Int {
  range_list(0, stakes.size)
    .sum(at => if stakes[at].parent == parent { stakes[at].parts } else { 0 })
}

// What `are_stakes_of` says of the stakes alone, which is all that the rounds look at.
pub spec fn is_divided(start: Fraction, stakes: [Stake]) -> Bool {
  is_tree(stakes) and every at, stake in stakes {
    source = source_for(start, stakes, at)
    whole = parts_in_family(stakes, stake.parent)
    stake.allowance.equals(source.top() * stake.parts, source.bottom() * whole)
  }
}

proof fn stakes_are_divided(outline: Outline, start: Fraction, stakes: [Stake]) {
  require are_stakes_of(outline, start, stakes)
  claim is_divided(start, stakes)

  prove every stake in stakes {
    parts_in_family(stakes, stake.parent) == parts_under(outline, stake.parent)
  } by {
    prove every other in 0..stakes.size {
      (stakes[other].parent == stake.parent) == outline.has_parent(other, stake.parent)
        and stakes[other].parts == outline.questions[other].parts
    }
  }
}

// Returns each question's stake, in the outline's order.
pub fn stakes_of(outline: Outline, start: Fraction) -> List<Stake> {
  claim are_stakes_of(outline, start, result)
  claim is_divided(start, result) by { stakes_are_divided(outline, start, result) }

  parents = outline.parents()
  totals = family_totals(outline, parents)
  var stakes = List<Stake>()
  for at, parent in parents {
    invariant stakes.size == at
    invariant every done in 0..at { has_its_stake(outline, start, stakes, done) }

    source = if parent is some(above) { stakes[above].allowance } else { start }
    family_parts = totals[family(parent)]
    parts = outline.questions[at].parts
    allowance = source.portion(Nat.from_u64(u64(parts)), family_parts)
    stakes.push(Stake { parent, rule: outline.rule_under(parent), parts, family_parts, allowance })
  }

  stakes
}

// Numbers the families from 0, which is the top level.
pub fn family(parent: Size?) -> Int {
  if parent is some(at) { at + 1 } else { 0 }
}

// Returns the total parts of each family.
fn family_totals(outline: Outline, parents: [Size?]) -> List<Nat> {
  proved require parents.size == outline.questions.size
  proved require every at, parent in parents { outline.has_parent(at, parent) }
  claim result.size == parents.size + 1
  claim every parent in parents {
    result[family(parent)].value() == parts_under(outline, parent)
  }

  var totals = List.filled(parents.size + 1, Nat.zero())
  for at, parent in parents {
    invariant every each_parent in parents {
      totals[family(each_parent)].value() == range_list(0, at).sum(done => {
        if outline.has_parent(done, each_parent) { outline.questions[done].parts } else { 0 }
      })
    }

    edit total = totals[family(parent)]
    total = total.add(Nat.from_u64(u64(outline.questions[at].parts)))
  }

  totals
}
