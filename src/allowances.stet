// Shares out the starting allowance, before any results are seen.
import big { Nat }
import ./fraction { Fraction }
import ./outline { Outline, Parts, Rule }

// What one question gets. `rule` is its family's, and `family_parts` is the total of its own parts
// and its siblings'. `allowance` is what it holds once every question above it has passed, before
// anything is handed on.
pub data Share { parent: Size?, rule: Rule, parts: Parts, family_parts: Nat, allowance: Fraction }

// The total parts of the questions that have this parent.
pub spec fn parts_under(outline: Outline, parent: Int?) -> Int {
  range_list(0, outline.questions.size).sum(at => {
    if outline.has_parent(at, parent) { outline.questions[at].parts } else { 0 }
  })
}

// Whether the question at `at` gets its parts' worth of its parent's allowance, or at the top level
// of the starting allowance.
pub spec fn has_its_share(outline: Outline, start: Fraction, shares: [Share], at: Int) -> Bool {
  if not 0 <= at < shares.size or not outline.has_parent(at, shares[at].parent) { return false }
  share = shares[at]
  source = if share.parent is some(parent) { shares[parent].allowance } else { start }
  rule = if share.parent is some(parent) {
    outline.questions[parent].children_rule
  } else {
    outline.top_level_rule
  }

  whole = share.family_parts.value()
  whole == parts_under(outline, share.parent)
    and whole > 0
    and share.rule == rule
    and share.parts == outline.questions[at].parts
    and share.allowance.equals(source.top() * outline.questions[at].parts, source.bottom() * whole)
}

pub spec fn is_shared_out(outline: Outline, start: Fraction, shares: [Share]) -> Bool {
  shares.size == outline.questions.size
    and every at in 0..shares.size { has_its_share(outline, start, shares, at) }
}

// Whether each parent comes before its children, and siblings are under one rule.
pub spec fn is_tree(shares: [Share]) -> Bool {
  every at, share in shares {
    (share.parent else -1) < at and every other in shares {
      if other.parent == share.parent { other.rule == share.rule }
    }
  }
}

pub spec fn parts_in_family(shares: [Share], parent: Int?) -> Int {
  range_list(0, shares.size)
    .sum(at => if shares[at].parent == parent { shares[at].parts } else { 0 })
}

// What `is_shared_out` says of the shares alone, which is all that the rounds look at.
pub spec fn is_divided(start: Fraction, shares: [Share]) -> Bool {
  is_tree(shares) and every share in shares {
    source = if share.parent is some(parent) { shares[parent].allowance } else { start }
    whole = parts_in_family(shares, share.parent)
    share.allowance.equals(source.top() * share.parts, source.bottom() * whole)
  }
}

proof fn shared_out_is_divided(outline: Outline, start: Fraction, shares: [Share]) {
  require is_shared_out(outline, start, shares)
  claim is_divided(start, shares)

  prove every share in shares {
    parts_in_family(shares, share.parent) == parts_under(outline, share.parent)
  } by {
    prove every other in 0..shares.size {
      (shares[other].parent == share.parent) == outline.has_parent(other, share.parent)
        and shares[other].parts == outline.questions[other].parts
    }
  }
}

// Returns each question's share, in the outline's order.
pub fn share_out(outline: Outline, start: Fraction) -> List<Share> {
  claim is_shared_out(outline, start, result)
  claim is_divided(start, result) by { shared_out_is_divided(outline, start, result) }

  parents = outline.parents()
  totals = family_totals(outline, parents)
  var shares = List<Share>()
  for at, parent in parents {
    invariant shares.size == at
    invariant every done in 0..at { has_its_share(outline, start, shares, done) }

    source = if parent is some(above) { shares[above].allowance } else { start }
    family_parts = totals[family(parent)]
    parts = outline.questions[at].parts
    allowance = source.portion(Nat.from_u64(u64(parts)), family_parts)
    shares.push(Share { parent, rule: outline.rule_under(parent), parts, family_parts, allowance })
  }

  shares
}

// Numbers the families from 0, which is the top level.
pub fn family(parent: Size?) -> Int {
  if parent is some(at) { at + 1 } else { 0 }
}

// Returns the total parts of each family.
fn family_totals(outline: Outline, parents: [Size?]) -> List<Nat> {
  proved require parents.size == outline.questions.size
  proved require every at, parent in parents { outline.has_parent(at, parent) }
  claim result.size == parents.size + 1
  claim every parent in parents {
    result[family(parent)].value() == parts_under(outline, parent)
  }

  var totals = List.filled(parents.size + 1, Nat.zero())
  for at, parent in parents {
    invariant every each_parent in parents {
      totals[family(each_parent)].value() == range_list(0, at).sum(done => {
        if outline.has_parent(done, each_parent) { outline.questions[done].parts } else { 0 }
      })
    }

    edit total = totals[family(parent)]
    total = total.add(Nat.from_u64(u64(outline.questions[at].parts)))
  }

  totals
}
