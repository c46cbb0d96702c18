// What each question holds at one moment of a trial, once the finished branches have handed their
// parts on. A moment is a list that says which questions have passed, in the outline's order.
import big { Integer, Nat }
import ./allowances { Share, family }
import ./fraction { Fraction, Product, Ratio }

// Whether every question above this one has passed.
pub spec fn is_reached(share: Share, has_passed: [Bool]) -> Bool {
  if share.parent is some(parent) { has_passed.get(parent) == some(true) } else { true }
}

// Whether the question at `at` and all beneath it have passed.
pub spec fn is_finished(shares: [Share], has_passed: [Bool], at: Int) -> Bool {
  decreases shares.size - at

  has_passed.get(at) == some(true) and every child in at + 1..shares.size {
    if shares[child].parent == at { is_finished(shares, has_passed, child) }
  }
}

// Under next, the parts that come down a family to the place `at`. A finished member adds its own
// and sends them all on, and an unfinished one takes them.
pub spec fn parts_carried(shares: [Share], has_passed: [Bool], parent: Int?, at: Int) -> Int {
  require at <= shares.size
  decreases at
  claim result >= 0

  if at <= 0 { return 0 }
  above = parts_carried(shares, has_passed, parent, at - 1)
  if shares[at - 1].parent != parent { return above }
  if is_finished(shares, has_passed, at - 1) { above + shares[at - 1].parts } else { 0 }
}

// The parts that a member counts for when its family's allowance is divided. Under share, a
// finished one counts for none.
pub spec fn parts_counted(shares: [Share], has_passed: [Bool], at: Int) -> Int {
  require 0 <= at < shares.size

  if shares[at].rule == :share and is_finished(shares, has_passed, at) {
    0
  } else {
    shares[at].parts
  }
}

pub spec fn whole_of(shares: [Share], has_passed: [Bool], parent: Int?) -> Int {
  range_list(0, shares.size).sum(at => {
    if shares[at].parent == parent { parts_counted(shares, has_passed, at) } else { 0 }
  })
}

// How much of its family's allowance a question has. What's handed on has left its giver.
pub spec fn portion_of(shares: [Share], has_passed: [Bool], at: Int) -> Ratio {
  require 0 <= at < shares.size

  share = shares[at]
  if share.rule != :keep and is_finished(shares, has_passed, at) {
    return Ratio { top: 0, bottom: 1 }
  }

  handed = if share.rule == :next { parts_carried(shares, has_passed, share.parent, at) } else { 0 }
  Ratio { top: share.parts + handed, bottom: whole_of(shares, has_passed, share.parent) }
}

// What a question holds at this moment, or would hold if it had been reached.
pub spec fn allowance_of(start: Fraction, shares: [Share], has_passed: [Bool], at: Int) -> Ratio {
  require 0 <= at < shares.size
  decreases at

  source = if shares[at].parent is some(parent) and parent < at {
    allowance_of(start, shares, has_passed, parent)
  } else {
    Ratio { top: start.top(), bottom: start.bottom() }
  }

  portion = portion_of(shares, has_passed, at)
  Ratio { top: source.top * portion.top, bottom: source.bottom * portion.bottom }
}

// Returns the allowance of each unfinished branch that has been reached.
pub fn allowances_at(start: Fraction, shares: [Share], has_passed: [Bool]) -> List<Product?> {
  require has_passed.size == shares.size

  finished = finished_branches(shares, has_passed)
  first = Product(start)
  var held = List<Product?>()
  for at, portion in portions(shares, finished) {
    parent = shares[at].parent
    if finished[at] or (parent is some(above) and not has_passed[above]) {
      held.push(none)
      continue
    }

    source = if parent is some(above) {
      held[above] else panic("a question that has passed was reached")
    } else {
      first
    }

    held.push(portion.of(source))
  }

  held
}

// Returns what one question holds, or would hold if it had been reached.
pub fn allowance_at(start: Fraction, shares: [Share], has_passed: [Bool], at: Size) -> Fraction {
  require has_passed.size == shares.size and at < shares.size

  all_portions = portions(shares, finished_branches(shares, has_passed))
  var held = all_portions[at].of(Product(start)), inner = at
  while shares[inner].parent is some(parent) {
    held = all_portions[parent].of(held)
    inner = parent
  }

  held.reduced()
}

// Returns the finished branches that have added to what an unfinished one holds, from the top. They
// are its siblings, or those of a question above it.
pub fn givers_to(shares: [Share], has_passed: [Bool], at: Size) -> List<Size> {
  require has_passed.size == shares.size and at < shares.size

  // In each family, this is the member through which an allowance would reach the question.
  var heirs = List<Size?>.filled(shares.size + 1, none), inner: Size? = at
  while inner is some(heir) {
    inner = shares[heir].parent
    heirs[family(inner)] = heir
  }

  finished = finished_branches(shares, has_passed)
  var givers = List<Size>()
  for member, share in reverse shares {
    heir = heirs[family(share.parent)] else continue
    if share.rule == :keep or (share.rule == :next and member >= heir) { continue }
    if finished[member] {
      givers.push(member)
    } else if share.rule == :next {
      heirs[family(share.parent)] = none  // This one takes all that comes from above it.
    }
  }

  givers.reversed()
}

fn finished_branches(shares: [Share], has_passed: [Bool]) -> List<Bool> {
  var finished = copy has_passed
  for at, share in reverse shares {
    if not finished[at] and share.parent is some(parent) { finished[parent] = false }
  }

  finished
}

// No family's parts can overflow these, and unlike a Nat they cost nothing to make in every round.
data Portion { parts: i128, whole: i128 }

fn Portion.of(self, source: Product) -> Product { source.portion(as_nat(@parts), as_nat(@whole)) }

fn as_nat(count: i128) -> Nat { Integer.from_i128(count).magnitude }

fn portions(shares: [Share], finished: [Bool]) -> List<Portion> {
  wholes = family_wholes(shares, finished)
  var carried = List.filled(shares.size + 1, i128(0)), found = List<Portion>()
  for at, share in shares {
    home = family(share.parent)
    handed = if share.rule == :next { carried[home] } else { 0 }
    found.push(
      if finished[at] and share.rule != :keep {
        Portion { parts: 0, whole: 1 }
      } else {
        Portion { parts: handed + share.parts, whole: wholes[home] }
      }
    )

    carried[home] = if finished[at] { carried[home] + share.parts } else { 0 }
  }

  found
}

fn family_wholes(shares: [Share], finished: [Bool]) -> List<i128> {
  var wholes = List.filled(shares.size + 1, i128(0))
  for at, share in shares {
    if not (finished[at] and share.rule == :share) { wholes[family(share.parent)] += share.parts }
  }

  wholes
}
