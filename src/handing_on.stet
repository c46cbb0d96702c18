// What each question holds at one moment of a trial, once the finished branches have handed their
// parts on. A moment is a list that says which questions have passed, in the outline's order.
import big { Integer, Nat }
import ./allowances { Share, family, is_tree }
import ./fraction { Fraction, Product, Ratio }

// Whether every question above this one has passed.
pub spec fn is_reached(share: Share, has_passed: [Bool]) -> Bool {
  if share.parent is some(parent) { has_passed.get(parent) == some(true) } else { true }
}

// Whether the question at `at` and all beneath it have passed.
pub spec fn is_finished(shares: [Share], has_passed: [Bool], at: Int) -> Bool {
  decreases shares.size - at

  has_passed.get(at) == some(true) and every child in at + 1..shares.size {
    if shares[child].parent == at { is_finished(shares, has_passed, child) }
  }
}

// Under next, the parts that come down a family to the place `at`. A finished member adds its own
// and sends them all on, and an unfinished one takes them.
pub spec fn parts_carried(shares: [Share], has_passed: [Bool], parent: Int?, at: Int) -> Int {
  require at <= shares.size
  decreases at
  claim result >= 0

  if at <= 0 { return 0 }
  above = parts_carried(shares, has_passed, parent, at - 1)
  if shares[at - 1].parent != parent { return above }
  if is_finished(shares, has_passed, at - 1) { above + shares[at - 1].parts } else { 0 }
}

// The parts that a member counts for when its family's allowance is divided. Under share, a
// finished one counts for none.
pub spec fn parts_counted(shares: [Share], has_passed: [Bool], at: Int) -> Int {
  require 0 <= at < shares.size

  if shares[at].rule == :share and is_finished(shares, has_passed, at) {
    0
  } else {
    shares[at].parts
  }
}

pub spec fn whole_of(shares: [Share], has_passed: [Bool], parent: Int?) -> Int {
  range_list(0, shares.size).sum(at => {
    if shares[at].parent == parent { parts_counted(shares, has_passed, at) } else { 0 }
  })
}

// How much of its family's allowance a question has. What's handed on has left its giver.
pub spec fn portion_of(shares: [Share], has_passed: [Bool], at: Int) -> Ratio {
  require 0 <= at < shares.size
  claim result.top >= 0 and result.bottom > 0

  share = shares[at]
  if share.rule != :keep and is_finished(shares, has_passed, at) {
    return Ratio { top: 0, bottom: 1 }
  }

  handed = if share.rule == :next { parts_carried(shares, has_passed, share.parent, at) } else { 0 }
  Ratio { top: share.parts + handed, bottom: whole_of(shares, has_passed, share.parent) }
}

// What a question holds at this moment, or would hold if it had been reached.
pub spec fn allowance_of(start: Fraction, shares: [Share], has_passed: [Bool], at: Int) -> Ratio {
  require 0 <= at < shares.size
  decreases at
  claim result.top >= 0 and result.bottom > 0

  source = if shares[at].parent is some(parent) and parent < at {
    allowance_of(start, shares, has_passed, parent)
  } else {
    start.ratio()
  }

  source.times(portion_of(shares, has_passed, at))
}

// The allowance that the family under this parent divides.
pub spec fn source_of(start: Fraction, shares: [Share], has_passed: [Bool], parent: Int?) -> Ratio {
  require if parent is some(at) { 0 <= at < shares.size }

  if parent is some(at) { allowance_of(start, shares, has_passed, at) } else { start.ratio() }
}

pub spec fn is_held(
  start: Fraction,
  shares: [Share],
  has_passed: [Bool],
  at: Int,
  entry: Product?,
) -> Bool {
  require 0 <= at < shares.size

  is_open = is_reached(shares[at], has_passed) and not is_finished(shares, has_passed, at)
  amount = entry else return not is_open
  is_open and amount.ratio() == allowance_of(start, shares, has_passed, at)
}

// Returns the allowance of each unfinished branch that has been reached.
pub fn allowances_at(start: Fraction, shares: [Share], has_passed: [Bool]) -> List<Product?> {
  proved require has_passed.size == shares.size and is_tree(shares)
  claim result.size == shares.size
  claim every at, entry in result { is_held(start, shares, has_passed, at, entry) }

  finished = finished_branches(shares, has_passed)
  first = Product(start)
  var held = List<Product?>()
  for at, portion in portions(shares, has_passed, finished) {
    invariant held.size == at

    parent = shares[at].parent
    if finished[at] or (parent is some(above) and not has_passed[above]) {
      held.push(none)
      continue
    }

    source = if parent is some(above) {
      held[above] else panic("a question that has passed was reached")
    } else {
      first
    }

    held.push(portion.of(source))
  }

  held
}

// Returns what one question holds, or would hold if it had been reached.
pub fn allowance_at(start: Fraction, shares: [Share], has_passed: [Bool], at: Size) -> Fraction {
  require has_passed.size == shares.size and at < shares.size
  proved require is_tree(shares)
  spec wanted = allowance_of(start, shares, has_passed, at)
  claim result.equals(wanted.top, wanted.bottom)

  all_portions = portions(shares, has_passed, finished_branches(shares, has_passed))
  var portion = Product { numerator: as_nat(1), denominator: as_nat(1) }, inner: Size? = at
  while inner is some(member) {
    invariant (inner else -1) < shares.size
    invariant portion.ratio().bottom > 0
    invariant wanted == source_of(start, shares, has_passed, inner).times(portion.ratio())

    portion = all_portions[member].of(portion)
    inner = shares[member].parent
  }

  start.portion(portion.numerator, portion.denominator)
}

// Returns the finished branches that have added to what an unfinished one holds, from the top. They
// are its siblings, or those of a question above it.
pub fn givers_to(shares: [Share], has_passed: [Bool], at: Size) -> List<Size> {
  require has_passed.size == shares.size and at < shares.size
  proved require is_tree(shares)

  // In each family, this is the member through which an allowance would reach the question.
  var heirs = List<Size?>.filled(shares.size + 1, none), inner: Size? = at
  while inner is some(heir) {
    inner = shares[heir].parent
    heirs[family(inner)] = heir
  }

  finished = finished_branches(shares, has_passed)
  var givers = List<Size>()
  for member, share in reverse shares {
    heir = heirs[family(share.parent)] else continue
    if share.rule == :keep or (share.rule == :next and member >= heir) { continue }
    if finished[member] {
      givers.push(member)
    } else if share.rule == :next {
      heirs[family(share.parent)] = none  // This one takes all that comes from above it.
    }
  }

  givers.reversed()
}

spec fn lists_finished(shares: [Share], has_passed: [Bool], finished: [Bool]) -> Bool {
  finished.size == shares.size
    and every at, entry in finished { entry == is_finished(shares, has_passed, at) }
}

fn finished_branches(shares: [Share], has_passed: [Bool]) -> List<Bool> {
  proved require has_passed.size == shares.size and is_tree(shares)
  claim lists_finished(shares, has_passed, result)

  var finished = copy has_passed
  for at, share in reverse shares {
    invariant every outer in 0..at {
      finished[outer]
        == (has_passed[outer] and every child in at..shares.size {
          if shares[child].parent == outer { is_finished(shares, has_passed, child) }
        })
    }

    if not finished[at] and share.parent is some(parent) { finished[parent] = false }
  }

  finished
}

// No family's parts can overflow these, and unlike a Nat they cost nothing to make in every round.
data Portion { parts: i128, whole: i128 }

spec fn Portion.ratio(self) -> Ratio { Ratio { top: @parts, bottom: @whole } }

fn Portion.of(self, source: Product) -> Product { source.portion(as_nat(@parts), as_nat(@whole)) }

fn as_nat(count: i128) -> Nat { Integer.from_i128(count).magnitude }

fn portions(shares: [Share], has_passed: [Bool], finished: [Bool]) -> List<Portion> {
  proved require lists_finished(shares, has_passed, finished)
  claim result.size == shares.size
  claim every at, portion in result { portion.ratio() == portion_of(shares, has_passed, at) }

  wholes = family_wholes(shares, has_passed, finished)
  var carried = List.filled(shares.size + 1, i128(0)), found = List<Portion>()
  for at, share in shares {
    invariant every other in shares {
      carried.get(family(other.parent)) is not some(parts)
        or parts == parts_carried(shares, has_passed, other.parent, at)
    }

    home = family(share.parent)
    handed = if share.rule == :next { carried[home] } else { 0 }
    found.push(
      if finished[at] and share.rule != :keep {
        Portion { parts: 0, whole: 1 }
      } else {
        Portion { parts: handed + share.parts, whole: wholes[home] }
      }
    )

    carried[home] = if finished[at] { carried[home] + share.parts } else { 0 }
  }

  found
}

fn family_wholes(shares: [Share], has_passed: [Bool], finished: [Bool]) -> List<i128> {
  proved require lists_finished(shares, has_passed, finished)
  claim every share in shares {
    result.get(family(share.parent)) is not some(whole)
      or whole == whole_of(shares, has_passed, share.parent)
  }

  var wholes = List.filled(shares.size + 1, i128(0))
  for at, share in shares {
    invariant every other in shares {
      wholes.get(family(other.parent)) is not some(whole)
        or whole == range_list(0, at).sum(done => {
          if shares[done].parent == other.parent {
            parts_counted(shares, has_passed, done)
          } else {
            0
          }
        })
    }

    if not (finished[at] and share.rule == :share) { wholes[family(share.parent)] += share.parts }
  }

  wholes
}
