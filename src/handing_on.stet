// What each question holds at one moment of a trial, once the finished branches have handed their
// parts on. A moment is a list that says which questions have passed, in the outline's order.
import big { Integer, Nat }
import ./allowances { Stake, family, is_tree }
import ./fraction { Fraction, Product, Ratio }

// Whether every question above this one has passed.
pub spec fn is_reached(stake: Stake, has_passed: [Bool]) -> Bool {
  if stake.parent is some(parent) { has_passed.get(parent) == some(true) } else { true }
}

// Whether the question at `at` and all beneath it have passed.
pub spec fn is_finished(stakes: [Stake], has_passed: [Bool], at: Int) -> Bool {
  decreases stakes.size - at

  has_passed.get(at) == some(true) and every child in at + 1..stakes.size {
    if stakes[child].parent == at { is_finished(stakes, has_passed, child) }
  }
}

// Under next, the parts that come down a family to the place `at`. A finished member adds its own
// and sends them all on, and an unfinished one takes them.
pub spec fn parts_carried(stakes: [Stake], has_passed: [Bool], parent: Int?, at: Int) -> Int {
  require at <= stakes.size
  decreases at
  claim result >= 0

  if at <= 0 { return 0 }
  above = parts_carried(stakes, has_passed, parent, at - 1)
  if stakes[at - 1].parent != parent { return above }
  if is_finished(stakes, has_passed, at - 1) { above + stakes[at - 1].parts } else { 0 }
}

// The parts that a member counts for when its family's allowance is divided. Under share, a
// finished one counts for none.
pub spec fn parts_counted(stakes: [Stake], has_passed: [Bool], at: Int) -> Int {
  require 0 <= at < stakes.size

  if stakes[at].rule == :share and is_finished(stakes, has_passed, at) {
    0
  } else {
    stakes[at].parts
  }
}

pub spec fn whole_of(stakes: [Stake], has_passed: [Bool], parent: Int?) -> Int {
  range_list(0, stakes.size).sum(at => {
    if stakes[at].parent == parent { parts_counted(stakes, has_passed, at) } else { 0 }
  })
}

// How much of its family's allowance a question has. What's handed on has left its giver.
pub spec fn portion_of(stakes: [Stake], has_passed: [Bool], at: Int) -> Ratio {
  require 0 <= at < stakes.size
  claim result.top >= 0 and result.bottom > 0

  stake = stakes[at]
  if stake.rule != :keep and is_finished(stakes, has_passed, at) {
    return Ratio { top: 0, bottom: 1 }
  }

  handed = if stake.rule == :next { parts_carried(stakes, has_passed, stake.parent, at) } else { 0 }
  Ratio { top: stake.parts + handed, bottom: whole_of(stakes, has_passed, stake.parent) }
}

// What a question holds at this moment, or would hold if it had been reached.
pub spec fn allowance_of(start: Fraction, stakes: [Stake], has_passed: [Bool], at: Int) -> Ratio {
  require 0 <= at < stakes.size
  decreases at
  claim result.top >= 0 and result.bottom > 0

  source = if stakes[at].parent is some(parent) and parent < at {
    allowance_of(start, stakes, has_passed, parent)
  } else {
    start.ratio()
  }

  source.times(portion_of(stakes, has_passed, at))
}

// What each question holds at one moment, or would hold if it had been reached.
pub spec fn amounts_at(start: Fraction, stakes: [Stake], has_passed: [Bool]) -> [Ratio] {
  opaque

  claim result.size == stakes.size
  claim every at, amount in result { amount == allowance_of(start, stakes, has_passed, at) }

  range_list(0, stakes.size).map(at => allowance_of(start, stakes, has_passed, at))
}

// What the family under this parent divides at this moment.
pub spec fn source_of(start: Fraction, stakes: [Stake], has_passed: [Bool], parent: Int?) -> Ratio {
  require if parent is some(at) { 0 <= at < stakes.size }

  if parent is some(at) { allowance_of(start, stakes, has_passed, at) } else { start.ratio() }
}

pub spec fn is_held(
  start: Fraction,
  stakes: [Stake],
  has_passed: [Bool],
  at: Int,
  entry: Product?,
) -> Bool {
  require 0 <= at < stakes.size

  is_open = is_reached(stakes[at], has_passed) and not is_finished(stakes, has_passed, at)
  amount = entry else return not is_open
  is_open and amount.ratio() == allowance_of(start, stakes, has_passed, at)
}

// Returns the allowance of each unfinished branch that has been reached.
pub fn allowances_at(start: Fraction, stakes: [Stake], has_passed: [Bool]) -> List<Product?> {
  proved require has_passed.size == stakes.size and is_tree(stakes)
  claim result.size == stakes.size
  claim every at, entry in result { is_held(start, stakes, has_passed, at, entry) }

  finished = finished_branches(stakes, has_passed)
  first = Product(start)
  var held = List<Product?>()
  for at, portion in portions(stakes, has_passed, finished) {
    invariant held.size == at

    parent = stakes[at].parent
    if finished[at] or (parent is some(above) and not has_passed[above]) {
      held.push(none)
      continue
    }

    source = if parent is some(above) {
      held[above] else panic("a question that has passed was reached")
    } else {
      first
    }

    held.push(portion.of(source))
  }

  held
}

// Returns what one question holds, or would hold if it had been reached.
pub fn allowance_at(start: Fraction, stakes: [Stake], has_passed: [Bool], at: Size) -> Fraction {
  require has_passed.size == stakes.size and at < stakes.size
  proved require is_tree(stakes)
  spec wanted = allowance_of(start, stakes, has_passed, at)
  claim result.equals(wanted.top, wanted.bottom)

  all_portions = portions(stakes, has_passed, finished_branches(stakes, has_passed))
  var portion = Product { numerator: as_nat(1), denominator: as_nat(1) }, inner: Size? = at
  while inner is some(member) {
    invariant (inner else -1) < stakes.size
    invariant portion.ratio().bottom > 0
    invariant wanted == source_of(start, stakes, has_passed, inner).times(portion.ratio())

    portion = all_portions[member].of(portion)
    inner = stakes[member].parent
  }

  start.portion(portion.numerator, portion.denominator)
}

// Returns the finished branches that have added to what an unfinished one holds, from the top. They
// are its siblings, or those of a question above it.
pub fn givers_to(stakes: [Stake], has_passed: [Bool], at: Size) -> List<Size> {
  require has_passed.size == stakes.size and at < stakes.size
  proved require is_tree(stakes)

  // In each family, this is the member through which an allowance would reach the question.
  var heirs = List<Size?>.filled(stakes.size + 1, none), inner: Size? = at
  while inner is some(heir) {
    inner = stakes[heir].parent
    heirs[family(inner)] = heir
  }

  finished = finished_branches(stakes, has_passed)
  var givers = List<Size>()
  for member, stake in reverse stakes {
    heir = heirs[family(stake.parent)] else continue
    if stake.rule == :keep or (stake.rule == :next and member >= heir) { continue }
    if finished[member] {
      givers.push(member)
    } else if stake.rule == :next {
      heirs[family(stake.parent)] = none  // This one takes all that comes from above it.
    }
  }

  givers.reversed()
}

spec fn lists_finished(stakes: [Stake], has_passed: [Bool], finished: [Bool]) -> Bool {
  finished.size == stakes.size
    and every at, entry in finished { entry == is_finished(stakes, has_passed, at) }
}

fn finished_branches(stakes: [Stake], has_passed: [Bool]) -> List<Bool> {
  proved require has_passed.size == stakes.size and is_tree(stakes)
  claim lists_finished(stakes, has_passed, result)

  var finished = copy has_passed
  for at, stake in reverse stakes {
    invariant every outer in 0..at {
      finished[outer]
        == (has_passed[outer] and every child in at..stakes.size {
          if stakes[child].parent == outer { is_finished(stakes, has_passed, child) }
        })
    }

    if not finished[at] and stake.parent is some(parent) { finished[parent] = false }
  }

  finished
}

// No family's parts can overflow these, and unlike a Nat they cost nothing to make in every round.
data Portion { parts: i128, whole: i128 }

spec fn Portion.ratio(self) -> Ratio { Ratio { top: @parts, bottom: @whole } }

fn Portion.of(self, source: Product) -> Product { source.portion(as_nat(@parts), as_nat(@whole)) }

fn as_nat(count: i128) -> Nat { Integer.from_i128(count).magnitude }

fn portions(stakes: [Stake], has_passed: [Bool], finished: [Bool]) -> List<Portion> {
  proved require lists_finished(stakes, has_passed, finished)
  claim result.size == stakes.size
  claim every at, portion in result { portion.ratio() == portion_of(stakes, has_passed, at) }

  wholes = family_wholes(stakes, has_passed, finished)
  var carried = List.filled(stakes.size + 1, i128(0)), found = List<Portion>()
  for at, stake in stakes {
    invariant every other in stakes {
      carried.get(family(other.parent)) is not some(parts)
        or parts == parts_carried(stakes, has_passed, other.parent, at)
    }

    home = family(stake.parent)
    handed = if stake.rule == :next { carried[home] } else { 0 }
    found.push(
      if finished[at] and stake.rule != :keep {
        Portion { parts: 0, whole: 1 }
      } else {
        Portion { parts: handed + stake.parts, whole: wholes[home] }
      }
    )

    carried[home] = if finished[at] { carried[home] + stake.parts } else { 0 }
  }

  found
}

fn family_wholes(stakes: [Stake], has_passed: [Bool], finished: [Bool]) -> List<i128> {
  proved require lists_finished(stakes, has_passed, finished)
  claim every stake in stakes {
    result.get(family(stake.parent)) is not some(whole)
      or whole == whole_of(stakes, has_passed, stake.parent)
  }

  var wholes = List.filled(stakes.size + 1, i128(0))
  for at, stake in stakes {
    invariant every other in stakes {
      wholes.get(family(other.parent)) is not some(whole)
        or whole == range_list(0, at).sum(done => {
          if stakes[done].parent == other.parent {
            parts_counted(stakes, has_passed, done)
          } else {
            0
          }
        })
    }

    if not (finished[at] and stake.rule == :share) { wholes[family(stake.parent)] += stake.parts }
  }

  wholes
}
