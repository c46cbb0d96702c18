// Tests one imagined set of p-values in rounds, until a round passes nothing.
import ./allowances { Stake, is_divided }
import ./fraction { Fraction }
import ./handing_on { allowance_of, is_reached }
import ./lemmas/passing
import ./notation { Probability }

// `stakes` and `p_values` are in the outline's order.
pub data Trial { start: read Fraction, stakes: [Stake], p_values: [Probability?] }

// Whether a question that's tested at this moment would pass.
pub spec fn Trial.can_pass(self, has_passed: [Bool], at: Int) -> Bool {
  0 <= at < @stakes.size
    and is_reached(@stakes[at], has_passed)
    and @p_values.get(at) is some(some(p_value))
    and p_value.ratio().is_at_most(allowance_of(@start, @stakes, has_passed, at))
}

// Which questions have passed after this many rounds.
pub spec fn Trial.passed_after(self, count: Int) -> [Bool] {
  decreases count
  claim result.size == @stakes.size

  places = range_list(0, @stakes.size)
  if count <= 0 { return places.map(_ => false) }
  before = @passed_after(count - 1)
  places.map(at => before[at] or @can_pass(before, at))
}

// Which questions have passed after these have been tested, one at a time. Allowances move after
// each test, and a question may be tested many times.
pub spec fn Trial.passed_in_turn(self, order: [Int]) -> [Bool] {
  decreases order.size
  claim result.size == @stakes.size

  last = order.last() else return @passed_after(0)
  before = @passed_in_turn(order[..order.size - 1])
  if @can_pass(before, last) { before.with_item_at(last, true) } else { before }
}

// Whether no other question can pass.
pub spec fn Trial.is_over(self, has_passed: [Bool]) -> Bool {
  has_passed.size == @stakes.size
    and every at, passed in has_passed { passed or not @can_pass(has_passed, at) }
}

// Whether each question that's given a round passes in that one, and then no other can.
pub spec fn Trial.is_recorded_in(self, passed_in: [Size?]) -> Bool {
  @is_over(passed_in.map(entry => entry is not none)) and every at, entry in passed_in {
    if entry is some(round) {
      not @passed_after(round)[at] and @passed_after(round + 1)[at]
    }
  }
}

// Returns the round in which each question passes, if it does. The first is 0.
pub fn Trial.run(self) -> List<Size?> {
  proved require @p_values.size == @stakes.size and is_divided(@start, @stakes)
  claim @is_recorded_in(result)

  if @stakes.all(stake => stake.rule == :keep) {
    downward = @run_downward()
    proof passing.downward_is_in_rounds(self, downward)
    return downward
  }

  var passed_in = List<Size?>.filled(@stakes.size, none), round = 0
  loop {
    invariant @is_recorded_up_to(passed_in, round)

    has_passed = passed_in.map(entry => entry is not none)
    prove has_passed == @passed_after(round)
    passes = @test_round(has_passed)
    if not passes.has(true) { return passed_in }
    for at, does_pass in passes {
      if does_pass { passed_in[at] = round }
    }

    round += 1
  }
}

// Whether `passed_in` has just the questions that pass in the first `count` rounds.
spec fn Trial.is_recorded_up_to(self, passed_in: [Size?], count: Int) -> Bool {
  count >= 0 and passed_in.size == @stakes.size and every at, entry in passed_in {
    (entry is not none) == @passed_after(count)[at]
      and if entry is some(round) {
        not @passed_after(round)[at] and @passed_after(round + 1)[at]
      }
  }
}

// Returns which questions pass in this round.
fn Trial.test_round(self, has_passed: [Bool]) -> List<Bool> {
  proved require @p_values.size == @stakes.size and is_divided(@start, @stakes)
  proved require has_passed.size == @stakes.size
  claim result.size == @stakes.size
  claim every at, passes in result { passes == (not has_passed[at] and @can_pass(has_passed, at)) }

  held = handing_on.allowances_at(@start, @stakes, has_passed)
  List.filled_by(held.size, at => {
    not has_passed[at]
      and held[at] is some(allowance)
      and @p_values[at] is some(p_value)
      and allowance.covers(p_value)
  })
}

// Whether a question's p-value is within the Allowance column's figure.
pub spec fn Trial.is_within_column(self, at: Int) -> Bool {
  0 <= at < @stakes.size
    and @p_values.get(at) is some(some(p_value))
    and p_value.ratio().is_at_most(@stakes[at].allowance.ratio())
}

// Whether a question passes in the round after its parent, or never if it's not within that figure.
pub spec fn Trial.follows_parent(self, passed_in: [Size?], at: Int) -> Bool {
  require 0 <= at < passed_in.size <= @stakes.size

  if not @is_within_column(at) { return passed_in[at] is none }
  parent = @stakes[at].parent else return passed_in[at] == 0
  if parent >= at { return false }
  earlier = passed_in[parent] else return passed_in[at] is none
  passed_in[at] is some(round) and round == earlier + 1
}

// Where nothing is handed on, a question passes in the round after its parent or never. So one look
// at each is enough, however deep the tree is.
fn Trial.run_downward(self) -> List<Size?> {
  proved require @p_values.size == @stakes.size and is_divided(@start, @stakes)
  proved require every stake in @stakes { stake.rule == :keep }
  claim result.size == @stakes.size and every at in 0..result.size { @follows_parent(result, at) }

  var passed_in = List<Size?>()
  for at, stake in @stakes {
    invariant passed_in.size == at and every done in 0..at { @follows_parent(passed_in, done) }

    round: Size? = if stake.parent is some(parent) {
      passed_in[parent].map(earlier => earlier + 1)
    } else {
      0
    }

    passes =
      round is not none and @p_values[at] is some(p_value) and p_value.is_at_most(stake.allowance)
    passed_in.push(if passes { round } else { none })
  }

  passed_in
}
