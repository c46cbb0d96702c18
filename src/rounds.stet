// Tests one imagined set of p-values in rounds, until a round passes nothing.
import ./allowances { Share }
import ./fraction { Fraction, Ratio }
import ./handing_on { allowance_of, is_reached }
import ./notation { Probability }

// `shares` and `p_values` are in the outline's order.
pub data Trial { start: read Fraction, shares: [Share], p_values: [Probability?] }

pub spec fn is_within(p_value: Fraction, allowance: Ratio) -> Bool {
  p_value.top() * allowance.bottom <= allowance.top * p_value.bottom()
}

// Whether a question that's tested at this moment would pass.
pub spec fn Trial.can_pass(self, has_passed: [Bool], at: Int) -> Bool {
  0 <= at < @shares.size
    and is_reached(@shares[at], has_passed)
    and @p_values.get(at) is some(some(p_value))
    and is_within(p_value, allowance_of(@start, @shares, has_passed, at))
}

// Which questions have passed after this many rounds.
pub spec fn Trial.passed_after(self, count: Int) -> [Bool] {
  decreases count
  claim result.size == @shares.size

  places = range_list(0, @shares.size)
  if count <= 0 { return places.map(_ => false) }
  before = @passed_after(count - 1)
  places.map(at => before[at] or @can_pass(before, at))
}

// Whether no other question can pass.
pub spec fn Trial.is_over(self, has_passed: [Bool]) -> Bool {
  has_passed.size == @shares.size
    and every at, passed in has_passed { passed or not @can_pass(has_passed, at) }
}

// Whether each question that's given a round passes in that one, and then no other can.
pub spec fn Trial.is_recorded_in(self, passed_in: [Size?]) -> Bool {
  @is_over(passed_in.map(entry => entry is not none)) and every at, entry in passed_in {
    if entry is some(round) {
      not @passed_after(round)[at] and @passed_after(round + 1)[at]
    }
  }
}

// Returns the round in which each question passes, if it does. The first is 0.
pub fn Trial.run(self) -> List<Size?> {
  require @p_values.size == @shares.size
  claim @is_recorded_in(result)

  if @shares.all(share => share.rule == :keep) { return @run_downward() }

  var passed_in = List<Size?>.filled(@shares.size, none), round = 0
  loop {
    has_passed = passed_in.map(entry => entry is not none)
    var is_last = true
    for at, held in handing_on.allowances_at(@start, @shares, has_passed) {
      if not has_passed[at]
          and held is some(allowance)
          and @p_values[at] is some(p_value)
          and allowance.covers(p_value) {
        passed_in[at] = round
        is_last = false
      }
    }

    if is_last { return passed_in }
    round += 1
  }
}

// Where nothing is handed on, a question passes in the round after its parent or never. So one look
// at each is enough, however deep the tree is.
fn Trial.run_downward(self) -> List<Size?> {
  var passed_in = List<Size?>()
  for at, share in @shares {
    round: Size? = if share.parent is some(parent) {
      passed_in[parent].map(earlier => earlier + 1)
    } else {
      0
    }

    passes =
      round is not none and @p_values[at] is some(p_value) and p_value.is_at_most(share.allowance)
    passed_in.push(if passes { round } else { none })
  }

  passed_in
}
