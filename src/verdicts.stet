// Gives each question its verdict, once the rounds are over.
import ./allowances { Stake, is_divided }
import ./fraction { Fraction }
import ./notation { Probability }
import ./rounds { Trial }

// `no_p_value` is a question that holds an allowance and has nothing to compare with it. `blocked`
// is one that holds none, since a question above it didn't pass.
pub type Verdict = passed | failed | no_p_value | blocked

// What happens in one set of p-values. `passed_in` is the round in which a question passed. All
// three lists are in the outline's order.
pub data Outcome { p_values: List<Probability?>, passed_in: List<Size?>, verdicts: List<Verdict> }

// The verdict that a question deserves, given the rounds.
pub spec fn deserved(
  stake: Stake,
  p_values: [Probability?],
  passed_in: [Size?],
  at: Int,
) -> Verdict {
  require 0 <= at < passed_in.size and at < p_values.size

  if passed_in[at] is not none { return :passed }
  if stake.parent is some(parent) and passed_in.get(parent) is not some(some(_)) { return :blocked }
  if p_values[at] is none { :no_p_value } else { :failed }
}

pub spec fn is_judged(start: Fraction, stakes: [Stake], outcome: Outcome) -> Bool {
  outcome.verdicts.size == stakes.size
    and outcome.p_values.size == stakes.size
    and outcome.passed_in.size == stakes.size
    and Trial { start, stakes, p_values: outcome.p_values }.is_recorded_in(outcome.passed_in)
    and every at, stake in stakes {
      outcome.verdicts[at] == deserved(stake, outcome.p_values, outcome.passed_in, at)
    }
}

pub fn judge(start: Fraction, stakes: [Stake], take p_values: List<Probability?>) -> Outcome {
  proved require p_values.size == stakes.size and is_divided(start, stakes)
  claim is_judged(start, stakes, result) and result.p_values == old p_values

  passed_in = Trial { start, stakes, p_values }.run()
  var verdicts = List<Verdict>()
  for at, stake in stakes {
    verdicts.push(
      if passed_in[at] is not none {
        :passed
      } else if stake.parent is some(parent) and passed_in[parent] is none {
        :blocked
      } else if p_values[at] is none {
        :no_p_value
      } else {
        :failed
      }
    )
  }

  Outcome { p_values, passed_in, verdicts }
}

pub fn Outcome.pass_count(self) -> Size { @verdicts.count(verdict => verdict == :passed) }

// Returns which questions had passed when this one got its verdict. That was as the round in which
// it passed began, or else the last round.
pub fn Outcome.moment_of(self, at: Size) -> List<Bool> {
  @passed_in.map(entry => {
    round = entry else return false
    @passed_in[at] is not some(own) or round < own
  })
}
