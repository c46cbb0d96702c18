// Everything that the statistician enters.
import ./fraction { Fraction }
import ./notation { Probability }
import ./numerals { stands_for, written_value }
import ./outline { Name, Outline, QuestionId }

// An allowance that can be entered, to start with or for one question. With 0 nothing could be
// shown, and with 1 nothing would be controlled.
pub type Allowance = Probability where is_between_0_and_1(it), "must be between 0 and 1"

// An imagined set of p-values. They go by id, so each follows its question through the tree. Those
// of a removed question are harmless, since its id isn't used again. They're frozen so that the
// versions that undo keeps share the sets that they have in common.
pub data PValueSet { name: Name, p_values: Frozen<Map<QuestionId, Probability>> = Frozen.of(Map()) }

pub type PValueSets = List<PValueSet> where it.size > 0, "must have at least one set"

pub data Plan { start: Allowance, outline: Outline, sets: PValueSets }

fn is_between_0_and_1(value: Fraction) -> Bool {
  not value.is_zero() and value.numerator.compare(value.denominator) < 0
}

pub fn parse_allowance(text: Str) -> Allowance? {
  claim if result is some(start) { stands_for(text, start) }
  claim (result is not none)
    == (written_value(text.trim()) is some(value) and 0 < value.top < value.bottom)

  Allowance.of(try notation.parse(text))
}

pub fn Plan.new() -> Plan {
  Plan { start: Fraction.of(1, 20), outline: Outline(), sets: [PValueSet { name: "Set 1" }] }
}

pub fn Plan.set_p_value(edit self, set_index: Size, at: Size, p_value: Probability?) {
  require set_index < @sets.size and at < @outline.size()

  // It's given to that question in that set, and to no other.
  claim @outline == old @outline and @start == old @start
  claim @sets.size == (old @sets).size
  claim every each_index, set in @sets {
    every each_at, question in @outline.questions {
      earlier = (old @sets)[each_index].p_values.get(question.id)
      set.p_values.get(question.id)
        == if each_index == set_index and each_at == at { p_value } else { earlier }
    }
  }

  id = @outline.questions[at].id
  @sets[set_index].p_values.edit_value(p_values => {
    if p_value is some(value) { p_values[id] = value } else { _ = p_values.swap_remove(id) }
  })
}

// Returns the p-value of each question, in the outline's order.
pub fn PValueSet.in_order(self, outline: Outline) -> List<Probability?> {
  outline.questions.map(question => @p_values.get(question.id))
}
