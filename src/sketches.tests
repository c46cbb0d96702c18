// Builds outlines and plans for tests. In a sketch such as "A*4 -B --C D", each dash nests a
// question one level deeper, and *4 gives it four parts.
import ./fraction { Fraction }
import ./notation
import ./outline { Outline }
import ./plan { Plan, Scenario, StartingAllowance }

pub const heart_json: [u8] = embed "../examples/heart.json"

pub fn from_sketch(sketch: Str) -> Outline {
  var outline = Outline()
  for word in sketch.words() {
    depth = word.count("-")
    (name, digits) = word[depth..].cut('*')
    parts = (digits else "1").to_int() else panic("bad parts in {word}")
    if not outline.append(depth, name, parts) { panic("{word} has no parent") }
  }

  outline
}

pub fn to_sketch(outline: Outline) -> Text {
  var words = List<Text>()
  for at, question in outline.questions {
    parts = if question.parts == 1 { "" } else { "*{question.parts}" }
    words.push("{"-".repeat(outline.depths[at])}{question.name}{parts}")
  }

  words.join(" ")
}

// One line of a generated outline. It's nested `climb` levels less deep than it could be.
pub data Line { climb: Climb, parts: FewParts }
pub type Climb = Int where 0 <= it <= 3
pub type FewParts = Int where 1 <= it <= 7

pub fn from_lines(lines: [Line]) -> Outline {
  var outline = Outline(), deepest = 0
  for at, line in lines {
    depth = max(deepest - line.climb, 0)
    if not outline.append(depth, "N{at}", line.parts) { panic("line {at} has no parent") }
    deepest = depth + 1
  }

  outline
}

// A generated starting allowance, which is top / (top + rest).
pub data Start { top: FewParts, rest: Rest }
pub type Rest = Int where 1 <= it <= 200

pub fn Start.allowance(self) -> StartingAllowance { Fraction.of(u64(@top), u64(@top + @rest)) }

// Each of `sets` lists p-values in the outline's order, with ? for a missing one.
pub fn plan_of(take outline: Outline, sets: [Str]) -> Plan {
  scenarios = List.filled_by(sets.size, set => Scenario { name: "Set {set + 1}" })
  var draft = Plan { ..Plan(), outline, scenarios }
  for set, p_values in sets {
    for at, word in p_values.words().list() {
      if word != "?" {
        draft.set_p_value(set, at, notation.parse(word) else panic("bad {word}"))
      }
    }
  }

  draft
}
