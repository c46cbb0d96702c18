// Builds outlines and plans for tests. In a sketch such as "A*4 -B --C D", each dash nests a
// question one level deeper, and *4 gives it four parts. In ":share A:next -B -C D", the top level
// is under share, and A's children are under next.
import ./fraction { Fraction }
import ./notation
import ./outline { Outline, Rule }
import ./plan { Plan, PValueSet, Allowance }

pub const heart_json: [u8] = embed "../examples/heart.json"

pub fn from_sketch(sketch: Str) -> Outline {
  var outline = Outline()
  for word in sketch.words() {
    (question, rule_name) = word.cut(':')
    rule = Rule.from_name(rule_name else "keep") else panic("bad rule in {word}")
    if question.is_empty() {
      outline.set_rule(none, rule)
      continue
    }

    depth = question.count("-")
    (name, digits) = question[depth..].cut('*')
    parts = (digits else "1").to_int() else panic("bad parts in {word}")
    if not outline.append(depth, name, parts) { panic("{word} has no parent") }
    outline.set_rule(outline.size() - 1, rule)
  }

  outline
}

pub fn to_sketch(outline: Outline) -> Text {
  var words = List<Text>()
  if outline.top_level_rule != :keep { words.push(":{outline.top_level_rule.name}") }
  for at, question in outline.questions {
    parts = if question.parts == 1 { "" } else { "*{question.parts}" }
    rule = if question.children_rule == :keep { "" } else { ":{question.children_rule.name}" }
    words.push("{"-".repeat(outline.depths[at])}{question.name}{parts}{rule}")
  }

  words.join(" ")
}

// One line of a generated outline. It's nested `climb` levels less deep than it could be.
pub data Line { climb: Climb, parts: FewParts, children_rule: Rule }
pub type Climb = Int where 0 <= it <= 3
pub type FewParts = Int where 1 <= it <= 7

pub fn from_lines(lines: [Line], top_level_rule: Rule = :keep) -> Outline {
  var outline = Outline(), deepest = 0
  outline.set_rule(none, top_level_rule)
  for at, line in lines {
    depth = max(deepest - line.climb, 0)
    if not outline.append(depth, "N{at}", line.parts) { panic("line {at} has no parent") }
    outline.set_rule(at, line.children_rule)
    deepest = depth + 1
  }

  outline
}

// A generated starting allowance, which is top / (top + rest).
pub data Start { top: FewParts, rest: Rest }
pub type Rest = Int where 1 <= it <= 200

pub fn Start.allowance(self) -> Allowance { Fraction.of(u64(@top), u64(@top + @rest)) }

// Each of `p_value_lists` has p-values in the outline's order, with ? for a missing one.
pub fn plan_of(take outline: Outline, p_value_lists: [Str]) -> Plan {
  sets = List.filled_by(p_value_lists.size, set_index => PValueSet { name: "Set {set_index + 1}" })
  var draft = Plan { ..Plan(), outline, sets }
  for set_index, p_values in p_value_lists {
    for at, word in p_values.words().list() {
      if word != "?" {
        draft.set_p_value(set_index, at, notation.parse(word) else panic("bad {word}"))
      }
    }
  }

  draft
}
