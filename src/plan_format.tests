import ./sketches { Line, Start, from_lines, from_sketch, plan_of, to_sketch }

const sample = """
  \{"starting_allowance": "0.025",
   "questions": [\{"name": "A", "depth": 0, "parts": 3}, \{"name": "B", "depth": 1, "parts": 1}],
   "sets": [\{"name": "Hopeful", "p_values": ["1/3", null]}]}
  """

fn refusal(from: Str, to: Str) -> Text {
  _ = decode(sample.replace(from, to)) catch e { return e.reason }
  "accepted"
}

test "a file is read" {
  loaded = decode(sample)
  expect notation.as_fraction(loaded.start) == "1/40" and to_sketch(loaded.outline) == "A*3 -B"
  expect loaded.sets[0].name == "Hopeful"
  expect loaded.sets[0].in_order(loaded.outline) == [notation.parse("1/3"), none]
}

test "a file is written as it was read" {
  expect encode(decode(sample)).words().list().join("") == sample.words().list().join("")
}

test "a file that breaks a rule is refused, with the reason" {
  expect refusal("0.025", each("0", "1", "x")) == "the starting allowance must be between 0 and 1"
  expect refusal(`"depth": 0`, `"depth": 1`) == "Q1 is nested too deep to have a parent"
  expect refusal(`"depth": 1`, `"depth": 2`) == "Q2 is nested too deep to have a parent"
  expect refusal("1/3", "4/3") == "the p-value of Q1 in Hopeful must be from 0 to 1"
  expect refusal(", null", "") == "Hopeful needs a p-value or a null for each question"
  expect refusal(`{"name": "Hopeful", "p_values": ["1/3", null]}`, "")
    == "it has no set of p-values"
  expect refusal(`"parts": 3`, `"parts": 0`).contains("questions[0].parts")
  expect refusal(`"B"`, `"\u001b[2J"`).contains("questions[1].name")
}

test "a field that saving would erase is refused" {
  expect refusal(`"parts": 3`, `"parts": 3, "note": "primary"`)
    .starts_with(`"questions[0].*": isn't known`)
}

test "rules are read and written, even that of a question with no children" {
  text = sample
    .replace(`"questions"`, `"top_level_rule": "share", "questions"`)
    .replace(`"parts": 1`, `"parts": 1, "children_rule": "next"`)
  expect to_sketch(decode(text).outline) == ":share A*3 -B:next"
  expect encode(decode(text)).words().list().join("") == text.words().list().join("")
  expect decode(text.replace("share", "keep").replace("next", "keep")) == decode(sample)
}

test "an unknown rule is refused" {
  rule = each(`"shrae"`, `"Next"`, `""`, "1", "true")
  expect refusal(`"questions"`, "\"top_level_rule\": {rule}, \"questions\"")
    .contains("top_level_rule")
  expect refusal(`"parts": 3`, "\"parts\": 3, \"children_rule\": {rule}")
    .contains("questions[0].children_rule")
}

test "a plan reads back as it was" (rows: List<(Line, u8?)>, rule: Rule, start: Start) {
  p_values = rows.map(row => row.1.map(top => "{top}/300") else "?").join(" ")
  var original = plan_of(from_lines(rows.map(row => row.0), rule), [p_values, ""])
  original.start = start.allowance()
  expect decode(encode(original)) == original
}

test "p-values stay with their questions when a rearranged plan is saved" {
  var original = plan_of(from_sketch("A B C"), ["0.1 0.2 0.3"])
  _ = original.outline.move(2, :up)
  original.outline.remove_branch(0)
  expect decode(encode(original)) == plan_of(from_sketch("C B"), ["0.3 0.2"])
}
