// Presses generated keys, and compares the screen, the explanations, the procedure and the saved
// file with a plain model. The model has no ids or depths, and does its own arithmetic.
import big { Nat }
import json { Json }
import ./app { App }
import ./commentary
import ./keys { erase_line, escape, home }
import ./outline { Move }
import ./plan { Plan }
import ./plan_format
import ./procedure
import ./screens { Screen, open_plan }
import ./sketches { FewParts }

// Typed allowances can make parts that are too large to multiply as Ints.
data Amount { top: Nat, bottom: Nat }

fn quotient(number: Nat, divisor: Nat) -> Nat {
  number.div_rem(divisor)?.quotient else panic("it's divided by 0")
}

fn reduced(top: Nat, bottom: Nat) -> Amount {
  divisor = top.gcd(bottom)
  Amount { top: quotient(top, divisor), bottom: quotient(bottom, divisor) }
}

fn Amount.new(top: Int, bottom: Int = 1) -> Amount {
  reduced(Nat.from_u64(u64(top)), Nat.from_u64(u64(bottom)))
}

fn Amount.times(self, parts: Amount, whole: Amount) -> Amount {
  reduced(@top.mul(parts.top).mul(whole.bottom), @bottom.mul(parts.bottom).mul(whole.top))
}

fn Amount.plus(self, other: Amount) -> Amount {
  reduced(@top.mul(other.bottom).add(other.top.mul(@bottom)), @bottom.mul(other.bottom))
}

// Returns none if `other` is larger.
fn Amount.minus(self, other: Amount) -> Amount? {
  reduced(try @top.mul(other.bottom).checked_sub(other.top.mul(@bottom)), @bottom.mul(other.bottom))
}

fn total(amounts: [Amount]) -> Amount {
  var sum = Amount(0)
  for amount in amounts { sum = sum.plus(amount) }
  sum
}

// Some are typed in one way and shown in another, and several can tie with an allowance.
table Number | typed: Str | shown: Str | top: Int | bottom: Int {
  tiny       | "5e-8"     | "5e-8"     | 1        | 20_000_000
  eightieth  | "1/80"     | "0.0125"   | 1        | 80
  sixtieth   | "2/120"    | "1/60"     | 1        | 60
  fortieth   | "2.5%"     | "0.025"    | 1        | 40
  twentieth  | ".050"     | "0.05"     | 1        | 20
  third      | "1/3"      | "1/3"      | 1        | 3
}

fn Number.amount(self) -> Amount { Amount(@top, @bottom) }

// A node holds its own p-value for each set. Names are unique, and the top level's parent is "".
// `rule` is its children's.
data Node { name: Text, parent: Text, parts: Int = 1, rule: Text = "keep", p_values: List<Number?> }

// Siblings are in the order that they have in `nodes`.
data Model {
  start: Number = :twentieth,
  rule: Text = "keep",
  nodes: List<Node> = [],
  set_count: Int = 1,
}

fn parts_in(family: [Node]) -> Amount { total(family.map(node => Amount(node.parts))) }

data Row { node: Node, depth: Int, allowance: Amount }

fn Model.rows_under(self, parent: Str, depth: Int, source: Amount) -> List<Row> {
  family = @nodes.filter(node => node.parent == parent)
  var rows = List<Row>()
  for node in family {
    allowance = source.times(Amount(node.parts), parts_in(family))
    rows.push(Row { node, depth, allowance })
    rows.append(@rows_under(node.name, depth + 1, allowance))
  }

  rows
}

fn Model.rows(self) -> List<Row> { @rows_under("", 0, @start.amount()) }

fn Model.place(self, name: Str) -> Size {
  @nodes.find_where(node => node.name == name) else panic("there's no {name}")
}

fn Model.rule_under(self, parent: Str) -> Str {
  if parent == "" { @rule } else { @nodes[@place(parent)].rule }
}

// `givers` are the finished branches that have added to the amount.
data Holding { amount: Amount, givers: List<Text> = [] }
type Holdings = Map<Text, Holding>

fn Model.is_finished(self, name: Str, passes: Holdings) -> Bool {
  passes.has(name) and @nodes.all(node => node.parent != name or @is_finished(node.name, passes))
}

// Takes `source` down the family under `parent`, and notes what each waiting question then holds.
fn Model.pour(self, parent: Str, source: Holding, passes: Holdings, edit held: Holdings) {
  rule = @rule_under(parent)
  (finished, unfinished) = (
    @nodes.filter(node => node.parent == parent and @is_finished(node.name, passes)),
    @nodes.filter(node => node.parent == parent and not @is_finished(node.name, passes)),
  )

  family = if rule == "share" { unfinished } else { @nodes.filter(node => node.parent == parent) }
  sharers = finished.filter(_ => rule == "share").map(node => node.name)
  nothing = Holding { amount: Amount(0) }
  var handed = nothing
  for node in family {
    own = source.amount.times(Amount(node.parts), parts_in(family))
    amount = own.plus(handed.amount)
    if finished.has(node) {
      if rule == "next" {
        handed = Holding { amount, givers: handed.givers + [node.name] }
      }

      continue
    }

    holding = Holding { amount, givers: source.givers + sharers + handed.givers }
    handed = nothing
    if passes.has(node.name) {
      @pour(node.name, holding, passes, edit held)
    } else {
      held[node.name] = holding
    }
  }
}

fn Model.waiting(self, passes: Holdings) -> Holdings {
  var held = Holdings()
  @pour("", Holding { amount: @start.amount() }, passes, edit held)
  held
}

// Returns the questions that pass, with what each held when it did.
fn Model.test_in_rounds(self, set_index: Size) -> Holdings {
  var passes = Holdings()
  for _ in @nodes {
    for name, holding in @waiting(passes) {
      p_value = @nodes[@place(name)].p_values[set_index] else continue
      if is_within(p_value, holding.amount) { passes[name] = holding }
    }
  }

  passes
}

fn is_within(p_value: Number, amount: Amount) -> Bool { amount.minus(p_value.amount()) is not none }

fn Model.move(edit self, at: Size, move: Move) {
  parent = copy @nodes[at].parent
  above = @nodes[..at].find_last_where(node => node.parent == parent)
  below = @nodes[at + 1..].find_where(node => node.parent == parent)
  match move {
    :up => if above is some(sibling) { @nodes.swap(at, sibling) }
    :down => if below is some(offset) { @nodes.swap(at, at + 1 + offset) }
    :nest => if above is some(sibling) {
      moved = @nodes.remove(at)
      @nodes.push(Node { ..moved, parent: @nodes[sibling].name })
    }
    :unnest => if parent != "" {
      moved = @nodes.remove(at)
      place = @place(parent)
      @nodes.insert(place + 1, Node { ..moved, parent: @nodes[place].parent })
    }
  }
}

// Returns the new parts of the node's family, from the top, or none if the figure is refused.
fn Model.parts_giving(self, node: Node, figure: Amount) -> List<Int>? {
  family = @rows().filter(row => row.node.parent == node.parent)
  at = family.find_where(row => row.node == node) else panic("it's in its own family")
  var amounts = family.map(row => row.allowance)
  (first, end) = if at + 1 < family.size { (at + 1, family.size) } else { (0, at) }
  had = total(amounts[first..end])
  left = try had.plus(amounts[at]).minus(figure)
  if left.top.is_zero() != (family.size == 1) { return none }
  amounts[at] = figure
  for edit amount in amounts[first..end] { amount = amount.times(left, had) }

  // From a first of 1, scale up just enough to make each whole in turn.
  var parts = amounts.map(amount => Amount(1).times(amount, amounts[0]))
  for member in 0..parts.size {
    scale = Amount { top: parts[member].bottom, bottom: Nat.from_u64(1) }
    parts = parts.map(each_one => each_one.times(scale, Amount(1)))
  }

  fitting = parts.filter_map(whole => "{whole.top}".to_int())
  if fitting.size == parts.size { fitting } else { none }
}

type Edit =
  | add_sibling
  | add_child
  | delete
  | move(Move)
  | set_parts(FewParts)
  | set_allowance(Number)
  | step_rule
  | set_start(Number)
  | set_p_value(Number?)
  | new_set
  | copy_set
  | delete_set
  | undo

table move_key(move: Move) -> Str {
  :up     => "K"
  :down   => "J"
  :nest   => "L"
  :unnest => "H"
}

// Makes an edit to the node at `at`, in the set at `set_index`. Returns the keys that do the same.
fn Model.apply(edit self, change: Edit, at: Size, set_index: Size, name: Str) -> Text {
  blank = List<Number?>.filled(@set_count, none)
  match change {
    :add_sibling => {
      @nodes.insert(at + 1, Node { name, parent: @nodes[at].parent, p_values: blank })
      "a{name}\r"
    }
    :add_child => {
      @nodes.push(Node { name, parent: @nodes[at].name, p_values: blank })
      "c{name}\r"
    }
    :delete => {
      _ = @nodes.remove(at)  // Its descendants can no longer be reached.
      "d"
    }
    :move(move) => {
      @move(at, move)
      move_key(move)
    }
    :set_parts(parts) => {
      @nodes[at].parts = parts
      "s{parts}\r"
    }
    :set_allowance(figure) => {
      node = copy @nodes[at]
      parts = @parts_giving(node, figure.amount()) else return "={figure.typed}\r{escape}"
      for member, sibling in @nodes.filter(other => other.parent == node.parent) {
        @nodes[@place(sibling.name)].parts = parts[member]
      }

      "={figure.typed}\r"
    }
    :step_rule => {
      parent = copy @nodes[at].parent
      rule: Text = match @rule_under(parent) {
        "keep" => "next"
        "next" => "share"
        else => "keep"
      }

      if parent == "" { @rule = rule } else { @nodes[@place(parent)].rule = rule }
      "f"
    }
    :set_start(start) => {
      @start = start
      "A{start.typed}\r"
    }
    :set_p_value(p_value) => {
      @nodes[at].p_values[set_index] = p_value
      if p_value is some(number) { "e{erase_line}{number.typed}\r" } else { "x" }
    }
    :new_set | :copy_set => {
      for edit node in @nodes {
        node.p_values.insert(
          set_index + 1,
          if change is :copy_set { node.p_values[set_index] } else { none },
        )
      }

      @set_count += 1
      if change is :copy_set { "N{name}\r" } else { "n{name}\r" }
    }
    :delete_set => {
      if @set_count > 1 {
        for edit node in @nodes { _ = node.p_values.remove(set_index) }
        @set_count -= 1
      }

      "D"
    }
    :undo => panic("the session keeps the versions")
  }
}

fn mark(row: Row, set_index: Size, passes: Holdings) -> Str {
  if row.node.parent != "" and not passes.has(row.node.parent) { return "·" }
  p_value = row.node.p_values[set_index] else return "?"
  if not passes.has(row.node.name) { return "✗" }
  if is_within(p_value, row.allowance) { "✓" } else { "✓»" }
}

// The column has room for nine characters.
fn parts_cell(node: Node, family: [Node]) -> Text {
  (own, both) = ("{node.parts}", "{node.parts} of {parts_in(family).top}")
  if both.size <= 9 { both } else if own.size <= 9 { own } else { "{own[..8]}…" }
}

fn check_screen(model: Model, screen: Str) {
  rows = model.rows()
  lines =
    screen.replace("▲", " ").replace("▼", " ").lines().map(line => line.words().list().join(" "))
  expect lines[0].contains("Starting allowance {model.start.top}/{model.start.bottom} (")
  passes = List.filled_by(model.set_count, set_index => model.test_in_rounds(set_index))
  for at, row in rows {
    var cells = List<Text>()
    for set_index, p_value in row.node.p_values {
      cells.push(mark(row, set_index, passes[set_index]))
      if p_value is some(number) { cells.push(number.shown) }
    }

    line = lines[at + 3]
    parts = parts_cell(row.node, model.nodes.filter(node => node.parent == row.node.parent))
    expect line.contains("Q{at + 1} ") and line.contains(" {row.node.name} {parts} ")
    expect line.ends_with(" {cells.join(" ")}")
    for rule in ["next", "share"] {
      expect line.contains(" {rule} ") == (model.rule_under(row.node.parent) == rule)
    }

    // A longer fraction is left out, and only its decimal is shown.
    allowance = "{row.allowance.top}/{row.allowance.bottom}"
    if allowance.size <= 5 { expect line.contains(" {allowance} ") }
  }
}

fn check_explanations(model: Model, app: App, set_index: Size) {
  rows = model.rows()
  passes = model.test_in_rounds(set_index)
  waiting = model.waiting(passes)
  for at, row in rows {
    Holding { amount, givers } =
      copy (passes.get(row.node.name) else waiting.get(row.node.name) else continue)
    text = commentary.explain(app.analysis.value, set_index, at).text()
    (held, added) = text.cut_text(", up from ")
    expect held.contains(" {amount.top}/{amount.bottom} (")
    expect (added is none) == (amount == row.allowance)
    if added is some(rest) and not rest.contains(" to Q") {
      expect rest.starts_with("{row.allowance.top}/{row.allowance.bottom} (")
      named = rest.replace(",", "").words().filter_map(word => word.strip_prefix("Q")?.to_int())
      expect named.map(number => rows[number - 1].node.name).sorted() == givers.sorted()
    }
  }
}

fn check_procedure(model: Model, text: Str) {
  rows = model.rows()
  lines = text.lines()
  var family_count = 0
  for parent in Set.of(rows.map(row => row.node.parent)) {
    var members = List<Text>()
    for at, row in rows {
      parts = row.node.parts.with_noun("part", "parts")
      if row.node.parent == parent { members.push("Q{at + 1} ({parts})") }
    }

    rule = model.rule_under(parent)
    if rule == "keep" or members.size < 2 { continue }
    family_count += 1
    expect text.replace(") and Q", "), Q")
      .contains(", {members.join(", ")}, has the rule \"{rule}\"")
  }

  expect lines.size == rows.size + 3 + if family_count == 0 { 0 } else { family_count + 7 }
  expect lines[0].contains(" is {model.start.top}/{model.start.bottom} (")
  for at, row in rows {
    parent = rows.find_where(above => above.node.name == row.node.parent)
    gate = if parent is some(above) { "If Q{above + 1} passes, test" } else { "Test" }
    allowance = "{row.allowance.top}/{row.allowance.bottom}"
    expect lines[at + 2].starts_with(
      "{at + 3}. {gate} Q{at + 1}, \"{row.node.name}\", at {allowance} ("
    )
  }
}

// Returns the sentence that `=` owes her, for the figure that she typed for the row at `at`.
fn sentence_owed(earlier: Model, later: Model, at: Size, figure: Number) -> Text? {
  (before, after) = (earlier.rows(), later.rows())
  if before[at].allowance == after[at].allowance { return none }
  var raised = List<Text>(), lowered = List<Text>()
  for other, row in after {
    had = before[other].allowance
    if other == at or row.node.parent != after[at].node.parent or row.allowance == had { continue }
    edit moved = if row.allowance.minus(had) is none { lowered } else { raised }
    moved.push("Q{other + 1}")
  }

  expect raised.is_empty() != lowered.is_empty()
  (verb, labels) = if raised.is_empty() { ("lowers", lowered) } else { ("raises", raised) }
  last = labels.size - 1
  names = match labels.size {
    1 => labels[0]
    2..=4 => "{labels[..last].join(", ")} and {labels[last]}"
    else => "{labels[0]} to {labels[last]}"
  }

  decimal = match figure {
    :sixtieth => "just over 0.01666"
    :third => "just over 0.3333"
    else => figure.shown
  }

  "Q{at + 1}'s allowance is now {figure.top}/{figure.bottom} ({decimal}), which {verb} {names}."
}

fn check_message(owed: Text?, beneath: Str) {
  if owed is some(sentence) {
    expect beneath.starts_with(sentence)
  } else {
    expect not beneath.contains("allowance is now")
  }
}

data File is Json {
  starting_allowance: Text,
  top_level_rule: Text = "keep",
  questions: List<FileQuestion>,
  sets: List<FileSet>,
}

data FileQuestion { name: Text, depth: Int, parts: Int, children_rule: Text = "keep" }
data FileSet { p_values: List<Text?> }

fn check_file(model: Model, text: Str) {
  rows = model.rows()
  expect json.decode<File>(text) == File {
    starting_allowance: model.start.shown,
    top_level_rule: model.rule,
    questions: rows.map(row => FileQuestion {
      name: row.node.name,
      depth: row.depth,
      parts: row.node.parts,
      children_rule: row.node.rule,
    }),
    sets: List.filled_by(model.set_count, set_index => FileSet {
      p_values: rows.map(row => row.node.p_values[set_index].map(number => "{number.shown}")),
    }),
  }
}

// `row` and `set_index` choose among those that there are.
data Step { change: Edit, row: u8, set_index: u8 }
type Steps = List<Step> where it.size <= 12
type FewSteps = List<Step> where it.size <= 4
type Presses = Int where 0 <= it <= 2

// `versions` ends with the model of the plan as it stands.
type Run { screen: Screen, versions: List<Model> = [Model {}], names_used: Int = 0 }

fn Run.take_step(edit self, step: Step) {
  var model = copy @versions[@versions.size - 1]
  rows = model.rows()
  @names_used += 1
  name = "N{@names_used}"
  var keys = "u", owed: Text? = none
  if step.change is :undo {
    if @versions.size > 1 { _ = @versions.pop() }
  } else {
    if rows.is_empty() {
      model.nodes.push(Node { name, parent: "", p_values: List.filled(model.set_count, none) })
      keys = "a{name}\r"
    } else {
      (row, set_index) = (step.row % rows.size, step.set_index % model.set_count)
      keys = home + "j".repeat(row) + "h".repeat(model.set_count) + "l".repeat(set_index)
      keys.add(model.apply(step.change, model.place(rows[row].node.name), set_index, name))
      if step.change is :set_allowance(figure) {
        owed = sentence_owed(@versions[@versions.size - 1], model, row, figure)
      }
    }

    if model != @versions[@versions.size - 1] { @versions.push(model) }
  }

  @screen.press(keys)
  now = @versions[@versions.size - 1]
  check_screen(now, @screen.text)
  check_message(owed, @screen.beneath_table())
  for set_index in 0..now.set_count { check_explanations(now, @screen.app, set_index) }
  check_procedure(now, procedure.numbered(@screen.app.analysis.value))
  check_file(now, plan_format.encode(@screen.app.analysis.plan))
}

// Builds the tree N1 -N2 --N3 -N4 N5, with two sets that differ in every row.
fn begin() -> Run {
  var run = Run { screen: open_plan(Plan(), (220, 30)) }
  for (change, row) in [
    (Edit.add_sibling, u8(0)),
    (:add_child, 0),
    (:add_child, 1),
    (:add_sibling, 1),
    (:add_sibling, 0),
  ] {
    run.take_step(Step { change, row, set_index: 0 })
  }

  for set_index in 0..2 {
    if set_index > 0 {
      run.take_step(Step { change: :new_set, row: 0, set_index: 0 })
    }

    for row in 0..5 {
      run.take_step(Step {
        change: :set_p_value(Number.all[row + set_index]),
        row: u8(row),
        set_index: u8(set_index),
      })
    }
  }

  run
}

test "the screen, the procedure and the file agree with a plain model" (steps: Steps) {
  set_time_limit(120s)
  var run = begin()
  for step in steps { run.take_step(step) }
}

test "a session that starts with rules, and p-values that can finish a branch, agrees with the model" (
  top_presses: Presses,
  inner_presses: Presses,
  p_values: [Number; 5],
  steps: FewSteps,
) {
  set_time_limit(120s)
  var run = begin()
  for (row, presses) in [(u8(0), top_presses), (u8(1), inner_presses)] {
    for _ in 0..presses {
      run.take_step(Step { change: :step_rule, row, set_index: 0 })
    }
  }

  for row, p_value in p_values {
    run.take_step(Step { change: :set_p_value(p_value), row: u8(row), set_index: 0 })
  }

  for step in steps { run.take_step(step) }
}

test "each edit, in each set, agrees with the model and can be undone" {
  set_time_limit(120s)
  var run = begin()
  moves = Move.all.map(move => Edit.move(move))
  others: List<Edit> = [
    :add_sibling,
    :add_child,
    :delete,
    :set_parts(3),
    :set_allowance(:sixtieth),
    :set_allowance(:third),
    :step_rule,
    :set_start(:fortieth),
    :set_p_value(none),
    :set_p_value(:third),
    :new_set,
    :copy_set,
    :delete_set,
  ]
  for change in moves + others {
    for (row, set_index) in [(u8(1), u8(0)), (3, 1)] {
      version_count = run.versions.size
      run.take_step(Step { change, row, set_index })
      if run.versions.size > version_count { run.take_step(Step { change: :undo, row, set_index }) }
    }
  }
}

test "tiny allowances, one after another, agree with the model until their parts are too many" {
  var run = begin()
  for _ in 0..4 {
    run.take_step(Step { change: :add_sibling, row: 0, set_index: 0 })
  }

  for _ in 0..4 {
    run.take_step(Step { change: :set_allowance(:tiny), row: 8, set_index: 0 })
    run.take_step(Step { change: :move(:up), row: 8, set_index: 0 })
    run.take_step(Step { change: :set_parts(7), row: 0, set_index: 0 })
  }

  run.take_step(Step { change: :set_allowance(:tiny), row: 0, set_index: 0 })
  expect run.screen.app.outline().questions[0].parts == 7
}

test "a figure for any member of a family of any size is told as the model tells it" {
  set_time_limit(120s)
  var run = begin()
  for _ in 0..5 {
    run.take_step(Step { change: :add_sibling, row: 0, set_index: 0 })
    for row in 0..run.screen.app.outline().size() {
      for figure in [Number.tiny, :sixtieth] {
        version_count = run.versions.size
        run.take_step(Step { change: :set_allowance(figure), row: u8(row), set_index: 0 })
        if run.versions.size > version_count {
          run.take_step(Step { change: :undo, row: 0, set_index: 0 })
        }
      }
    }
  }
}

test "a question added after a deletion inherits no p-value" {
  var run = begin()
  for (change, row) in [(Edit.delete, u8(4)), (:add_sibling, 0), (:delete, 1), (:add_child, 0)] {
    run.take_step(Step { change, row, set_index: 0 })
  }
}
