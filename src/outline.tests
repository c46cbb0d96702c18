import ./sketches { Line, from_lines, from_sketch, to_sketch }

test "each question's parent is the nearest shallower one above it" {
  expect from_sketch("A -B --C -D E -F").parents() == [none, 0, 1, 0, none, 4]
  expect Outline().parents().is_empty()
}

test "a question can't be appended without a parent" {
  var outline = Outline()
  expect not outline.append(1, "A")
  expect outline.append(0, "A")
  expect not outline.append(2, "B")
  expect to_sketch(outline) == "A"
}

test "a new sibling or child doesn't adopt anyone's children" {
  var outline = from_sketch("A -B --C D")
  expect outline.add_sibling(1, "E") == 3
  expect outline.add_child(0, "F") == 4
  expect outline.add_sibling(0, "G") == 5
  expect to_sketch(outline) == "A -B --C -E -F G D"
}

test "removing a question takes its branch and nothing else" {
  var outline = from_sketch("A -B --C -D E")
  outline.remove_branch(1)
  expect to_sketch(outline) == "A -D E"
}

test "a removed question's id isn't used again" {
  var outline = from_sketch("A B")
  removed = outline.questions[1].id
  outline.remove_branch(1)
  _ = outline.add_sibling(0, "C")
  expect outline.questions[1].id != removed
}

test "a question keeps its id when its name and parts change" {
  var outline = from_sketch("A B")
  id = outline.questions[1].id
  outline.rename(1, "C")
  outline.set_parts(1, 3)
  expect to_sketch(outline) == "A C*3" and outline.questions[1].id == id
}

test "a name is one line that isn't blank" {
  expect is_name("Survie à 5 ans")
  expect not is_name(each("", "  ", "a\nb", "a\x1b[2J"))
}

// Returns the outline after the named question has moved, or "stuck".
fn after_move(sketch: Str, name: Str, move: Move) -> Text {
  var outline = from_sketch(sketch)
  at = outline.questions.find_where(question => question.name == name) else panic("no {name}")
  if outline.move(at, move) is none { "stuck" } else { to_sketch(outline) }
}

test "a branch moves past a whole sibling branch" {
  expect after_move("A -B C*2 -D --E F", "C", :up) == "C*2 -D --E A -B F"
  expect after_move("A -B C*2 -D --E F", "A", :down) == "C*2 -D --E A -B F"
}

test "a nested branch becomes the last child of the sibling above" {
  expect after_move("A -B C -D E", "C", :nest) == "A -B -C --D E"
}

test "an unnested branch leaves its later siblings with their parent" {
  expect after_move("A -B --C -D E", "B", :unnest) == "A -D B -C E"
}

test "a rule moves with its parent, and a moved question leaves its family's behind" {
  expect after_move(":share A:next -B:share --C -D", "B", :unnest) == ":share A:next -D B:share -C"
}

test "a rule lasts while its parent has no children, and a new question's is keep" {
  var outline = from_sketch(":share A:next -B")
  outline.remove_branch(1)
  _ = outline.add_child(0, "C")
  _ = outline.add_sibling(0, "D")
  expect to_sketch(outline) == ":share A:next -C D"
}

test "a question with nowhere to go stays put" {
  expect after_move("A -B C -D", "B", each(:up, :down, :nest)) == "stuck"
  expect after_move("A -B C -D", "A", each(:up, :nest, :unnest)) == "stuck"
}

// A model of the tree, as the names of each question's children. The top level is under "".
type Families = Map<Text, List<Text>>

fn families_of(outline: Outline) -> Families {
  var families = Families(), path: List<Text> = [""]
  families[""] = []
  for at, question in outline.questions {
    path.truncate(outline.depths[at] + 1)
    families[path[path.size - 1]].push(question.name)
    families[question.name] = []
    path.push(question.name)
  }

  families
}

fn place_in(families: Families, name: Str) -> (Text, Size) {
  for parent, children in families {
    if children.find(name) is some(place) { return (parent, place) }
  }

  panic("{name} has no family")
}

fn move_in_model(edit families: Families, name: Str, move: Move) {
  (parent, place) = place_in(families, name)
  match move {
    :up => if place > 0 { families[parent].swap(place, place - 1) }
    :down => if place + 1 < families[parent].size { families[parent].swap(place, place + 1) }
    :nest => if place > 0 {
      moved = families[parent].remove(place)
      sibling = copy families[parent][place - 1]
      families[sibling].push(moved)
    }
    :unnest => if parent != "" {
      moved = families[parent].remove(place)
      (grandparent, parents_place) = place_in(families, parent)
      families[grandparent].insert(parents_place + 1, moved)
    }
  }
}

test "moves match a model of the tree" (lines: List<Line>, steps: List<(u8, Move)>) {
  var outline = from_lines(lines), model = families_of(outline)
  if lines.is_empty() { return }
  for (choice, move) in steps {
    at = choice % outline.size()
    move_in_model(edit model, outline.questions[at].name, move)
    _ = outline.move(at, move)
    expect families_of(outline) == model
  }
}
