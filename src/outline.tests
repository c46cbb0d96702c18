import ./sketches { from_sketch, to_sketch }

test "each question's parent is the nearest shallower one above it" {
  expect from_sketch("A -B --C -D E -F").parents() == [none, 0, 1, 0, none, 4]
  expect Outline().parents().is_empty()
}

test "a question can't be appended without a parent" {
  var outline = Outline()
  expect not outline.append(1, "A")
  expect outline.append(0, "A")
  expect not outline.append(2, "B")
  expect to_sketch(outline) == "A"
}

test "a new sibling or child doesn't adopt anyone's children" {
  var outline = from_sketch("A -B --C D")
  expect outline.add_sibling(1, "E") == 3
  expect outline.add_child(0, "F") == 4
  expect outline.add_sibling(0, "G") == 5
  expect to_sketch(outline) == "A -B --C -E -F G D"
}

test "removing a question takes its branch and nothing else" {
  var outline = from_sketch("A -B --C -D E")
  outline.remove_branch(1)
  expect to_sketch(outline) == "A -D E"
}

test "a removed question's id isn't used again" {
  var outline = from_sketch("A B")
  removed = outline.questions[1].id
  outline.remove_branch(1)
  _ = outline.add_sibling(0, "C")
  expect outline.questions[1].id != removed
}

test "a question keeps its id when its name and parts change" {
  var outline = from_sketch("A B")
  id = outline.questions[1].id
  outline.rename(1, "C")
  outline.set_parts(1, 3)
  expect to_sketch(outline) == "A C*3" and outline.questions[1].id == id
}

test "a name is one line that isn't blank" {
  expect is_name("Survie à 5 ans")
  expect not is_name(each("", "  ", "a\nb", "a\x1b[2J"))
}
