// The tree of questions, kept as an outline: a list in reading order, with a depth for each. A
// question's branch is the question and everything beneath it. An outline holds no p-values, so
// nothing that's worked out from one can depend on them.
part moves, lineage

pub type Name = Text where is_name(it), "must be one line of text that isn't blank"

// Siblings divide their parent's allowance in proportion to their parts.
pub type Parts = Int where it >= 1

// Identifies a question wherever it's moved. An outline never uses one twice.
pub type QuestionId = distinct Int

// A family is one question's children, or the top level. Its rule says what becomes of a member's
// parts once that whole branch has passed: they lie idle, go to the next unfinished sibling, or are
// shared among all of those.
pub type Rule = keep | next | share

pub data Question { id: QuestionId, name: Name, parts: Parts = 1, children_rule: Rule = :keep }

pub type Outline {
  pub readonly questions: List<Question> = [],
  pub readonly depths: List<Size> = [],
  pub readonly top_level_rule: Rule = :keep,
  next_id: Int = 0,
}
  claim @depths.size == @questions.size

  // Every question is at the top level or has a parent.
  claim is_nested(@depths)

  // No two questions share an id, and so no two share their p-values.
  claim @questions.all_distinct(question => question.id)
  claim every question in @questions { Int(question.id) < @next_id }

  // A new question never gets the id of a removed one, whose p-values may still be in a set.
  claim every method {
    @next_id >= old @next_id and every question in @questions {
      Int(question.id) >= old @next_id
        or any earlier in old @questions { earlier.id == question.id }
    }
  }

pub fn is_name(text: Str) -> Bool {
  not text.chars.all(char => char.is_space())
    and not text.chars.any(char => char.is_unsafe_to_print())
}

pub spec fn is_nested(depths: [Size]) -> Bool {
  (depths.size == 0 or depths[0] == 0)
    and every at in 1..depths.size { depths[at] <= depths[at - 1] + 1 }
}

// Whether the question at `inner` is nested under the one at `outer`, at any distance.
pub spec fn Outline.is_beneath(self, inner: Int, outer: Int) -> Bool {
  0 <= outer < inner < @depths.size
    and every at in outer + 1..inner + 1 { @depths[at] > @depths[outer] }
}

// Whether `parent` is the parent of the question at `at`. The top level's parent is none.
pub spec fn Outline.has_parent(self, at: Int, parent: Int?) -> Bool {
  if parent is some(outer) {
    @is_beneath(at, outer) and @depths[at] == @depths[outer] + 1
  } else {
    0 <= at < @depths.size and @depths[at] == 0
  }
}

// What a question is called on the screen and in the procedure.
pub fn label(at: Size) -> Text { "Q{at + 1}" }

pub fn Outline.new() -> Outline { Outline {} }

pub fn Outline.size(self) -> Size { @questions.size }

// Returns the rule of the family that has this parent.
pub fn Outline.rule_under(self, parent: Size?) -> Rule {
  if parent is some(at) { @questions[at].children_rule } else { @top_level_rule }
}

// Returns the position of each question's parent.
pub fn Outline.parents(self) -> List<Size?> {
  claim result.size == @depths.size
  claim every at, parent in result { @has_parent(at, parent) }

  var parents = List<Size?>()
  for at, depth in @depths {
    invariant parents.size == at and every done, parent in parents { @has_parent(done, parent) }

    if depth == 0 {
      parents.push(none)
      continue
    }

    var candidate = at - 1
    while @depths[candidate] >= depth {
      invariant every between in candidate + 1..at + 1 { @depths[between] >= depth }

      candidate = parents[candidate] else panic("a nested question has a parent")
    }

    parents.push(candidate)
  }

  parents
}

// Returns the position just after the branch of the question at `at`.
pub fn Outline.branch_end(self, at: Size) -> Size {
  require at < @size()
  claim at < result <= @depths.size
  claim every inner in at + 1..result { @depths[inner] > @depths[at] }
  claim result == @depths.size or @depths[result] <= @depths[at]

  var end = at + 1
  while end < @size() and @depths[end] > @depths[at] { end += 1 }
  end
}

// Whether `later` has the same questions and rules, and one more question at `at`.
pub spec fn has_added(earlier: Outline, later: Outline, at: Int, name: Str, parts: Int) -> Bool {
  0 <= at < later.questions.size
    and later.questions.without(at) == earlier.questions
    and later.questions[at].name == name
    and later.questions[at].parts == parts
    and later.questions[at].children_rule == :keep
    and later.top_level_rule == earlier.top_level_rule
}

// Adds a question at the end. Returns false if there's no parent for one of that depth.
pub fn Outline.append(edit self, depth: Size, take name: Name, parts: Parts = 1) -> Bool {
  claim result == is_nested(old @depths + [depth])
  claim if result {
    has_added(old self, self, (old @questions).size, name, parts)
      and @depths == old @depths + [depth]
  } else {
    self == old self
  }

  deepest = if @depths.last() is some(last) { last + 1 } else { 0 }
  if depth > deepest { return false }
  @insert(@size(), depth, name, parts)
  true
}

// Adds a question as the next sibling of the one at `at`, and returns its position.
pub fn Outline.add_sibling(edit self, at: Size, take name: Name) -> Size {
  require at < @size()
  claim has_added(old self, self, result, name, 1) and keeps_parents(old self, self, moved: none)
  claim @are_neighbors(at, result)

  end = @branch_end(at)
  @insert(end, @depths[at], name)
  end
}

// Adds a question as the last child of the one at `at`, and returns its position.
pub fn Outline.add_child(edit self, at: Size, take name: Name) -> Size {
  require at < @size()
  claim has_added(old self, self, result, name, 1) and keeps_parents(old self, self, moved: none)
  claim @has_parent(result, at)

  end = @branch_end(at)
  @insert(end, @depths[at] + 1, name)
  end
}

fn Outline.insert(edit self, at: Size, depth: Size, take name: Name, parts: Parts = 1) {
  proved require at <= @depths.size
  proved require depth == 0 or (at > 0 and depth <= @depths[at - 1] + 1)
  proved require at == @depths.size or @depths[at] <= depth
  claim has_added(old self, self, at, name, parts)
  claim @depths == (old @depths)[..at] + [depth] + (old @depths)[at..]
  claim keeps_parents(old self, self, moved: none)

  @questions.insert(at, Question { id: QuestionId(@next_id), name, parts })
  @depths.insert(at, depth)
  @next_id += 1
}

// Removes the question at `at` and everything beneath it.
pub fn Outline.remove_branch(edit self, at: Size) {
  require at < @size()
  claim @questions == (old @questions)[..at] + (old @questions)[(old self).branch_end(at)..]
  claim keeps_parents(old self, self, moved: none) and @top_level_rule == old @top_level_rule

  end = @branch_end(at)
  @questions.remove_range(at, end)
  @depths.remove_range(at, end)
}

pub fn Outline.rename(edit self, at: Size, take name: Name) {
  require at < @size()
  claim @questions == (old @questions).with_item_at(at, Question { ..(old @questions)[at], name })
  claim @depths == old @depths and @top_level_rule == old @top_level_rule

  @questions[at].name = name
}

pub fn Outline.set_parts(edit self, at: Size, parts: Parts) {
  require at < @size()
  claim @questions == (old @questions).with_item_at(at, Question { ..(old @questions)[at], parts })
  claim @depths == old @depths and @top_level_rule == old @top_level_rule

  @questions[at].parts = parts
}

// Sets the rule of the family that has this parent, whether or not it has any members.
pub fn Outline.set_rule(edit self, parent: Size?, rule: Rule) {
  require parent is not some(at) or at < @size()
  claim @depths == old @depths
  claim if parent is some(at) {
    question = Question { ..(old @questions)[at], children_rule: rule }
    @questions == (old @questions).with_item_at(at, question)
      and @top_level_rule == old @top_level_rule
  } else {
    @questions == old @questions and @top_level_rule == rule
  }

  if parent is some(at) { @questions[at].children_rule = rule } else { @top_level_rule = rule }
}
