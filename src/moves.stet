// Rearranges an outline. A question always moves with its whole branch, and keeps its parts and
// its children's rule.
part of outline

// `up` and `down` swap a question with a sibling. `nest` makes it the last child of the sibling
// above it, and `unnest` makes it the next sibling of its parent.
pub type Move = up | down | nest | unnest

// Whether these two questions are siblings, with none between them.
pub spec fn Outline.are_neighbors(self, upper: Int, lower: Int) -> Bool {
  0 <= upper < lower < @depths.size
    and @depths[upper] == @depths[lower]
    and every between in upper + 1..lower { @depths[between] > @depths[upper] }
}

pub spec fn Outline.has_room(self, at: Int, move: Move) -> Bool {
  match move {
    :up | :nest => any upper in 0..@depths.size { @are_neighbors(upper, at) }
    :down => any lower in 0..@depths.size { @are_neighbors(at, lower) }
    :unnest => not @has_parent(at, none)
  }
}

// Whether the question that was at `at`, and is now at `to`, has the parent that the move gives it.
pub spec fn has_landed(earlier: Outline, later: Outline, at: Int, to: Int, move: Move) -> Bool {
  parent = later.parent_id(to)
  match move {
    :up => to < at and parent == earlier.parent_id(at)
    :down => to > at and parent == earlier.parent_id(at)
    :nest => every upper, sibling in earlier.questions {
      if earlier.are_neighbors(upper, at) { parent == sibling.id }
    }
    :unnest => every above in 0..earlier.depths.size {
      if earlier.has_parent(at, above) { parent == earlier.parent_id(above) }
    }
  }
}

// Returns the question's new position, or none if there's nowhere for it to go.
pub fn Outline.move(edit self, at: Size, move: Move) -> Size? {
  require at < @size()

  // No question or rule is lost, copied or altered.
  claim is_permutation(@questions, old @questions) and @top_level_rule == old @top_level_rule
  claim if result is some(to) {
    to < @questions.size and @questions[to] == (old @questions)[at]
  }

  // Every other question keeps its parent, so a branch keeps its children and gains none.
  claim keeps_parents(old self, self, moved: (old @questions)[at].id)

  // It's refused only if there's nowhere to go, and otherwise it goes where it was sent.
  claim (result is not none) == (old self).has_room(at, move)
  claim if result is some(to) { has_landed(old self, self, at, to, move) }
  claim if result is none { self == old self }

  depth = @depths[at]
  end = @branch_end(at)
  match move {
    :up => {
      sibling = try @previous_sibling(at)
      @swap_runs(sibling, at, end)
      sibling
    }
    :down => {
      if @depths.get(end) != depth { return none }
      sibling_end = @branch_end(end)
      @swap_runs(at, end, sibling_end)
      at + (sibling_end - end)
    }
    :nest => {
      if @previous_sibling(at) is none { return none }
      @shift_branch(at, end, 1)
      at
    }
    :unnest => {
      parent = try @parents()[at]
      family_end = @branch_end(parent)

      // It goes below its later siblings first, or they would become its children.
      to = at + (family_end - end)
      if end < family_end { @swap_runs(at, end, family_end) }
      @shift_branch(to, family_end, -1)
      to
    }
  }
}

fn Outline.previous_sibling(self, at: Size) -> Size? {
  nearest = try @depths[..at].find_last_where(depth => depth <= @depths[at])
  if @depths[nearest] == @depths[at] { nearest } else { none }
}

// Swaps two neighboring runs of siblings' branches.
fn Outline.swap_runs(edit self, first: Size, second: Size, end: Size) {
  proved require first < second < end <= @depths.size and @depths[first] == @depths[second]
  proved require every at in first..end { @depths[at] >= @depths[first] }
  proved require end == @depths.size or @depths[end] <= @depths[first]
  claim @questions == swapped(old @questions, first, second, end)
  claim @depths == swapped(old @depths, first, second, end)
  claim is_permutation(@questions, old @questions)
  claim every at in 0..@depths.size {
    @parent_id(swapped_place(at, first, second, end)) == (old self).parent_id(at)
  } by {
    swapping_keeps_parent(old @depths, @depths, first, second, end, at)
  }

  claim keeps_parents(old self, self, moved: none)

  @questions[first..end].rotate_left(second - first)
  @depths[first..end].rotate_left(second - first)
}

spec fn swapped<T: Exact>(items: [T], first: Int, second: Int, end: Int) -> [T] {
  require 0 <= first <= second <= end <= items.size

  items[..first] + items[second..end] + items[first..second] + items[end..]
}

// Makes a branch one level deeper or shallower, where it stands.
fn Outline.shift_branch(edit self, at: Size, end: Size, levels: Int) {
  proved require at < end <= @depths.size and -1 <= levels <= 1
  proved require every inner in at..end { @depths[inner] + levels >= 0 }
  proved require at > 0 and @depths[at] + levels <= @depths[at - 1] + 1
  proved require end == @depths.size or @depths[end] <= @depths[end - 1] + levels + 1
  proved require every inner in at + 1..end { @depths[inner] > @depths[at] }
  proved require end == @depths.size or @depths[end] <= @depths[at] + min(levels, 0)
  claim @questions == old @questions
  claim every each in 0..@depths.size {
    @depths[each] == (old @depths)[each] + if at <= each < end { levels } else { 0 }
  }

  claim every other in 0..@depths.size {
    other == at or parent_place(@depths, other) == parent_place(old @depths, other)
  }

  for edit depth in @depths[at..end] { depth += levels }
}
