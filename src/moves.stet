// Rearranges an outline. A question always moves with its whole branch, and keeps its parts.
part of outline

// `up` and `down` swap a question with a sibling. `nest` makes it the last child of the sibling
// above it, and `unnest` makes it the next sibling of its parent.
pub type Move = up | down | nest | unnest

// Returns the question's new position, or none if there's nowhere for it to go.
pub fn Outline.move(edit self, at: Size, move: Move) -> Size? {
  require at < @size()

  // No question is lost, copied or altered.
  claim is_permutation(@questions, old @questions)
  claim if result is some(to) {
    to < @questions.size and @questions[to] == (old @questions)[at]
  }

  claim if result is none { self == old self }

  depth = @depths[at]
  end = @branch_end(at)
  match move {
    :up => {
      sibling = try @previous_sibling(at)
      @swap_runs(sibling, at, end)
      sibling
    }
    :down => {
      if @depths.get(end) != depth { return none }
      sibling_end = @branch_end(end)
      @swap_runs(at, end, sibling_end)
      at + (sibling_end - end)
    }
    :nest => {
      if @previous_sibling(at) is none { return none }
      @shift_branch(at, end, 1)
      at
    }
    :unnest => {
      parent = try @parents()[at]
      family_end = @branch_end(parent)

      // It goes below its later siblings first, or they would become its children.
      to = at + (family_end - end)
      if end < family_end { @swap_runs(at, end, family_end) }
      @shift_branch(to, family_end, -1)
      to
    }
  }
}

fn Outline.previous_sibling(self, at: Size) -> Size? {
  nearest = try @depths[..at].find_last_where(depth => depth <= @depths[at])
  if @depths[nearest] == @depths[at] { nearest } else { none }
}

// Swaps two neighboring runs of siblings' branches.
fn Outline.swap_runs(edit self, first: Size, second: Size, end: Size) {
  proved require first < second < end <= @depths.size and @depths[first] == @depths[second]
  proved require every at in first..end { @depths[at] >= @depths[first] }
  proved require end == @depths.size or @depths[end] <= @depths[first]
  claim @questions == swapped(old @questions, first, second, end)
  claim @depths == swapped(old @depths, first, second, end)
  claim is_permutation(@questions, old @questions)

  @questions[first..end].rotate_left(second - first)
  @depths[first..end].rotate_left(second - first)
}

spec fn swapped<T: Exact>(items: [T], first: Int, second: Int, end: Int) -> [T] {
  require 0 <= first <= second <= end <= items.size

  items[..first] + items[second..end] + items[first..second] + items[end..]
}

// Makes a branch one level deeper or shallower, where it stands.
fn Outline.shift_branch(edit self, at: Size, end: Size, levels: Int) {
  proved require at < end <= @depths.size and -1 <= levels <= 1
  proved require every inner in at..end { @depths[inner] + levels >= 0 }
  proved require at > 0 and @depths[at] + levels <= @depths[at - 1] + 1
  proved require end == @depths.size or @depths[end] <= @depths[end - 1] + levels + 1

  for edit depth in @depths[at..end] { depth += levels }
}
