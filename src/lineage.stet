// Who is whose parent, by id, so that a claim can compare an outline before and after an edit.
// Nothing here runs.
part of outline

// The position of the nearest shallower question above the one at `at`, or -1 at the top level.
pub spec fn parent_place(depths: [Size], at: Int) -> Int {
  opaque

  require 0 <= at < depths.size
  claim is_parent_place(depths, at, result)

  depths[..at].find_last_where(depth => depth < depths[at]) else -1
}

pub spec fn is_parent_place(depths: [Size], at: Int, place: Int) -> Bool {
  -1 <= place < at < depths.size
    and (place == -1 or depths[place] < depths[at])
    and every between in place + 1..at { depths[between] >= depths[at] }
}

// The id of the parent of the question at `at`, or none at the top level.
pub spec fn Outline.parent_id(self, at: Int) -> QuestionId? {
  if not 0 <= at < @depths.size { return none }
  place = parent_place(@depths, at)
  if place < 0 { none } else { @questions[place].id }
}

// Whether every question that's in both outlines has the same parent in both, apart from `moved`.
pub spec fn keeps_parents(earlier: Outline, later: Outline, moved: QuestionId?) -> Bool {
  every was_at, was in earlier.questions {
    every now_at, now in later.questions {
      if now.id == was.id and moved != now.id {
        later.parent_id(now_at) == earlier.parent_id(was_at)
      }
    }
  }
}

// Where a position ends up when two neighboring runs are swapped.
spec fn swapped_place(at: Int, first: Int, second: Int, end: Int) -> Int {
  if first <= at < second {
    at + (end - second)
  } else if second <= at < end {
    at - (second - first)
  } else {
    at
  }
}

proof fn swapping_keeps_parent(
  depths: [Size],
  later: [Size],
  first: Int,
  second: Int,
  end: Int,
  at: Int,
) {
  require 0 <= first < second < end <= depths.size and depths[first] == depths[second]
  require every inner in first..end { depths[inner] >= depths[first] }
  require end == depths.size or depths[end] <= depths[first]
  require later == swapped(depths, first, second, end) and 0 <= at < depths.size
  claim parent_place(later, swapped_place(at, first, second, end))
    == swapped_place(parent_place(depths, at), first, second, end)
}
