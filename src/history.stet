// The plans that undo and redo can go to.
import ./plan { Plan }

// A plan, with the selection that it had.
pub data Version { plan: Frozen<Plan>, row: Size, set_index: Size }

pub type History { past: List<Version> = [], future: List<Version> = [] }

pub fn History.new() -> History { History {} }

// Keeps the version that an edit replaces. What had been undone can no longer be redone.
pub fn History.record(edit self, take replaced: Version) {
  @past.push(replaced)
  @future.clear()
}

// Returns the version before `current`, if there is one.
pub fn History.undo(edit self, take current: Version) -> Version? {
  earlier = try @past.pop()
  @future.push(current)
  earlier
}

// Returns the version that was last undone, if there is one.
pub fn History.redo(edit self, take current: Version) -> Version? {
  later = try @future.pop()
  @past.push(current)
  later
}
