// The plans that undo and redo can go to.
import ./plan { Plan }

// A plan, with the selection that it had.
pub data Version { plan: Frozen<Plan>, row: Size, set_index: Size }

pub type History { past: List<Version> = [], future: List<Version> = [] }

pub fn History.new() -> History { History {} }

// Keeps the version that an edit replaces. What had been undone can no longer be redone.
pub fn History.record(edit self, take replaced: Version) {
  @past.push(replaced)
  @future.clear()
}

pub fn History.can_undo(self) -> Bool { not @past.is_empty() }

pub fn History.can_redo(self) -> Bool { not @future.is_empty() }

// Returns the version before `current`.
pub fn History.undo(edit self, take current: Version) -> Version {
  require @can_undo()

  @future.push(current)
  @past.remove(@past.size - 1)
}

// Returns the version that was last undone.
pub fn History.redo(edit self, take current: Version) -> Version {
  require @can_redo()

  @past.push(current)
  @future.remove(@future.size - 1)
}
