// Keeps work that can't be saved in a new file beside the plan's, such as plan.json.unsaved-1.
import io
import system { FileName }

fn numbered(plan: Path, number: Int) -> Path { "{plan}.unsaved-{number}" }

// Returns the name of the plan's first such file, if it's there. It leaves out the folder, which
// could push the name off the screen.
pub fn first_name(plan: Path) -> FileName? {
  first = numbered(plan, 1)

  // A name that can't be looked up, such as one that's too long, mustn't keep the plan closed.
  is_there = io.exists(first) catch _ { false }
  if is_there { first.name() } else { none }
}

// Whether saving to `path` would follow a link to such a file, of this plan or any other.
pub fn is_linked_from(path: Path) -> Bool fails io.Error {
  claim never uses files except [files.read]

  if io.stat_no_follow(path)?.kind != :link or io.stat(path) is none { return false }
  target = io.real_path(path)
  (stem, number) = target.cut_last('-')
  stem.ends_with(".unsaved") and number?.to_u64() is not none
}

// Writes `text` under the lowest number whose name is free, and returns that name.
pub fn keep(plan: Path, text: Str) -> Path fails io.Error {
  // Nothing is written over, since this call fails if a file, a folder or a link has the name.
  claim never uses files except [io.save_new]
  claim before io.save_new(path, _, _) {
    any tried: Int { tried >= 1 and path == numbered(plan, tried) }
  }

  claim if succeeds {
    any io.save_new(path, written, _) returned _ { path == result and written == text }
  }

  // A name that's taken is no reason to give up.
  claim if fails {
    any io.save_new(_, _, _) failed e { e.reason is not :exists }
  }

  var number = 1
  loop {
    path = numbered(plan, number)
    io.save_new(path, text) catch io.Error { reason: :exists, .. } {
      number += 1
      continue
    }

    return path
  }
}
