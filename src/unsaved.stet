// Keeps work that can't be saved in a new file beside the plan's, such as plan.json.unsaved-1.
import io

fn numbered(plan: Path, number: Int) -> Path { "{plan}.unsaved-{number}" }

// Writes `text` under the lowest number whose name is free, and returns that name.
pub fn keep(plan: Path, text: Str) -> Path fails io.Error {
  // Nothing is written over, since this call fails if a file, a folder or a link has the name.
  claim never uses files except [io.save_new]
  claim if succeeds {
    any io.save_new(path, written, _) returned _ { path == result and written == text }
  }

  // A name that's taken is no reason to give up.
  claim if fails {
    any io.save_new(_, _, _) failed e { e.reason is not :exists }
  }

  var number = 1
  loop {
    path = numbered(plan, number)
    io.save_new(path, text) catch io.Error { reason: :exists, .. } {
      number += 1
      continue
    }

    return path
  }
}
