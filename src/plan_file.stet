// Keeps a plan in a file, and never writes over what someone else has put there.
import io
import ./plan { Plan }
import ./plan_format

pub data FileProblem { reason: Text }

// `contents` is what this run last read or saved. `unconfirmed` is what it has tried to save since,
// because a save that fails may still have replaced the file.
pub type PlanFile {
  path: Path,
  contents: Frozen<List<u8>>?,
  unconfirmed: List<Frozen<List<u8>>> = [],
}

// Returns no plan if the file isn't there yet.
pub fn open(path: Path) -> (PlanFile, Plan?) fails FileProblem {
  contents = io.read(path) catch e {
    if e.reason is :missing { return (PlanFile { path, contents: none }, none) }
    fail FileProblem { reason: "can't read the plan: {e}" }
  }

  loaded = plan_format.decode(contents) catch e {
    fail FileProblem { reason: "that file doesn't hold a plan: {e.reason}" }
  }

  (PlanFile { path, contents: Frozen.of(contents) }, loaded)
}

pub fn PlanFile.save(edit self, plan: Plan) fails FileProblem {
  encoded = Frozen.of(plan_format.encode(plan).into_bytes())
  io.update(copy @path, wait: 1s, found => {
    if found is some(bytes) and not @is_ours(bytes) {
      fail FileProblem { reason: "another program has changed the file" }
    }

    @unconfirmed.push_unique(encoded)
    copy encoded.value
  }) catch io.Error(e) {
    fail FileProblem { reason: "{e}" }
  }

  @contents = encoded
  @unconfirmed.clear()
}

fn PlanFile.is_ours(self, bytes: [u8]) -> Bool {
  (@contents is some(known) and known.value == bytes)
    or @unconfirmed.any(tried => tried.value == bytes)
}
