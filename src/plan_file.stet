// Keeps a plan in a file, and never writes over what someone else has put there.
import io
import ./plan { Plan }
import ./plan_format

pub data FileProblem { reason: Text }

// `contents` is what this run last read or saved. `unconfirmed` is what it has tried to save since,
// because a save that fails may still have replaced the file.
pub type PlanFile {
  path: Path,
  contents: Frozen<List<u8>>?,
  unconfirmed: List<Frozen<List<u8>>> = [],
}

// Returns no plan if the file isn't there yet.
pub fn open(path: Path) -> (PlanFile, Plan?) fails FileProblem {
  claim never uses files except [files.read]

  // A file that's there is never taken for a new plan, which would then be saved over it.
  claim if succeeds and result.1 is none {
    any io.read(_, _) failed e { e.reason is :missing }
  }

  claim if succeeds and result.1 is some(loaded) {
    any io.read(from, _) returned bytes { from == path and plan_format.decode(bytes) == loaded }
  }

  // All that a new run may save over is what it has just read.
  claim every seen: List<u8> {
    if succeeds and result.0.has_seen(seen) {
      any io.read(_, _) returned bytes { bytes == seen }
    }
  }

  contents = io.read(path) catch e {
    if e.reason is :missing { return (PlanFile { path, contents: none }, none) }
    fail FileProblem { reason: "can't read the plan: {e}" }
  }

  loaded = plan_format.decode(contents) catch e {
    fail FileProblem { reason: "that file doesn't hold a plan: {e.reason}" }
  }

  (PlanFile { path, contents: Frozen.of(contents) }, loaded)
}

pub fn PlanFile.save(edit self, plan: Plan) fails FileProblem {
  claim never uses files except [io.update]
  claim before io.update(path) { path == old @path }
  claim if succeeds {
    io.update returned _ and @contents is some(saved) and saved.value == plan_format.encode(plan)
  }

  // Another program's work is never taken for this run's, even after a save that fails.
  claim every bytes: List<u8> {
    if @has_seen(bytes) {
      (old self).has_seen(bytes) or bytes == plan_format.encode(plan)
    }
  }

  encoded = Frozen.of(plan_format.encode(plan).into_bytes())
  io.update(copy @path, wait: 1s, found => {
    // Only this plan is written, and only over what this run has read or written itself.
    claim if succeeds {
      result == encoded.value and (found is none or (old self).has_seen(found else []))
    }

    if found is some(bytes) and not @is_ours(bytes) {
      fail FileProblem { reason: "another program has changed the file" }
    }

    @unconfirmed.push_unique(encoded)
    copy encoded.value
  }) catch io.Error(e) {
    fail FileProblem { reason: "{e}" }
  }

  @contents = encoded
  @unconfirmed.clear()
}

fn PlanFile.is_ours(self, bytes: [u8]) -> Bool {
  claim result == @has_seen(bytes)

  (@contents is some(known) and known.value == bytes)
    or @unconfirmed.any(tried => tried.value == bytes)
}

pub spec fn PlanFile.has_seen(self, bytes: [u8]) -> Bool {
  (@contents is some(known) and known.value == bytes)
    or any tried in @unconfirmed { tried.value == bytes }
}
