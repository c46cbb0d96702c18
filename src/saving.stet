// When the plan is saved: soon after each edit, and once more as the run ends.
import io
import extra/term_ui as ui
import ./app { App }
import ./message { Message }
import ./plan { Plan }
import ./plan_file { FileProblem, PlanFile }
import ./plan_format
import ./unsaved

const save_interval = 250ms

pub type State { pub app: App, file: PlanFile, saved_revision: Int = 0 }

pub fn State.new(take file: PlanFile, take opened: Plan, plan_path: Path) -> State {
  var app = App(opened)
  if unsaved.first_name(plan_path) is some(name) {
    app.message = Message {
      tone: :news,
      rest: "{name} is beside this plan, and may hold work that wasn't saved.",
    }
  }

  State { app, file }
}

fn State.is_saved(self) -> Bool {
  claim result == (@saved_revision == @app.revision)

  @saved_revision == @app.revision
}

fn State.save(edit self) fails FileProblem {
  // The plan only counts as saved once it has been.
  claim @is_saved() == (succeeds or (old self).is_saved()) and identical(@app, old @app)
  claim if succeeds {
    any PlanFile.save(_, saved) returned _ { identical(saved, @app.analysis.plan) }
  }

  @file.save(@app.analysis.plan)
  @saved_revision = @app.revision
}

// After a failure she can keep working, under a warning, and the save is tried again.
pub fn State.autosave(edit self) {
  if not @is_saved() and ui.every("save", save_interval) {
    @app.save_problem = none
    @save() catch problem { @app.save_problem = problem.reason }
  }
}

// Why the last save of a run failed, and the new file that has the plan instead, if there is one.
pub data Unsaved { problem: FileProblem, kept_in: Path? }

pub fn save_last(edit state: State, plan_path: Path) -> Unsaved? {
  // An earlier save doesn't count, because the file may have been removed or replaced since.
  claim identical(state.app, (old state).app)
  claim match result {
    none => state.app.revision == 0
      or any PlanFile.save(_, saved) returned _ { identical(saved, state.app.analysis.plan) }
    some(work) if work.kept_in is some(kept) => any io.save_new(path, written, _) returned _ {
      path == kept and written == plan_format.encode(state.app.analysis.plan)
    }
    some(_) => any io.save_new(_, _, _) failed e { e.reason is not :exists }
  }

  // A run that only looked has no work to lose, and leaves the file to whoever is editing it.
  if state.app.revision == 0 { return none }

  state.save() catch problem {
    text = plan_format.encode(state.app.analysis.plan)
    kept_in = unsaved.keep(plan_path, text) catch _ { return Unsaved { problem, kept_in: none } }
    return Unsaved { problem, kept_in }
  }

  none
}
