// trial-order FILE [--out TEXT_FILE | --print]
//
// Plans the order in which a trial tests its questions, on the terminal. The plan is saved in FILE
// as it changes.
import cli
import io
import screen_io { ScreenIo }
import sockets
import system { Stdout }
import tasks
import terminal
import extra/term_ui as ui
import ./analysis { Analysis }
import ./app { App }
import ./export { Paths }
import ./held_output { Backlog, Held, HoldWrites, WaitToSuspend }
import ./message { Message }
import ./plan { Plan }
import ./plan_file { FileProblem, PlanFile }
import ./plan_format
import ./procedure
import ./quick_escape { Keyboard, SeparateEscape }
import ./unsaved
import ./view

// Plans the order in which a trial tests its questions, and keeps the plan in FILE.
data Options {
  file: cli.File,
  out: cli.File?,  // where w writes the procedure, in place of procedure.txt
  print: Bool,     // print the plan's procedure and exit
} where not print or out is none, "--out is for w, so it can't be used with --print"

Options is cli.Cli { file as "FILE", out as "--out TEXT_FILE" }

// The plan, unsaved work and the procedure are each written in one place, which has its own claims.
claim never uses files except [files.read, PlanFile.save, unsaved.keep, export.write]

// How long the program has to finish after a signal such as SIGTERM.
const time_to_stop = 5s
const save_interval = 250ms

// The mouse is left to the terminal, so that text can be selected and copied.
const screen_options = ui.Options { theme: view.theme, uses_mouse: false }

type State { app: App, file: PlanFile, saved_revision: Int = 0 }

fn State.is_saved(self) -> Bool {
  claim result == (@saved_revision == @app.revision)

  @saved_revision == @app.revision
}

fn State.save(edit self) fails FileProblem {
  // The plan only counts as saved once it has been.
  claim @is_saved() == (succeeds or (old self).is_saved()) and identical(@app, old @app)
  claim if succeeds {
    any PlanFile.save(_, saved) returned _ { identical(saved, @app.analysis.plan) }
  }

  @file.save(@app.analysis.plan)
  @saved_revision = @app.revision
}

// After a failure she can keep working, under a warning, and the save is tried again.
fn State.autosave(edit self) {
  if not @is_saved() and ui.every("save", save_interval) {
    @app.save_problem = none
    @save() catch problem { @app.save_problem = problem.reason }
  }
}

fn run_view(edit state: State, paths: Paths) -> ui.Ending {
  ui.run(edit state, screen_options, (edit draft, edit provider) => with ui.View = edit provider {
    view.show(edit draft.app)
    export.handle_keys(edit draft.app, paths)
    draft.autosave()
  })
}

// Why the last save of a run failed, and the new file that has the plan instead, if there is one.
data Unsaved { problem: FileProblem, kept_in: Path? }

// Takes over the terminal, runs the view until it ends, saves, and then puts the terminal back.
// That comes last, because a frozen terminal blocks it until a signal's time to stop has run out.
fn run_on_screen(edit state: State, paths: Paths, edit left: Unsaved?) -> ui.Ending {
  (ending, _) = terminal.full_screen(time_to_stop, screen => with Held = Backlog() {
    view_ending = with Stdout = HoldWrites {}, ScreenIo = screen.io(), ScreenIo = WaitToSuspend {} {
      with Keyboard = quick_escape.Input(), ScreenIo = SeparateEscape {} {
        run_view(edit state, paths)
      }
    }

    left = tasks.uncanceled(forever, () => save_last(edit state, paths.plan))
    _ = held_output.write_held()
    view_ending
  })

  ending
}

fn report(problem: Str) -> u8 { io.report(1, "trial-order: {system.unquoted_line(problem)}") }

fn edit_plan(take file: PlanFile, take opened: Plan, paths: Paths) -> u8 {
  // The work is saved however the view ended, and a run never ends quietly with it unsaved.
  claim after run_view(_, _) returned _ { save_last called }
  claim after save_last(_, _) returned some(work) {
    any report_unsaved(told, _) returned code { identical(told, work) and result == code }
  }

  var state = State { app: App(opened), file }
  if unsaved.first_name(paths.plan) is some(name) {
    state.app.message = Message {
      tone: :news,
      rest: "{name} is beside this plan, and may hold work that wasn't saved.",
    }
  }

  var left: Unsaved? = none
  exit_code: u8 = {
    match run_on_screen(edit state, paths, edit left) {
      :quit => 0
      :interrupted => 130  // as a shell reports Ctrl-C
    }
  } catch e {
    report("can't use the terminal: {e}")
  }

  if left is some(work) { report_unsaved(work, state.app.analysis.plan) } else { exit_code }
}

fn save_last(edit state: State, plan_path: Path) -> Unsaved? {
  // An earlier save doesn't count, because the file may have been removed or replaced since.
  claim identical(state.app, (old state).app)
  claim match result {
    none => state.app.revision == 0
      or any PlanFile.save(_, saved) returned _ { identical(saved, state.app.analysis.plan) }
    some(work) if work.kept_in is some(kept) => any io.save_new(path, written, _) returned _ {
      path == kept and written == plan_format.encode(state.app.analysis.plan)
    }
    some(_) => any io.save_new(_, _, _) failed e { e.reason is not :exists }
  }

  // A run that only looked has no work to lose, and leaves the file to whoever is editing it.
  if state.app.revision == 0 { return none }

  state.save() catch problem {
    text = plan_format.encode(state.app.analysis.plan)
    kept_in = unsaved.keep(plan_path, text) catch _ { return Unsaved { problem, kept_in: none } }
    return Unsaved { problem, kept_in }
  }

  none
}

fn report_unsaved(work: Unsaved, last_plan: Plan) -> u8 {
  // Nobody may be left to read what's printed, so that's only for when no file can be written.
  claim result == 1 and report called and (work.kept_in is none) == (Console.print called)

  if work.kept_in is some(kept) {
    return report("can't save the plan, so it's in {kept.display()} instead: {work.problem.reason}")
  }

  Console.print(plan_format.encode(last_plan).trim_end())
  report("can't save the plan, so it's printed above: {work.problem.reason}")
}

fn print_procedure(take opened: Plan?) -> u8 {
  saved = opened else return report("there's no such plan")
  Console.print(procedure.numbered(Analysis(saved)).trim_end())
  0
}

fn main() -> u8 {
  options = cli.read<Options>("trial-order") catch e { return cli.report(e) }
  (file, opened) = plan_file.open(options.file.path()) catch problem {
    return report(problem.reason)
  }

  if options.print { return print_procedure(opened) }

  out: Path = if options.out is some(chosen) { chosen.path() } else { "procedure.txt" }
  paths = Paths { plan: options.file.path(), procedure: out }

  // These are caught until the last save is over, and not just while the screen is up.
  (exit_code, received) = sockets.until_signal([:hup, :int, :quit, :term], time_to_stop, () => {
    edit_plan(file, opened else Plan(), paths)
  })

  // If a signal stopped the program, it exits by that signal once main has returned.
  if received is some(signal) { Signals.exit_with_signal(signal) }
  exit_code
}
