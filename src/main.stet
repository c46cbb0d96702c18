// trial-order FILE [--out TEXT_FILE | --print]
//
// Plans the order in which a trial tests its questions, on the terminal. The plan is saved in FILE
// as it changes.
import cli
import io
import screen_io { ScreenIo }
import sockets
import system { Stdout }
import tasks
import terminal
import extra/term_ui as ui
import ./analysis { Analysis }
import ./export { Paths }
import ./held_output { Backlog, Held, HoldWrites, WaitToSuspend }
import ./options { Options }
import ./plan { Plan }
import ./plan_file { PlanFile }
import ./plan_format
import ./procedure
import ./quick_escape { Keyboard, SeparateEscape }
import ./saving { State, Unsaved, save_last }
import ./unsaved
import ./view

// The plan, unsaved work and the procedure are each written in one place, which has its own claims.
claim never uses files except [files.read, PlanFile.save, unsaved.keep, export.write]

// How long the program has to finish after a signal such as SIGTERM.
const time_to_stop = 5s

// The mouse is left to the terminal, so that text can be selected and copied.
const screen_options = ui.Options { theme: view.theme, uses_mouse: false }

fn run_view(edit state: State, paths: Paths) -> ui.Ending {
  ui.run(edit state, screen_options, (edit draft, edit provider) => with ui.View = edit provider {
    view.show(edit draft.app)
    export.handle_keys(edit draft.app, paths)
    draft.autosave()
  })
}

// Takes over the terminal, runs the view until it ends, saves, and then puts the terminal back.
// That comes last, because a frozen terminal blocks it until a signal's time to stop has run out.
fn run_on_screen(edit state: State, paths: Paths, edit left: Unsaved?) -> ui.Ending {
  (ending, _) = terminal.full_screen(time_to_stop, screen => with Held = Backlog() {
    view_ending = with Stdout = HoldWrites {}, ScreenIo = screen.io(), ScreenIo = WaitToSuspend {} {
      with Keyboard = quick_escape.Input(), ScreenIo = SeparateEscape {} {
        run_view(edit state, paths)
      }
    }

    left = tasks.uncanceled(forever, () => save_last(edit state, paths.plan))
    _ = held_output.write_held()
    view_ending
  })

  ending
}

fn report(problem: Str) -> u8 { io.report(1, "trial-order: {system.unquoted_line(problem)}") }

fn edit_plan(take file: PlanFile, take opened: Plan, paths: Paths) -> u8 {
  // The work is saved however the view ended, and a run never ends quietly with it unsaved.
  claim after run_view(_, _) returned _ { save_last called }
  claim after save_last(_, _) returned some(work) {
    any report_unsaved(told, _) returned code { identical(told, work) and result == code }
  }

  var state = State(file, opened, paths.plan)
  var left: Unsaved? = none
  exit_code: u8 = {
    match run_on_screen(edit state, paths, edit left) {
      :quit => 0
      :interrupted => 130  // as a shell reports Ctrl-C
    }
  } catch e {
    report("can't use the terminal: {e}")
  }

  if left is some(work) { report_unsaved(work, state.app.analysis.plan) } else { exit_code }
}

fn report_unsaved(work: Unsaved, last_plan: Plan) -> u8 {
  // Nobody may be left to read what's printed, so that's only for when no file can be written.
  claim result == 1 and report called and (work.kept_in is none) == (Console.print called)

  if work.kept_in is some(kept) {
    return report("can't save the plan, so it's in {kept.display()} instead: {work.problem.reason}")
  }

  Console.print(plan_format.encode(last_plan).trim_end())
  report("can't save the plan, so it's printed above: {work.problem.reason}")
}

fn print_procedure(take opened: Plan?) -> u8 {
  saved = opened else return report("there's no such plan")
  Console.print(procedure.numbered(Analysis(saved)).trim_end())
  0
}

fn main() -> u8 {
  options = cli.read<Options>("trial-order") catch e { return cli.report(e) }
  (file, opened) = plan_file.open(options.file.path()) catch problem {
    return report(problem.reason)
  }

  if options.print { return print_procedure(opened) }

  // These are caught until the last save is over, and not just while the screen is up.
  (exit_code, received) = sockets.until_signal([:hup, :int, :quit, :term], time_to_stop, () => {
    edit_plan(file, opened else Plan(), options.paths())
  })

  // If a signal stopped the program, it exits by that signal once main has returned.
  if received is some(signal) { Signals.exit_with_signal(signal) }
  exit_code
}
